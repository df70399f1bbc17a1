// Takes the buyer's money. account.stet says which bills it goes to.
part of deal

fn Deal.pay(edit self, party: Str, payment: Payment) {
  if party != @contract.buyer {
    fail Refusal { reason: "the buyer is {@contract.buyer}, not {party}" }
  }

  if not @account.pay(payment) {
    fail Refusal { reason: "only {pesos_text(@account.unpaid())} is billed and unpaid" }
  }
}
