// Words the report. Its lists cover all of the contracts, and then each contract has its own part.
import time { Date }
import ./account { Account, Lot }
import ./amounts { kg_text, pesos_text }
import ./book { Book }
import ./deal { Deal }
import ./expiry { has_reached }
import ./history
import ./market { Markets }
import ./prices { Price }
import ./terms { Piece, Term, in_turn }
import ./writer { headed }

data Item { date: Date, text: Text }

pub fn text(book: Book) -> Text {
  var lines: List<Text> = ["As of {book.today}"]
  lines += section("To do next", by(listed(book, deal => duties(deal, book))))
  lines += section("Open options", by(listed(book, deal => open_options(deal, book))))
  lines += section("Missed deadlines", listed(book, deal => missed_deadlines(deal, book.today)))
  lines += section("Set aside", book.set_aside.map(aside => "line {aside.line}: {aside.reason}"))
  if book.later_events > 0 {
    lines.push("")
    lines.push("Not applied yet: {later_text(book)}")
  }

  for deal in book.deals {
    contract = deal.contract
    title = "Contract {contract.name}: {contract.grower} sells to {contract.buyer}"
    lines += section(title, statement(deal))
  }

  lines.join("\n") + "\n"
}

fn later_text(book: Book) -> Text {
  counted = "{book.later_events.with_noun("event", "events")} after {book.today}"
  far = book.first_far_ahead else return counted
  "{counted} (line {far.line} is dated {far.date})"
}

fn section(title: Str, body: [Text]) -> List<Text> {
  blank: List<Text> = [""]
  blank + if body.is_empty() { headed(title, ["none"]) } else { headed(title, body) }
}

// Lists the items of all the contracts, earliest first.
fn listed(book: Book, items_of: fn(Deal) -> List<Item>) -> List<Text> {
  var items = List<Item>()
  for deal in book.deals {
    for item in items_of(deal) {
      items.push(Item { date: item.date, text: "{deal.contract.name}: {item.text}" })
    }
  }

  dated_lines(items)
}

fn dated_lines(take items: List<Item>) -> List<Text> {
  items.sort_by(item => item.date)
  items.map(item => "{item.date}  {item.text}")
}

fn by(dated: [Text]) -> List<Text> { dated.map(line => "by {line}") }

fn duties(deal: Deal, book: Book) -> List<Item> {
  today = book.today
  var items = List<Item>()
  for turn in turns(deal.remainder, deal.contract.signed, today, book.markets) {
    piece = turn.piece
    :delivery(delivery) = piece.kind else continue
    duty = "{piece.party} must deliver {kg_text(delivery.outstanding)} for {piece.name}"
    opening = if today < piece.window.first { ", not before {piece.window.first}" } else { "" }
    warning = match turn.cut_off_on {
      some(day) if day < piece.window.first => continue  // It can never be begun.
      some(day) => ", called off unless begun by {day}"
      none => ""
    }

    items.push(due(piece.window.last, "{duty}{opening}{warning}", today))
  }

  for bill in deal.account.bills {
    if bill.unpaid == 0 { continue }
    duty = "{deal.contract.buyer} must pay {pesos_text(bill.unpaid)} for {lot_name(bill.lot)}"
    items.push(due(bill.due, duty, today))
  }

  items
}

fn due(deadline: Date, duty: Str, today: Date) -> Item {
  days_late = time.days_between(deadline, today)
  lateness = if days_late > 0 { " ({days_late.with_noun("day", "days")} overdue)" } else { "" }
  Item { date: deadline, text: "{duty}{lateness}" }
}

fn open_options(deal: Deal, book: Book) -> List<Item> {
  var items = List<Item>()
  for turn in turns(deal.remainder, deal.contract.signed, book.today, book.markets) {
    piece = turn.piece
    if book.today < piece.window.first { continue }
    right = match piece.kind {
      :delivery(_) => continue
      :fixing(formula) => "fix {piece.name} at the day's {formula.wording()}"
      :choice(choice) => {
        fallback = if turn.cut_off_on is not none {
          "it's withdrawn"
        } else if choice.default() is some(default) {
          "{default.name} applies"
        } else {
          "it lapses"
        }

        "choose {choice.menu()} for {piece.name}, or else {fallback}"
      }
    }

    last_day = turn.cut_off_on else piece.window.last
    items.push(Item { date: last_day, text: "{piece.party} may {right}" })
  }

  items
}

// A piece that isn't waiting for another, and the day at whose end an `until` is sure to call it
// off if nobody acts.
data Turn { piece: Piece, cut_off_on: Date? }

// The pieces come in the order they were written. `ends_on` is from any `until` around the term. A
// quote from before the signing ends nothing.
fn turns(
  term: Term,
  signed: Date,
  today: Date,
  markets: Markets,
  ends_on: Date? = none,
) -> List<Turn> {
  claim result.map(turn => turn.piece) == in_turn(term)

  match term {
    :nothing => []
    :piece(piece) => {
      is_firm = piece.kind is :delivery(delivery) and delivery.is_firm()
      is_cut = not is_firm and ends_on is some(day) and day <= piece.window.last
      [Turn { piece, cut_off_on: if is_cut { ends_on } else { none } }]
    }
    :both(left, right) =>
      turns(left, signed, today, markets, ends_on) + turns(right, signed, today, markets, ends_on)
    :until(inner, end) if signed <= today and has_reached(end, today, markets) =>
      turns(inner, signed, today, markets, today)
    :until(inner, :date(date)) => turns(inner, signed, today, markets, min(date, ends_on else date))
    :then(inner, _) | :until(inner, _) => turns(inner, signed, today, markets, ends_on)
  }
}

fn missed_deadlines(deal: Deal, today: Date) -> List<Item> {
  // There's one item for each miss on record, and for each bill that wasn't paid by its due date.
  claim result.map(item => item.date)
    == history.misses(deal.history).map(miss => miss.date)
      + deal.account.bills
        .filter(bill => bill.due < today and bill.not_paid_in_time > 0)
        .map(bill => bill.due)

  var items = deal.history
    .filter(entry => entry.is_missed_deadline())
    .map(entry => Item { date: entry.date, text: entry.sentence() })
  for bill in deal.account.bills {
    if today <= bill.due or bill.not_paid_in_time == 0 { continue }
    missed = "{deal.contract.buyer} missed the deadline to pay for {lot_name(bill.lot)}"
    items.push(Item { date: bill.due, text: "{missed}, {pesos_text(bill.not_paid_in_time)} short" })
  }

  items
}

fn lot_name(lot: Lot) -> Text { "the {kg_text(lot.kg)} of {lot.date}" }

fn statement(deal: Deal) -> List<Text> {
  delivered = "{kg_text(deal.delivered)} delivered"
  outstanding = "{kg_text(deal.remainder.outstanding())} outstanding"
  var lines: List<Text> = [
    "Coffee: {kg_text(deal.agreed_kg())} agreed = {delivered} + {outstanding}",
  ]
  lines.push("Money: {money_text(deal.account)}")
  for name, price in deal.prices.by_name { lines.push("Price {name}: {price_text(price)}") }
  for name, done in deal.finished {
    if done.excess() == 0 { continue }
    weights = "{kg_text(done.delivered)} delivered against {kg_text(done.signed_kg)} signed"
    lines.push("Weight {name}: {weights}")
  }

  story = story_of(deal)
  if not story.is_empty() { lines += headed("So far:", dated_lines(story)) }
  lines + headed("Remainder:", writer.lines(deal.remainder, deal.contract.signed))
}

fn price_text(price: Price) -> Text {
  (some(fixed), some(per_kg)) =
    (price.fixed, price.per_kg()) else return "will be fixed at the next {price.formula.wording()}"
  source = "{price.formula.market} {fixed.quote.with_commas()} on {fixed.date}"
  "{per_kg.with_commas()} COP/kg, from {source}"
}

fn money_text(account: Account) -> Text {
  parts = "{pesos_text(account.paid())} paid + {pesos_text(account.unpaid())} unpaid"
  totals = "{pesos_text(account.billed())} billed = {parts}"
  if account.unpriced.is_empty() { return totals }
  "{totals}, and {kg_text(account.unpriced.sum(lot => lot.kg))} is waiting for a price"
}

fn story_of(deal: Deal) -> List<Item> {
  grower = deal.contract.grower
  var items = deal.account.bills.map(bill => {
    lot_item(grower, bill.lot, bill.price.with_commas(), " = {pesos_text(bill.amount)}")
  })

  items += deal.account.unpriced.map(lot => lot_item(grower, lot, "a price to be fixed", ""))
  items += deal.history.map(entry => Item { date: entry.date, text: entry.sentence() })
  items + deal.account.payments.map(payment => {
    Item { date: payment.date, text: "{deal.contract.buyer} paid {pesos_text(payment.pesos)}" }
  })
}

fn lot_item(grower: Str, lot: Lot, price: Str, total: Str) -> Item {
  bonus = if lot.bonus == 0 { "" } else { " + {lot.bonus.with_commas()} bonus" }
  handed_over = "{grower} delivered {kg_text(lot.kg)} for {lot.delivery}"
  Item { date: lot.date, text: "{handed_over} at {price}{bonus}{total}" }
}
