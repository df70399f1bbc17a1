// Tests of the whole program, on the seasons that season.tests draws.
import time { Date }
import ./book { Book }
import ./helpers { day, lines_under, remainder }
import ./model
import ./parser
import ./replay { SetAside }
import ./report
import ./season { Season }
import ./terms { Term }

fn unfolded_on(drawn: Season, today: Int) -> Book {
  contracts = parser.parse_contracts(drawn.contracts_text())
  book.unfold(contracts, drawn.events_text(), model.date(today))
}

fn printed_on(drawn: Season, today: Int) -> Text { report.text(unfolded_on(drawn, today)) }

fn statement_of(plain: model.Model, printed: Str) -> List<Text> {
  lines_under("Contract {plain.name}: {plain.grower} sells to {plain.buyer}", printed)
}

fn figures_of(plain: model.Model, printed: Str) -> List<Text> {
  marks = ["Coffee: ", "Money: ", "Price ", " delivered ", " closed p", " extended p"]
  statement_of(plain, printed).filter(line => marks.any(mark => line.contains(mark)))
}

// Expects just these lines under the title, with the earliest date first.
fn expect_list(printed: Str, title: Str, expected: [Text]) {
  lines = lines_under(title, printed)
  expect lines.sorted() == expected.sorted()
  expect lines.map(line => "{line.cut_text("  ").0}").is_sorted()
}

test "the report agrees with a plain model" (seed: u64) { expect_as_modeled(Season(seed).judged()) }

test "the report agrees with a plain model when some dates are mistyped" (seed: u64) {
  expect_as_modeled(Season(seed).mistyped(seed).judged())
}

fn expect_as_modeled(drawn: Season) {
  state = unfolded_on(drawn, drawn.today)
  expect state.set_aside.map(aside => aside.line) == drawn.set_aside_lines()
  expect state.set_aside.all(aside => not aside.reason.is_blank())
  for aside in state.set_aside {
    match drawn.lines[aside.line - 1].fate {
      :too_late(reason) => expect aside.reason == reason
      else => expect not aside.reason.contains("too late")
    }
  }

  expect state.later_events == drawn.lines.count(line => line.fate is :later)
  expect state.has_unreadable_line == drawn.lines.any(line => line.fate is :unreadable)

  printed = report.text(state)
  expect_list(printed, "To do next", drawn.models.flat_map(plain => plain.duties()))
  expect_list(printed, "Open options", drawn.models.flat_map(plain => plain.options()))
  expect_list(printed, "Missed deadlines", drawn.models.flat_map(plain => plain.missed()))
  for plain in drawn.models {
    expect figures_of(plain, printed).sorted() == (plain.figures() + plain.weights()).sorted()
    expect statement_of(plain, printed).filter(line => line.starts_with("Weight"))
      == plain.weights()
  }
}

test "any contract's terms read back as they're written" (seed: u64) {
  var drawn = Season { ..Season(seed), lines: [] }
  signed = unfolded_on(drawn, 0)
  drawn.models[0].terms = remainder(signed)
  reread = unfolded_on(drawn, 0)
  expect remainder(reread) == remainder(signed)
  expect reread.deals[0].contract.mentions.pieces == signed.deals[0].contract.mentions.pieces
  expect report.text(reread) == report.text(signed)
}

test "the lines that are set aside change nothing, and the rest count as if on time" (seed: u64) {
  drawn = Season(seed).judged()
  without = Season { ..drawn, lines: drawn.lines.filter(line => not line.is_set_aside()) }.on_time()
  expect report.text(Book { ..unfolded_on(drawn, drawn.today), set_aside: [] })
    == printed_on(without, drawn.today)
}

test "a line that's dated over 180 days ahead changes nothing but \"Not applied yet\"" (seed: u64) {
  drawn = Season(seed).mistyped(seed)
  var without = copy drawn
  for edit line in without.lines {
    if line.day > drawn.today + 180 { line.text = "" }
  }

  expect applied_part(drawn) == applied_part(without)
  notice = printed_on(drawn, drawn.today).lines().first_where(is_notice) else return
  ending = match drawn.lines.find_where(line => line.day > drawn.today + 180) {
    some(index) => " (line {index + 1} is dated {model.date(drawn.lines[index].day)})"
    none => ""
  }

  expect notice.ends_with("after {model.date(drawn.today)}{ending}")
}

fn is_notice(line: Str) -> Bool { line.starts_with("Not applied yet") }

fn applied_part(drawn: Season) -> Text {
  printed = printed_on(drawn, drawn.today)
  printed.lines().filter(line => line != "" and not is_notice(line)).join("\n")
}

test "no quote from before the signing changes what's said of a contract" (seed: u64) {
  whole = Season(seed)
  plain = whole.models[0]
  calm = Season { ..whole, models: [plain], lines: [] }
  for price in [1, 500] {
    var quoted = copy calm
    for day in 0..plain.signed {
      for market in model.Market.all {
        if not plain.terms.contains(" {market.name} ") { continue }
        quoted.add(day, "{model.date(day)} market {market.name} {price}")
      }

      expect printed_on(quoted, day) == printed_on(calm, day)
    }

    for day in [plain.signed, whole.today + plain.signed] {
      expect printed_on(quoted, day) == printed_on(calm, day)
    }
  }
}

test "a later day's report on the same files keeps the past" (seed: u64, start: u8, gap: u8) {
  drawn = Season(seed)
  first_day = Int(start) % (drawn.today + 1)
  earlier = printed_on(drawn, first_day)
  later = printed_on(drawn, first_day + 1 + Int(gap))
  for title in ["Missed deadlines", "Set aside"] {
    expect lines_under(title, earlier).all(line => lines_under(title, later).has(line))
  }

  for plain in drawn.models {
    kept = figures_of(plain, later)
    for line in figures_of(plain, earlier) {
      is_fixed_price = line.contains(" COP/kg")
      is_billed_lot = line.contains(" delivered ") and line.ends_with(" COP")
      if is_fixed_price or is_billed_lot { expect kept.has(line) }
    }
  }

  // Nor does anybody turn out to have missed a deadline before the earlier report's day.
  past = lines_under("Missed deadlines", later).filter(line => line < "{model.date(first_day)}")
  expect past == lines_under("Missed deadlines", earlier)
}

test "a back-dated line that's appended undoes no event, and changes no settled price" (
  seed: u64,
  start: u8,
) {
  whole = Season(seed)
  early = whole.lines.filter(line => line.day < 12)
  var drawn = Season { ..whole, lines: early[..Int(start) % (early.size + 1)] }
  for appended in early[drawn.lines.size..].first_items(10) {
    above = copy drawn
    drawn.lines.push(appended)
    for plain in drawn.models {
      accepted = accepted_by(above, plain)
      latest = accepted.map(index => above.lines[index].day).max() else continue
      if appended.day >= latest { continue }
      for aside in unfolded_on(drawn, 100).set_aside {
        if accepted.has(aside.line - 1) { expect is_needless(drawn, aside) }
      }

      expect fixed_prices(drawn, plain, latest).has_all(fixed_prices(above, plain, latest))
    }
  }
}

// The positions of the contract's events that aren't set aside, whatever their dates.
fn accepted_by(drawn: Season, plain: model.Model) -> List<Int> {
  refused = unfolded_on(drawn, 100).set_aside.map(aside => aside.line - 1)
  List
    .filled_by(drawn.lines.size, index => index)
    .filter(index => drawn.lines[index].subject == "{plain.name}:" and not refused.has(index))
}

// Whether the line is an extension or a closing, and is set aside since its delivery had finished.
fn is_needless(drawn: Season, aside: SetAside) -> Bool {
  drawn.lines[aside.line - 1].news is some(:act(_, act))
    and act.deed is :extend(id, _, _) | :close(id, _)
    and aside.reason.ends_with("finished delivering p{id}")
}

// As in "Price p0: 104".
fn fixed_prices(drawn: Season, plain: model.Model, today: Int) -> Set<Text> {
  prices = figures_of(plain, printed_on(drawn, today)).filter(line => line.contains("COP/kg"))
  Set.of(prices.map(line => "{line.cut_text(" COP/kg").0}"))
}

fn has_outlived(term: Term, today: Date) -> Bool {
  match term {
    :nothing | :piece(_) => false
    :both(left, right) | :then(left, right) =>
      has_outlived(left, today) or has_outlived(right, today)
    :until(inner, end) => (end is :date(date) and date < today) or has_outlived(inner, today)
  }
}

test "nothing remains under an until whose date has passed" (seed: u64) {
  drawn = Season(seed).on_time()
  for line in drawn.lines {
    if line.fate is not :applied or line.subject.starts_with("market") { continue }
    state = unfolded_on(drawn, line.day)
    expect not state.deals.any(each => has_outlived(each.remainder, state.today))
  }
}

// The event that carries out a line such as "by DATE  finca: Luz must deliver 1 kg for p0".
fn carried_out(duty: Str) -> Text {
  [_, deadline, contract, party, _, verb, amount, _, _, piece, ..] =
    duty.cut_text(", ").0.words().list() else panic("that's how a duty is worded")
  action = if verb == "pay" { "pays {amount}" } else { "delivers {amount} kg for {piece}" }
  "{deadline} {contract} {party} {action}"
}

test "whoever does what the report asks, on its last day, is never blamed for it" (seed: u64) {
  var drawn = Season(seed)
  drawn.lines.retain(line => line.subject.starts_with("market"))
  for today in 0..drawn.today {
    while lines_under("To do next", printed_on(drawn, today))
          .first_where(line => line.starts_with("by {model.date(today)}"))
        is some(duty) {
      drawn.add(today, carried_out(duty))
      expect unfolded_on(drawn, today).set_aside.all(aside => aside.line < drawn.lines.size)
    }
  }

  expect not printed_on(drawn, drawn.today).contains("missed the deadline")
}

fn accepts(drawn: Season, day: Int, action: Str) -> Bool {
  var tried = copy drawn
  tried.add(day, "{model.date(day)} {action}")
  unfolded_on(tried, day).set_aside.all(aside => aside.line < tried.lines.size)
}

fn day_of_season(date: Str) -> Int { time.days_between(model.date(0), day(date)) }

test "an option lasts just until the day that the report gives, and then ends as it says" (
  seed: u64,
  start: u8,
  is_quoted: Bool,
) {
  drawn = Season(seed).calm_after(Int(start) % 12, is_quoted)
  for line in lines_under("Open options", printed_on(drawn, drawn.today)) {
    words = line.replace(",", "").words().map(word => "{word}")
    action = match words {
      [_, _, contract, party, _, "fix", piece, ..] => "{contract} {party} fixes {piece}"
      [_, _, contract, party, _, _, side, _, _, _, piece, ..] =>
        "{contract} {party} chooses {side} for {piece}"
      else => panic("that's how an option is worded")
    }

    last = day_of_season(words[1])
    expect accepts(drawn, last, action) and not accepts(drawn, last + 1, action)
    if words[5] == "choose" {
      lapse = "{words[1]}  {words[2]} {words[3]} let {words[10]} lapse"
      expect printed_on(drawn, last + 1).contains(lapse) != line.ends_with("withdrawn")
    }
  }
}

test "what the report asks for is accepted on the last day that it gives" (seed: u64, start: u8) {
  drawn = Season(seed).calm_after(Int(start) % 12)
  for line in lines_under("To do next", printed_on(drawn, drawn.today)) {
    (deadline, some(action)) = carried_out(line).cut(' ') else panic("an event begins with a date")
    last = day_of_season(line.cut_text("unless begun by ").1 else deadline)
    expect accepts(drawn, max(last, drawn.today), action)
  }
}
