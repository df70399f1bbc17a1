// A second, plain reading of the rules. It never rewrites a term: it keeps a flat list of pieces,
// walks through every day, and makes up a contract and its events as it goes. It shares no code
// with the program.
import random
import time { Date }

type Kind = delivery | choice | fixing
type End = on(Int) | above(Int) | below(Int)

// Days count from the signing, and weights are in hundredths of a kg.
type Piece {
  kind: Kind,
  party: Text,
  first: Int,
  last: Int,
  place: Place,
  agreed: Int = 0,
  priced_by: Int? = none,
  default: Int? = none,

  is_over: Bool = false,
  is_called_off: Bool = false,
  delivered: Int = 0,
  chosen: Int? = none,
  price: Int? = none,
}

// Where a piece stands in its contract.
type Place {
  after: List<Int> = [],
  inside: List<(Int, Int)> = [],  // each choice around it, and which alternative
  ends: List<End> = [],
}

type Lot { piece: Int, day: Int, weight: Int, bonus: Int, is_billed: Bool = false }
type Bill { lot: Lot, amount: Int, due: Int }

pub type Model {
  rng: random.Rng,
  pieces: List<Piece> = [],
  lots: List<Lot> = [],
  bills: List<Bill> = [],
  payments: List<(Int, Int)> = [],
  misses: List<Text> = [],
  pub today: Int = 0,
  pub terms: Text = "",
  pub events: List<Text> = [],
  pub refused_lines: List<Int> = [],
}

pub fn date(day: Int) -> Date {
  Date.of(2026, 9, 1)?.plus_days(day) else panic("that's a date")
}

fn kg(weight: Int) -> Text {
  "{(F64(weight) / 100.0).to_fixed(2).without_trailing_zeros()} kg"
}

pub fn Model.new(seed: u64) -> Model {
  var model = Model { rng: random.new(seed) }
  model.terms = model.make_terms(4, Place {})
  for day in 0..model.roll(40) {
    model.today = day
    model.live_day(is_over: true)
    model.today = day + 1
  }

  model.live_day(is_over: false)
  model
}

fn Model.roll(edit self, sides: Int) -> Int { @rng.below(sides) }

fn Model.someone(edit self) -> Text {
  if @roll(2) == 0 { "Luz" } else { "Andes" }
}

fn Model.make_terms(edit self, depth: Int, place: Place) -> Text {
  start = @pieces.size
  match if depth == 0 { @roll(3) } else { @roll(12) } {
    0 | 1 => @make_delivery(place)
    2 => @make_piece(:fixing, place, "fixes FNC plus 7")
    3..=5 => "both \{ {@make_terms(depth - 1, place)} } and \{ {@make_terms(depth - 1, place)} }"
    6 | 7 => {
      first = @make_terms(depth - 1, place)
      var later = copy place
      for id in start..@pieces.size { later.after.push(id) }
      "\{ {first} } then \{ {@make_terms(depth - 1, later)} }"
    }
    8 | 9 => {
      day = @roll(20)
      (end, wording): (End, Text) = match @roll(3) {
        0 => (:on(day), "{date(day)}")
        1 => (:above(108), "FNC above 108")
        else => (:below(101), "FNC below 101")
      }

      "\{ {@make_terms(depth - 1, Place { ..place, ends: place.ends + [end] })} } until {wording}"
    }
    else => {
      var text = @make_piece(:choice, place, "chooses")
      for side, lead in ["either", "or"] {
        inner = Place { ..place, inside: place.inside + [(start, side)] }
        text += " {lead} x{side} \{ {@make_terms(depth - 1, inner)} }"
      }

      default = @roll(3)
      if default == 2 { return text }
      @pieces[start].default = default
      "{text} otherwise x{default}"
    }
  }
}

fn Model.make_delivery(edit self, place: Place) -> Text {
  agreed = 25 * (1 + @roll(4))
  priced_by = @pieces.find_last_where(other => {
    other.kind is :fixing and other.place.inside.all(side => place.inside.has(side))
  })

  rate: Text = if priced_by is some(id) { "p{id}" } else { "99" }
  text = @make_piece(:delivery, place, "delivers {kg(agreed)} at {rate}")
  edit piece = @pieces[@pieces.size - 1]
  piece.agreed = agreed
  piece.priced_by = priced_by
  "{text} bonus 10 for score 85 bonus 3 for score 80"
}

fn Model.make_piece(edit self, kind: Kind, place: Place, wording: Str) -> Text {
  var earliest = 0
  for id in place.after + place.inside.map(side => side.0) {
    earliest = max(earliest, @pieces[id].last + if @pieces[id].kind is :delivery { 0 } else { 1 })
  }

  last = earliest + @roll(8)
  first = max(0, last - @roll(10))
  party: Text = if kind is :delivery { "Luz" } else { @someone() }
  @pieces.push(Piece { kind, party, first, last, place })
  "p{@pieces.size - 1}: {party} {wording} from {date(first)} by {date(last)}"
}

fn Model.is_in_force(self, piece: Piece) -> Bool {
  piece.place.inside.all(((choice, side)) => @pieces[choice].chosen == side)
}

fn Model.is_live(self, piece: Piece) -> Bool { @is_in_force(piece) and not piece.is_over }

fn Model.has_turn(self, piece: Piece) -> Bool {
  @is_live(piece) and not piece.place.after.any(id => @is_live(@pieces[id]))
}

fn Model.live_day(edit self, is_over: Bool) {
  quote: Int? = if @roll(4) == 0 { none } else { 100 + @roll(10) }
  is_followed = @terms.contains("FNC")
  if quote is some(price) and is_followed { @events.push("{date(@today)} market FNC {price}") }
  @settle(quote)
  for _ in 0..@roll(5) {
    if not @act(quote) { @refused_lines.push(@events.size) }
    @settle(quote)
  }

  if is_over {
    @close_day(quote)
    @settle(quote)
  }
}

// Fixes the prices whose right is over, and bills the lots that have a price.
fn Model.settle(edit self, quote: Int?) {
  for edit piece in @pieces {
    if piece.kind is :fixing and piece.is_over and piece.price is none {
      piece.price = quote.map(price => price + 7)
    }
  }

  for edit lot in @lots {
    price =
      (if @pieces[lot.piece].priced_by is some(id) { @pieces[id].price } else { 99 }) else continue
    if lot.is_billed { continue }
    lot.is_billed = true
    amount = ((price + lot.bonus) * lot.weight + 50) / 100
    @bills.push(Bill { lot, amount, due: @today + 10 })
  }
}

// Writes one event, and returns whether it fits.
fn Model.act(edit self, quote: Int?) -> Bool {
  id = @roll(@pieces.size)
  piece = copy @pieces[id]
  party = if @roll(6) == 0 { @someone() } else { piece.party }
  lead = "{date(@today)} finca: {party}"
  if @roll(6) == 0 {
    pesos = 1 + @roll(60)
    payer = @someone()
    @events.push("{date(@today)} finca: {payer} pays {pesos}")
    if payer != "Andes" or @paid_by(@today) + pesos > @bills.sum(bill => bill.amount) {
      return false
    }

    @payments.push((@today, pesos))
    return true
  }

  kind = if @roll(10) == 0 { Kind.all[@roll(3)] } else { piece.kind }
  may_act =
    kind == piece.kind and party == piece.party and @has_turn(piece) and @today >= piece.first
  match kind {
    :delivery => {
      weight = 25 * (1 + @roll(2))
      score = 75 + 5 * @roll(4)
      @events.push("{lead} delivers {kg(weight)} for p{id} score {score}")
      if not may_act or piece.delivered + weight > piece.agreed { return false }
      bonus = if score >= 85 { 10 } else if score >= 80 { 3 } else { 0 }
      @lots.push(Lot { piece: id, day: @today, weight, bonus })
      @pieces[id].delivered += weight
    }
    :choice => {
      side = @roll(3)
      @events.push("{lead} chooses x{side} for p{id}")
      if not may_act or side == 2 or @today > piece.last { return false }
      @pieces[id].chosen = side
    }
    :fixing => {
      @events.push("{lead} fixes p{id}")
      if not may_act or quote is none or @today > piece.last { return false }
    }
  }

  @pieces[id].is_over = @pieces[id].delivered == piece.agreed
  true
}

fn Model.close_day(edit self, quote: Int?) {
  had_turn = @pieces.map(piece => @has_turn(piece))
  for id in 0..@pieces.size {
    if not @is_live(@pieces[id]) { continue }
    edit piece = @pieces[id]
    is_ended = piece.place.ends.any(end => match end {
      :on(day) => @today >= day
      :above(limit) => quote is some(price) and price > limit
      :below(limit) => quote is some(price) and price < limit
    })

    lead = "{date(@today)}  finca: {piece.party}"
    if is_ended and piece.delivered == 0 and @today <= piece.last {
      piece.is_over = true
      piece.is_called_off = true
    } else if @today == piece.last and piece.kind is :delivery {
      @misses.push(
        "{lead} missed the deadline for p{id}, {kg(piece.agreed - piece.delivered)} short"
      )
    } else if @today == piece.last {
      piece.is_over = true
      piece.chosen = piece.default
      if had_turn[id] { @misses.push("{lead} let p{id} lapse") }
    }
  }
}

fn Model.paid_by(self, day: Int) -> Int {
  @payments.filter(each => each.0 <= day).sum(each => each.1)
}

// What's unpaid of a bill, after the payments up to a day.
fn Model.unpaid(self, index: Int, day: Int) -> Int {
  (@bills[..index + 1].sum(bill => bill.amount) - @paid_by(day)).clamp(0, @bills[index].amount)
}

fn lot_name(lot: Lot) -> Text { "the {kg(lot.weight)} of {date(lot.day)}" }

// The following give the beginnings of the report's lines.
pub fn Model.duties(self) -> List<Text> {
  var lines = List<Text>()
  for id, piece in @pieces {
    if piece.kind is not :delivery or not @has_turn(piece) { continue }
    lines.push(
      "by {date(piece.last)}  finca: Luz must deliver {kg(piece.agreed - piece.delivered)} for p{id}"
    )
  }

  for index, bill in @bills {
    unpaid = @unpaid(index, @today)
    if unpaid == 0 { continue }
    lines.push("by {date(bill.due)}  finca: Andes must pay {unpaid} COP for {lot_name(bill.lot)}")
  }

  lines
}

pub fn Model.options(self) -> List<Text> {
  var lines = List<Text>()
  for id, piece in @pieces {
    if piece.kind is :delivery or not @has_turn(piece) or @today < piece.first { continue }
    right = if piece.kind is :choice { "choose x0 or x1 for" } else { "fix" }
    lines.push("by {date(piece.last)}  finca: {piece.party} may {right} p{id}")
  }

  lines
}

pub fn Model.missed(self) -> List<Text> {
  var lines = copy @misses
  for index, bill in @bills {
    short = @unpaid(index, bill.due)
    if short == 0 or @today <= bill.due { continue }
    missed = "Andes missed the deadline to pay for {lot_name(bill.lot)}"
    lines.push("{date(bill.due)}  finca: {missed}, {short} COP short")
  }

  lines
}

pub fn Model.figures(self) -> List<Text> {
  agreed = @pieces
    .filter(piece => @is_in_force(piece) and not piece.is_called_off)
    .sum(piece => piece.agreed)
  delivered = @lots.sum(lot => lot.weight)
  var lines: List<Text> = [
    "Coffee: {kg(agreed)} agreed = {kg(delivered)} delivered + {kg(agreed - delivered)} outstanding",
    "Money: {@bills.sum(bill => bill.amount).with_commas()} COP billed = {@paid_by(@today).with_commas()} COP paid",
  ]
  for id, piece in @pieces {
    if piece.price is some(price) { lines.push("Price p{id}: {price} COP/kg") }
  }

  lines
}
