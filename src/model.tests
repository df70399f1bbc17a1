// A second, plain reading of the rules. It never rewrites a term: it keeps a flat list of pieces,
// walks through every day, and makes up a contract and its events as it goes. It shares no code
// with the program. season.tests puts several of these contracts in one file.
import random
import time { Date }

type Kind = delivery | choice | fixing
type End = on(Int) | above(Market, Int) | below(Market, Int)

pub type Market = fnc | ice
pub type Quotes = Map<(Market, Int), Int>  // by market and day

// Days count from the start of the season, and weights are in hundredths of a kg.
type Piece {
  kind: Kind,
  party: Text,
  first: Int,
  last: Int,
  place: Place,
  signed_weight: Int = 0,
  priced_by: Int? = none,
  stated_price: Int = 0,
  bonuses: List<(Int, Int)> = [],  // each score, and what it earns
  market: Market = :fnc,
  premium: Int = 0,
  default: Int? = none,

  is_over: Bool = false,
  is_called_off: Bool = false,
  is_missed: Bool = false,
  delivered: Int = 0,
  finished_on: Int? = none,
  closed_on: Int? = none,  // by agreement
  chosen: Int? = none,
  fixed_on: Int? = none,
}

// Where a piece stands in its contract.
type Place {
  after: List<Int> = [],
  inside: List<(Int, Int)> = [],  // each choice around it, and which alternative
  ends: List<End> = [],
}

type Lot { piece: Int, day: Int, weight: Int, bonus: Int, is_billed: Bool = false }
type Bill { lot: Lot, price: Int, amount: Int, due: Int }

// An event of one contract.
pub data Act { day: Int, party: Text, deed: Deed }

pub type Deed =
  | deliver(ids: List<Int>, weight: Int, score: Int?)
  | choose(id: Int, side: Int)
  | fix(id: Int)
  | pay(pesos: Int)
  | close(id: Int, other: Text?)
  | extend(id: Int, other: Text?, day: Int)

// The event's line, without its date and its contract.
pub fn Act.text(self) -> Text {
  match @deed {
    :deliver(ids, weight, score) => {
      names = ids.map(id => "p{id}").join(" then ")
      ending = if score is some(given) { " score {given}" } else { "" }
      "{@party} delivers {kg(weight)} for {names}{ending}"
    }
    :choose(id, side) => "{@party} chooses x{side} for p{id}"
    :fix(id) => "{@party} fixes p{id}"
    :pay(pesos) => "{@party} pays {pesos}"
    :close(id, some(other)) => "{@party} and {other} close p{id}"
    :close(id, none) => "{@party} closes p{id}"
    :extend(id, some(other), day) => "{@party} and {other} extend p{id} to {date(day)}"
    :extend(id, none, day) => "{@party} extends p{id} to {date(day)}"
  }
}

pub type Model {
  rng: random.Rng,
  quotes: Quotes,
  pub name: Text,
  pub grower: Text,
  pub buyer: Text,
  pub signed: Int,
  days_to_pay: Int,
  tolerance: Int,  // in hundredths of a percent
  as_signed: List<Piece> = [],
  pieces: List<Piece> = [],
  lots: List<Lot> = [],
  bills: List<Bill> = [],
  payments: List<(Int, Int)> = [],
  finishers: List<Int> = [],  // the deliveries that have finished, in that order
  misses: List<Text> = [],
  extensions: List<Text> = [],
  today: Int = 0,
  pub terms: Text = "",
  pub acts: List<(Act, Bool)> = [],  // each event, and whether it fitted
  pub needless: List<Int> = [],      // which of them close or extend a delivery that had finished
}

// The season runs over the end of a month and of a year.
pub fn date(day: Int) -> Date {
  Date.of(2026, 12, 15)?.plus_days(day) else panic("that's a date")
}

fn kg(weight: Int) -> Text {
  "{(F64(weight) / 100.0).to_fixed(2).without_trailing_zeros()} kg"
}

// Makes up a contract, and lives it from before its signing until `today`, which hasn't ended.
pub fn Model.new(seed: u64, name: Str, quotes: Quotes, today: Int) -> Model {
  var rng = random.new(seed)
  grower = ["Luz", "Ana"][rng.below(2)]
  buyer = ["Andes", "Norte"][rng.below(2)]
  signed = rng.below(5)
  days_to_pay = [0, 1, 10][rng.below(3)]
  tolerance = [0, 0, 250, 1033, 2000][rng.below(5)]
  var model = Model { rng, quotes, name, grower, buyer, signed, days_to_pay, tolerance }
  model.terms = model.make_terms(4, Place {})
  model.as_signed = model.pieces
  for day in 0..=today {
    model.begin_day(day)
    for _ in 0..model.roll(5) { model.live(model.make_act()) }
    if day < today { model.end_day() }
  }

  model
}

// Lives the same contract again with other events, which come in order of their days.
pub fn Model.relived(self, acts: [Act], quotes: Quotes, today: Int) -> Model {
  var model = Model {
    rng: @rng,
    quotes,
    name: @name,
    grower: @grower,
    buyer: @buyer,
    signed: @signed,
    days_to_pay: @days_to_pay,
    tolerance: @tolerance,
    terms: @terms,
    as_signed: @as_signed,
    pieces: @as_signed,
  }

  for day in 0..=today {
    model.begin_day(day)
    while acts.get(model.acts.size) is some(act) and act.day == day { model.live(act) }
    if day < today { model.end_day() }
  }

  model
}

pub fn Model.text(self) -> Text {
  parties = "grower {@grower} buyer {@buyer}"
  percent = (F64(@tolerance) / 100.0).to_fixed(2)
  ending = if @tolerance == 0 { "" } else { " tolerance {percent} percent" }
  payment = "payment within {@days_to_pay} days"
  "contract {@name} {parties} signed {date(@signed)} {payment}{ending}\n{@terms}\n"
}

fn Model.roll(edit self, sides: Int) -> Int { @rng.below(sides) }

fn Model.someone(edit self) -> Text {
  if @roll(2) == 0 { @grower } else { @buyer }
}

fn Model.quote(self, market: Market) -> Int? { @quotes.get((market, @today)) }

fn Model.make_terms(edit self, depth: Int, place: Place) -> Text {
  start = @pieces.size
  match if depth == 0 { @roll(3) } else { @roll(12) } {
    0 | 1 => @make_delivery(place)
    2 => @make_fixing(place)
    3..=5 => "both \{ {@make_terms(depth - 1, place)} } and \{ {@make_terms(depth - 1, place)} }"
    6 | 7 => {
      first = @make_terms(depth - 1, place)
      var later = copy place
      for id in start..@pieces.size { later.after.push(id) }
      "\{ {first} } then \{ {@make_terms(depth - 1, later)} }"
    }
    8 | 9 => {
      day = @signed + @roll(if @roll(2) == 0 { 2 } else { 20 })
      market = Market.all[@roll(2)]
      (end, wording): (End, Text) = match @roll(3) {
        0 => (:on(day), "{date(day)}")
        1 => (:above(market, 108), "{market.name} above 108")
        else => (:below(market, 101), "{market.name} below 101")
      }

      "\{ {@make_terms(depth - 1, Place { ..place, ends: place.ends + [end] })} } until {wording}"
    }
    else => {
      var text = @make_piece(:choice, place, "chooses")
      for side, lead in ["either", "or"] {
        inner = Place { ..place, inside: place.inside + [(start, side)] }
        text += " {lead} x{side} \{ {@make_terms(depth - 1, inner)} }"
      }

      default = @roll(3)
      if default == 2 { return text }
      @pieces[start].default = default
      "{text} otherwise x{default}"
    }
  }
}

fn Model.make_delivery(edit self, place: Place) -> Text {
  signed_weight = 25 * (1 + @roll(4))
  priced_by = @pieces.find_last_where(other => {
    other.kind is :fixing and other.place.inside.all(side => place.inside.has(side))
  })

  stated_price = 90 + @roll(10)
  rate = if priced_by is some(id) { "p{id}" } else { "{stated_price}" }
  var text = @make_piece(:delivery, place, "delivers {kg(signed_weight)} at {rate}")
  var bonuses = List<(Int, Int)>()
  for _ in 0..@roll(4) { bonuses.push((80 + 5 * @roll(3), 1 + @roll(12))) }
  for (score, per_kg) in bonuses { text += " bonus {per_kg} for score {score}" }
  edit piece = @pieces[@pieces.size - 1]
  piece.signed_weight = signed_weight
  piece.priced_by = priced_by
  piece.stated_price = stated_price
  piece.bonuses = bonuses
  text
}

fn Model.make_fixing(edit self, place: Place) -> Text {
  market = Market.all[@roll(2)]
  premium = 1 + @roll(9)
  text = @make_piece(:fixing, place, "fixes {market.name} plus {premium}")
  edit piece = @pieces[@pieces.size - 1]
  piece.market = market
  piece.premium = premium
  text
}

fn Model.make_piece(edit self, kind: Kind, place: Place, wording: Str) -> Text {
  var earliest = @signed
  for id in place.after + place.inside.map(side => side.0) {
    earliest = max(earliest, @pieces[id].last + if @pieces[id].kind is :delivery { 0 } else { 1 })
  }

  last = earliest + @roll(8)
  first = max(@signed, last - @roll(10))
  party: Text = if kind is :delivery { @grower } else { @someone() }
  @pieces.push(Piece { kind, party, first, last, place })
  opening = if first == @signed { "" } else { " from {date(first)}" }
  "p{@pieces.size - 1}: {party} {wording}{opening} by {date(last)}"
}

fn Model.is_in_force(self, piece: Piece) -> Bool {
  piece.place.inside.all(((choice, side)) => @pieces[choice].chosen == side)
}

fn Model.is_live(self, piece: Piece) -> Bool { @is_in_force(piece) and not piece.is_over }

fn Model.has_turn(self, piece: Piece) -> Bool {
  @is_live(piece) and not piece.place.after.any(id => @is_live(@pieces[id]))
}

fn Model.margin(self, piece: Piece) -> Int { piece.signed_weight * @tolerance / 10_000 }

fn Model.begin_day(edit self, day: Int) {
  @today = day
  @settle(first_chance: day)
}

fn Model.live(edit self, act: Act) {
  if act.deed is :close(id, _) | :extend(id, _, _) and @pieces[id].finished_on is not none {
    @needless.push(@acts.size)
  }

  fits = @attempt(act)
  @acts.push((act, fits))
  if not fits { return }
  @end_outlived()
  @settle(first_chance: @today)
}

fn Model.end_day(edit self) {
  if @today < @signed { return }
  @expire_pieces()
  @settle(first_chance: @today + 1)
}

// Past the date of an `until`, only its begun and missed deliveries are ever live.
fn Model.end_outlived(edit self) {
  for id in 0..@pieces.size {
    if not @is_live(@pieces[id]) { continue }
    edit piece = @pieces[id]
    is_past = piece.place.ends.any(end => end is :on(day) and day < @today)
    if is_past and piece.delivered == 0 and not piece.is_missed {
      piece.is_over = true
      piece.is_called_off = true
    }
  }
}

fn Model.fixed_price(self, fixing: Piece) -> Int? {
  @quotes[(fixing.market, try fixing.fixed_on)] + fixing.premium
}

// The price that each piece has fixed, if any.
pub fn Model.prices(self) -> List<Int?> { @pieces.map(piece => @fixed_price(piece)) }

// Fixes the prices whose right is over, and bills the lots that have a price. A bill is never due
// before the buyer's first chance to pay it.
fn Model.settle(edit self, first_chance: Int) {
  for id in 0..@pieces.size {
    piece = copy @pieces[id]
    is_awaited = piece.kind is :fixing and piece.is_over and piece.fixed_on is none
    if is_awaited and @quote(piece.market) is not none { @pieces[id].fixed_on = @today }
  }

  for index in 0..@lots.size {
    lot = copy @lots[index]
    piece = copy @pieces[lot.piece]
    known = if piece.priced_by is some(id) { @fixed_price(@pieces[id]) } else { piece.stated_price }
    price = known else continue
    if lot.is_billed { continue }
    @lots[index].is_billed = true
    amount = ((price + lot.bonus) * lot.weight + 50) / 100
    @bills.push(Bill { lot, price, amount, due: max(@today + @days_to_pay, first_chance) })
  }
}

// Any piece can come up, but those that are in their turn or have just finished are likelier.
fn Model.pick_piece(edit self) -> Int {
  for _ in 0..3 {
    id = @roll(@pieces.size)
    if @has_turn(@pieces[id]) or @pieces[id].finished_on == @today { return id }
  }

  @roll(@pieces.size)
}

fn Model.make_act(edit self) -> Act {
  day = @today
  if @roll(6) == 0 {
    return Act { day, party: @someone(), deed: :pay(1 + @roll(60)) }
  }

  if @roll(15) == 0 {
    other: Text? = if @roll(6) == 0 { none } else { @someone() }
    return Act { day, party: @someone(), deed: :close(@roll(@pieces.size), other) }
  }

  if @roll(5) == 0 { return @make_extension() }
  id = @pick_piece()
  piece = copy @pieces[id]
  party = if @roll(6) == 0 { @someone() } else { piece.party }
  deed: Deed = match if @roll(10) == 0 { Kind.all[@roll(3)] } else { piece.kind } {
    :delivery => {
      (ids, weight) = @make_lot(id)
      score = 75 + 5 * @roll(4)
      :deliver(ids, weight, if score == 75 and @roll(2) == 0 { none } else { score })
    }
    :choice => :choose(id, @roll(3))
    :fixing => :fix(id)
  }

  Act { day, party, deed }
}

// Most are by both parties, and the new day is near the deadline or near today.
fn Model.make_extension(edit self) -> Act {
  id = if @roll(2) == 0 { @pick_piece() } else { @roll(@pieces.size) }
  party = @someone()
  other: Text? = match @roll(10) {
    0 => none
    1 => @someone()
    else => if party == @grower { @buyer } else { @grower }
  }

  near = if @roll(2) == 0 { @today } else { @pieces[id].last }
  Act { day: @today, party, deed: :extend(id, other, near + @roll(7) - 1) }
}

// A third of the lots name more pieces, which are usually the next deliveries, and are often heavy
// enough to reach them.
fn Model.make_lot(edit self, first: Int) -> (List<Int>, Int) {
  var ids: List<Int> = [first], last = first, passed = 0
  while @roll(if ids.size == 1 { 3 } else { 2 }) == 0 {
    if @roll(4) > 0 {
      passed += max(0, @pieces[last].signed_weight - @pieces[last].delivered)
    }

    next = @pieces[last + 1..].find_where(piece => piece.kind is :delivery)
    last = if next is some(gap) and @roll(4) > 0 { last + 1 + gap } else { @roll(@pieces.size) }
    ids.push(last)
  }

  (ids, passed + @make_weight(@pieces[last]))
}

// Half of the lots are round, and the rest are small or end near an edge of the margin.
fn Model.make_weight(edit self, piece: Piece) -> Int {
  if @roll(2) == 0 { return 25 * (1 + @roll(2)) }
  if @roll(4) == 0 { return 1 + @roll(3) }
  edge = piece.signed_weight + @margin(piece) * (@roll(3) - 1)
  max(1, edge - piece.delivered + @roll(3) - 1)
}

fn Model.can_take(self, party: Str, id: Int, weight: Int) -> Bool {
  piece = @pieces[id]
  is_open = match piece.finished_on {
    some(day) => party == @grower and (@today <= piece.last or @today == day)
    none => @may_act(party, :delivery, id)
  }

  is_open and piece.delivered + weight <= piece.signed_weight + @margin(piece)
}

fn Model.may_act(self, party: Str, kind: Kind, id: Int) -> Bool {
  piece = @pieces[id]
  is_open = @today >= piece.first and (@today <= piece.last or kind is :delivery)
  kind == piece.kind and party == piece.party and @has_turn(piece) and is_open
}

fn Model.take_lot(edit self, party: Str, id: Int, weight: Int, score: Int?) -> Bool {
  if not @can_take(party, id, weight) { return false }
  margin = @margin(@pieces[id])
  edit piece = @pieces[id]
  var bonus = 0
  for (needed, per_kg) in piece.bonuses {
    if score is some(given) and given >= needed and per_kg > bonus { bonus = per_kg }
  }

  piece.delivered += weight
  if not piece.is_over and piece.delivered >= piece.signed_weight - margin {
    piece.is_over = true
    piece.finished_on = @today
    @finishers.push(id)
  }

  @lots.push(Lot { piece: id, day: @today, weight, bonus })
  true
}

fn Model.take_shares(edit self, party: Str, ids: [Int], left: Int, score: Int?) -> Bool {
  id = ids[0]
  if ids.size == 1 or @can_take(party, id, left) { return @take_lot(party, id, left, score) }
  if @pieces[id].finished_on is not none { return @take_shares(party, ids[1..], left, score) }
  share = @pieces[id].signed_weight - @pieces[id].delivered
  @take_lot(party, id, share, score) and @take_shares(party, ids[1..], left - share, score)
}

fn Model.is_agreed(self, party: Text, other: Text?) -> Bool {
  names: List<Text> = [party, other else ""]
  names.has(@grower) and names.has(@buyer) and @today >= @signed
}

// Whether the piece is live, or a choice could still bring it in.
fn Model.is_to_come(self, piece: Piece) -> Bool {
  not piece.is_over and piece.place.inside.all(((choice, side)) => {
    @pieces[choice].chosen == side or not @pieces[choice].is_over
  })
}

fn Model.would_hold_up(self, id: Int, day: Int) -> Bool {
  @pieces.any(other => {
    waits = other.place.after.has(id) or other.place.inside.any(side => side.0 == id)
    is_passed = day > other.last or (day == other.last and @pieces[id].kind is not :delivery)
    waits and is_passed and @is_to_come(other)
  })
}

// Carries out the event if it fits, and returns whether it did.
fn Model.attempt(edit self, act: Act) -> Bool {
  match act.deed {
    :deliver(ids, weight, score) => {
      var trial = copy self
      if not trial.take_shares(act.party, ids, weight, score) { return false }
      self = trial
    }
    :choose(id, side) => {
      if not @may_act(act.party, :choice, id) or side == 2 { return false }
      @pieces[id].chosen = side
      @pieces[id].is_over = true
    }
    :fix(id) => {
      if not @may_act(act.party, :fixing, id) { return false }
      @pieces[id].is_over = true
    }
    :pay(pesos) => {
      billed = @bills.sum(bill => bill.amount)
      if act.party != @buyer or @paid_by(@today) + pesos > billed { return false }
      @payments.push((@today, pesos))
    }
    :close(id, other) => {
      if not @is_agreed(act.party, other) { return false }
      if @pieces[id].kind is not :delivery or not @is_live(@pieces[id]) { return false }
      @pieces[id].is_over = true
      @pieces[id].closed_on = @today
    }
    :extend(id, other, day) => {
      if not @is_agreed(act.party, other) or not @is_live(@pieces[id]) { return false }
      if day <= @pieces[id].last or day < @today or @would_hold_up(id, day) { return false }
      change = "p{id} from {date(@pieces[id].last)} to {date(day)}"
      @extensions.push("{date(@today)}  {@grower} and {@buyer} extended {change}")
      @pieces[id].last = day
    }
  }

  true
}

// The model has no quotes from after the report's day. Nothing ends before the signing.
fn Model.is_ended(self, piece: Piece, day: Int) -> Bool {
  day >= @signed and piece.place.ends.any(end => match end {
    :on(last) => day >= last
    :above(market, limit) => @quotes.get((market, day)) is some(price) and price > limit
    :below(market, limit) => @quotes.get((market, day)) is some(price) and price < limit
  })
}

fn Model.expire_pieces(edit self) {
  had_turn = @pieces.map(piece => @has_turn(piece))
  for id in 0..@pieces.size {
    if not @is_live(@pieces[id]) { continue }
    is_ended = @is_ended(@pieces[id], @today)
    fallback = @fallback(id)
    edit piece = @pieces[id]
    lead = "{date(@today)}  {@name}: {piece.party}"
    if is_ended and piece.delivered == 0 and not piece.is_missed {
      piece.is_over = true
      piece.is_called_off = true
    } else if @today == piece.last and piece.kind is :delivery {
      piece.is_missed = true
      @misses.push(
        "{lead} missed the deadline for p{id}, {kg(piece.signed_weight - piece.delivered)} short"
      )
    } else if @today == piece.last {
      piece.is_over = true
      piece.chosen = piece.default
      if had_turn[id] { @misses.push("{lead} let p{id} lapse{fallback}") }
    }
  }
}

// What the report adds when a right lapses.
fn Model.fallback(self, id: Int) -> Text {
  side = @pieces[id].default else return ""
  added =
    @pieces.filter(each => each.place.inside.last() == (id, side)).sum(each => each.signed_weight)
  ", so x{side} applies" + if added == 0 { "" } else { " ({kg(added)} more agreed)" }
}

fn Model.paid_by(self, day: Int) -> Int {
  @payments.filter(each => each.0 <= day).sum(each => each.1)
}

// What's unpaid of a bill, after the payments up to a day.
fn Model.unpaid(self, index: Int, day: Int) -> Int {
  (@bills[..index + 1].sum(bill => bill.amount) - @paid_by(day)).clamp(0, @bills[index].amount)
}

fn lot_name(lot: Lot) -> Text { "the {kg(lot.weight)} of {date(lot.day)}" }

fn Model.due(self, day: Int, duty: Str) -> Text {
  late = @today - day
  lateness = if late <= 0 {
    ""
  } else {
    " ({late} {if late == 1 { "day" } else { "days" }} overdue)"
  }

  "by {date(day)}  {@name}: {duty}{lateness}"
}

// The day on which the piece will be called off, as far as is known, if nobody acts.
fn Model.cut_day(self, piece: Piece) -> Int? {
  for day in @today..piece.last + 1 {
    if piece.delivered == 0 and not piece.is_missed and @is_ended(piece, day) { return day }
  }

  none
}

// The following give the report's lines, in no particular order.
pub fn Model.duties(self) -> List<Text> {
  var lines = List<Text>()
  for id, piece in @pieces {
    if piece.kind is not :delivery or not @has_turn(piece) { continue }
    opening = if @today < piece.first { ", not before {date(piece.first)}" } else { "" }
    rest = kg(piece.signed_weight - piece.delivered)
    var duty = "{@grower} must deliver {rest} for p{id}{opening}"
    if @cut_day(piece) is some(day) {
      if day < piece.first { continue }
      duty += ", called off unless begun by {date(day)}"
    }

    lines.push(@due(piece.last, duty))
  }

  for index, bill in @bills {
    unpaid = @unpaid(index, @today)
    if unpaid == 0 { continue }
    lines.push(@due(bill.due, "{@buyer} must pay {unpaid} COP for {lot_name(bill.lot)}"))
  }

  lines
}

pub fn Model.options(self) -> List<Text> {
  var lines = List<Text>()
  for id, piece in @pieces {
    if piece.kind is :delivery or not @has_turn(piece) or @today < piece.first { continue }
    otherwise = match (@cut_day(piece), piece.default) {
      (some(_), _) => "it's withdrawn"
      (none, some(side)) => "x{side} applies"
      (none, none) => "it lapses"
    }

    right = if piece.kind is :choice {
      "choose x0 or x1 for p{id}, or else {otherwise}"
    } else {
      "fix p{id} at the day's {piece.market.name} plus {piece.premium}"
    }

    lines.push(@due(@cut_day(piece) else piece.last, "{piece.party} may {right}"))
  }

  lines
}

pub fn Model.missed(self) -> List<Text> {
  var lines = copy @misses
  for index, bill in @bills {
    short = @unpaid(index, bill.due)
    if short == 0 or @today <= bill.due { continue }
    missed = "{@buyer} missed the deadline to pay for {lot_name(bill.lot)}"
    lines.push("{date(bill.due)}  {@name}: {missed}, {short} COP short")
  }

  lines
}

// The totals, prices, closings, extensions and lots in the contract's own part of the report.
pub fn Model.figures(self) -> List<Text> {
  agreed = @pieces
    .filter(piece => @is_in_force(piece) and not piece.is_called_off)
    .sum(piece => if piece.is_over { piece.delivered } else { piece.signed_weight })
  delivered = @lots.sum(lot => lot.weight)
  billed = @bills.sum(bill => bill.amount)
  paid = @paid_by(@today)
  unpriced = delivered - @bills.sum(bill => bill.lot.weight)
  waiting = if unpriced == 0 { "" } else { ", and {kg(unpriced)} is waiting for a price" }
  var lines: List<Text> = [
    "Coffee: {kg(agreed)} agreed = {kg(delivered)} delivered + {kg(agreed - delivered)} outstanding",
    "Money: {cop(billed)} billed = {cop(paid)} paid + {cop(billed - paid)} unpaid{waiting}",
  ]
  for id, piece in @pieces {
    if piece.kind is not :fixing or not piece.is_over { continue }
    lines.push("Price p{id}: {@price_text(piece)}")
  }

  for id, piece in @pieces {
    day = piece.closed_on else continue
    called_off = kg(piece.signed_weight - piece.delivered)
    lines.push("{date(day)}  {@grower} and {@buyer} closed p{id} ({called_off} called off)")
  }

  lines += @extensions
  for bill in @bills {
    lines.push("{@lot_text(bill.lot, "{bill.price}")} = {cop(bill.amount)}")
  }

  for lot in @lots {
    if not lot.is_billed { lines.push(@lot_text(lot, "a price to be fixed")) }
  }

  lines
}

// The lines on finished deliveries' weights, in the report's order.
pub fn Model.weights(self) -> List<Text> {
  @finishers.filter(id => @pieces[id].delivered != @pieces[id].signed_weight).map(id => {
    piece = @pieces[id]
    "Weight p{id}: {kg(piece.delivered)} delivered against {kg(piece.signed_weight)} signed"
  })
}

fn cop(pesos: Int) -> Text { "{pesos.with_commas()} COP" }

fn Model.price_text(self, fixing: Piece) -> Text {
  market = fixing.market.name
  day = fixing.fixed_on else return "will be fixed at the next {market} plus {fixing.premium}"
  quote = @quotes[(fixing.market, day)]
  "{quote + fixing.premium} COP/kg, from {market} {quote} on {date(day)}"
}

fn Model.lot_text(self, lot: Lot, price: Str) -> Text {
  bonus = if lot.bonus == 0 { "" } else { " + {lot.bonus} bonus" }
  "{date(lot.day)}  {@grower} delivered {kg(lot.weight)} for p{lot.piece} at {price}{bonus}"
}
