// Judges the lines in the order that they arrived, so that a late one can't rewrite what's settled.
import time { Date }
import ./events { Event, Line, Quote }
import ./market { Markets }
import ./prices { Prices }
import ./replay { Replay }
import ./terms { Contract }
import ./triggers { Gap, Triggers }

// The lines so far that have a say and weren't too late, even if they're after the report's day.
pub type Arrivals { journals: Map<Text, Journal>, markets: Markets = Markets.new() }
  claim every name, journal in @journals { journal.contract.name == name }

// One contract's events. Those that it refuses are kept, since a late line may make them fit.
type Journal {
  contract: read Contract,
  events: List<Event> = [],
  last_day: Date,
  triggers: Triggers,
  made_needless: Set<Int> = Set(),  // agreements that were accepted until a late line came
}
  claim every event in @events { event.contract == @contract.name and event.date <= @last_day }

// The lines that a contract accepts, and its prices as of the day of its latest event. That may be
// an agreement that was made needless, so that the prices which it settled stay settled.
data Settled { day: Date, lines: Set<Int>, prices: Prices }

// What a late line would do to one contract.
data Effect { contract: Text, harm: Harm?, made_needless: List<Int> }

// Why a line is too late.
pub type Harm = undoes(line: Int) | reprices(contract: Text)

pub fn Harm.reason(self) -> Text {
  match self {
    :undoes(line) => "entered too late: it would undo line {line}"
    :reprices(contract) => "entered too late: it would change a fixed price of {contract}"
  }
}

pub fn Arrivals.new(contracts: [Contract]) -> Arrivals {
  var journals = Map<Text, Journal>()
  for contract in contracts {
    journals[contract.name] = Journal {
      contract,
      last_day: contract.signed,
      triggers: Triggers(contract),
    }
  }

  Arrivals { journals }
}

// Takes in the next line, unless it's too late. One that's refused anyway does no harm.
pub fn Arrivals.admit(edit self, line: Line) -> Harm? {
  // A line that's too late has no say in how the lines below it are judged.
  claim if result is not none { identical(self, old self) }

  // A line is never too late unless it's back-dated.
  claim if result is not none { (old self).is_back_dated(line) }

  effects = @effects_of(line)
  if foremost(effects.filter_map(effect => effect.harm)) is some(harm) { return harm }
  @record(line)
  for effect in effects {
    @journals[effect.contract].made_needless.extend(effect.made_needless)
  }

  none
}

// The lowest line that's undone, or else the first contract that's repriced.
fn foremost(harms: [Harm]) -> Harm? {
  claim (result is none) == harms.is_empty()

  undone = harms.filter_map(harm => if harm is :undoes(line) { line } else { none })
  if undone.min() is some(line) { :undoes(line) } else { harms.first() }
}

fn Arrivals.record(edit self, line: Line) {
  match line {
    :blank => {}
    :quote(quote) => _ = @markets.publish(quote.market, quote.date, quote.price)
    :event(event) => if edit @journals.get(event.contract) is some(journal) { journal.add(event) }
  }
}

fn Journal.add(edit self, event: Event) {
  proved require event.contract == @contract.name

  @last_day = max(@last_day, event.date)
  @triggers.add_event(event)
  @events.push(event)
}

// What the line would do to the contracts that it's late for, in the order of the contracts file.
fn Arrivals.effects_of(self, line: Line) -> List<Effect> {
  claim result.is_empty() or @is_back_dated(line)

  match line {
    :blank => []
    :quote(quote) => @effects_of_quote(quote)
    :event(event) => {
      journal = @journals.get(event.contract) else return []
      effect = journal.effect_of(line, @markets, @markets) else return []
      [effect]
    }
  }
}

fn Arrivals.effects_of_quote(self, quote: Quote) -> List<Effect> {
  claim result.is_empty() or @is_back_dated(:quote(quote))

  if @journals.all((_, journal) => journal.last_day <= quote.date) { return [] }
  var quoted = copy @markets, effects = List<Effect>()
  if not quoted.publish(quote.market, quote.date, quote.price) { return [] }
  gap = Gap(quote.market, quote.date, quoted)
  for _, journal in @journals {
    if journal.last_day <= quote.date or not gap.may_matter_to(journal.triggers) { continue }
    if journal.effect_of(:quote(quote), @markets, quoted) is some(effect) { effects.push(effect) }
  }

  effects
}

// Replays the contract with one more line, if that's late for it. The line is a quote or one of the
// contract's own events, and the markets are as they stand without it and with it.
fn Journal.effect_of(self, line: Line, without_line: Markets, with_line: Markets) -> Effect? {
  proved require if line is :event(event) { event.contract == @contract.name }
  claim if result is not none { @has_event_after(line) }

  settled = try @settled_after(try line.date(), without_line)
  var own = @events_up_to(settled.day)
  if line is :event(event) { own.push(event) }
  after = Replay(@contract, own, with_line, settled.day)
  Effect {
    contract: @contract.name,
    harm: settled.harm_in(after),
    made_needless: settled.needless_in(after),
  }
}

fn Journal.events_up_to(self, day: Date) -> List<Event> {
  @events.filter(event => event.date <= day)
}

// What the contract has settled, if its latest event is from after the date.
fn Journal.settled_after(self, date: Date, markets: Markets) -> Settled? {
  claim if result is some(settled) {
    date < settled.day and @events.any(event => event.date == settled.day)
  }

  // No accepted event is overlooked.
  claim every event in @events {
    if accepts(Replay(@contract, @events, markets, @last_day), event.line) {
      match result {
        some(settled) => settled.lines.has(event.line) and event.date <= settled.day
        none => event.date <= date
      }
    }
  }

  // Nor is the day of an agreement that was made needless.
  claim every event in @events {
    if @made_needless.has(event.line) { event.date <= (result?.day else date) }
  }

  if @last_day <= date { return none }
  var replayed = Replay(@contract, @events, markets, @last_day)
  refused = Set.of(replayed.set_aside.map(aside => aside.line))
  accepted = @events.filter(event => not refused.has(event.line))
  prove every event in @events { accepted.has(event) or not accepts(replayed, event.line) }
  needless = @events.filter(event => @made_needless.has(event.line))
  day = try (accepted + needless).map(event => event.date).max()
  prove every event in accepted { event.date <= day }
  if day <= date { return none }
  if day < @last_day {
    replayed = Replay(@contract, @events_up_to(day), markets, day)
  }

  Settled { day, lines: Set.of(accepted.map(event => event.line)), prices: replayed.deal.prices }
}

// `after` is the contract on the same day, with one more line.
fn Settled.harm_in(self, after: Replay) -> Harm? {
  // The line is harmless just if each event is accepted or needless, and each fixed price is as
  // much.
  claim (result is none)
    == ((every line in @lines { not undoes(after, line) })
      and every name, price in @prices.by_name {
        if price.fixed is some(fixed) {
          after.deal.prices.per_kg(:fixed_by(name)) == fixed.quote + price.formula.premium
        }
      })

  // The reason names the lowest line that's undone, if any is.
  claim if result is some(:undoes(line)) { @lines.has(line) and undoes(after, line) }
  claim every line in @lines {
    not undoes(after, line) or (result is some(:undoes(lowest)) and lowest <= line)
  }

  undone = after.set_aside.filter(aside => @lines.has(aside.line) and not aside.is_needless)
  if undone.map(aside => aside.line).min() is some(line) { return :undoes(line) }
  is_repriced = @prices.by_name.any((name, price) => {
    price.fixed is not none and after.deal.prices.per_kg(:fixed_by(name)) != price.per_kg()
  })

  if is_repriced { :reprices(after.deal.contract.name) } else { none }
}

// The accepted agreements that the one more line makes needless.
fn Settled.needless_in(self, after: Replay) -> List<Int> {
  after.set_aside
    .filter(aside => @lines.has(aside.line) and aside.is_needless)
    .map(aside => aside.line)
}

// The rest of this file defines the words that claims use, and never runs.

// Whether the line is dated before some event that's above it.
spec fn Arrivals.is_back_dated(self, line: Line) -> Bool {
  any _, journal in @journals { journal.has_event_after(line) }
}

spec fn Journal.has_event_after(self, line: Line) -> Bool {
  line.date() is some(date) and @events.any(event => date < event.date)
}

spec fn accepts(replayed: Replay, line: Int) -> Bool {
  replayed.set_aside.all(aside => aside.line != line)
}

spec fn undoes(replayed: Replay, line: Int) -> Bool {
  replayed.set_aside.any(aside => aside.line == line and not aside.is_needless)
}
