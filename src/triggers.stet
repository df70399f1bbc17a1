// Finds the contracts that a late quote may matter to, which saves replaying them all for each one.
// A quote can only price a right that's used or ends in its gap, or set off an `until`.
import time { Date }
import ./events { Event }
import ./market { Markets, Quoted }
import ./terms { Contract, Limit, Term }

// All that can end a right of one contract's, or bring in an alternative. It's gathered once, since
// even a walk through each contract for each late quote takes seconds.
pub type Triggers {
  contract: read Contract,
  days: List<Date> = [],  // on which a right is used or due, or an `until` has its date
  limits: List<Limit> = [],
}

pub fn Triggers.new(contract: Contract) -> Triggers {
  var triggers = Triggers { contract }
  triggers.add_term(contract.terms)
  triggers
}

fn Triggers.add_term(edit self, term: Term) {
  match term {
    :nothing => {}
    :piece(piece) => match piece.kind {
      :delivery(_) => {}
      :fixing(_) => @days.push(piece.window.last)
      :choice(choice) => {
        @days.push(piece.window.last)
        for alternative in choice.alternatives { @add_term(alternative.terms) }
      }
    }
    :both(left, right) | :then(left, right) => {
      @add_term(left)
      @add_term(right)
    }
    :until(inner, end) => {
      @add_term(inner)
      match end {
        :date(date) => @days.push(date)
        :limit(limit) => @limits.push(limit)
      }
    }
  }
}

// A choice counts, since it may bring in a right that ends at once.
pub fn Triggers.add_event(edit self, event: Event) {
  match event.action {
    :fix(_) | :choose(_, _) => @days.push(event.date)
    :extend(_, _, new_day) => @days.push(new_day)
    :deliver(_, _, _) | :pay(_) | :close(_, _) => {}
  }
}

// The days up to the last one, and after the other if there is one.
data Span { after: Date?, last: Date }

fn Span.has(self, day: Date) -> Bool {
  day <= @last and not (@after is some(earlier) and day <= earlier)
}

// A new quote's gap is the days on which a price that's asked for would take it.
pub type Gap { market: Text, days: Span, newest_first: Map<Text, List<Quoted>> }

// The markets already have the new quote.
pub fn Gap.new(market: Str, date: Date, markets: Markets) -> Gap {
  newest_first = markets.back_from(date)
  previous = newest_first[market].get(1)?.date
  Gap { market, days: Span { after: previous, last: date }, newest_first }
}

// An `until` takes effect only once, so a limit matters only if it's first passed in the gap. It's
// watched from the signing, or from the day that a choice is made or lapses.
pub fn Gap.may_matter_to(self, triggers: Triggers) -> Bool {
  contract = triggers.contract
  is_triggered = triggers.days.any(day => @days.has(day)) or triggers.limits.any(limit => {
    @starts_for(limit) is some(starts)
      and (starts.has(contract.signed) or triggers.days.any(day => starts.has(day)))
  })

  is_triggered and contract.mentions.markets.has(@market)
}

// The days from which a limit would have to be watched, to be first passed in the gap.
fn Gap.starts_for(self, limit: Limit) -> Span? {
  quotes = try @newest_first.get(limit.market)
  in_gap = quotes.partition_point(quote => @days.has(quote.date))
  latest = try quotes[..in_gap].first_where(quote => limit.is_passed_by(quote.price))
  before = quotes[in_gap..].first_where(quote => limit.is_passed_by(quote.price))
  Span { after: before?.date, last: latest.date }
}
