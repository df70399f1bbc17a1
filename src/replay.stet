// Takes one contract through its events and the market's quotes, day by day.
part proofs/replay

import time { Date }
import ./deal { Deal, is_quiet }
import ./events { Event }
import ./history { misses }
import ./market { Markets }
import ./terms { Contract, is_caught_up }

// Where a contract stands on a day, and the events that it has refused.
pub data Replay { deal: Deal, set_aside: List<SetAside> }

// A line that isn't applied. It's needless if it extends or closes a delivery that its lots had
// already finished. That's known only at the moment of the refusal, and it's kept for
// arrivals.stet, which lets a late line make an agreement needless but not undo it. The report
// doesn't use it.
pub data SetAside { line: Int, reason: Text, is_needless: Bool = false }

pub spec fn times_listed(listed: [Event], line: Int) -> Int {
  listed.count(event => event.line == line)
}

pub spec fn times_refused(set_aside: [SetAside], line: Int) -> Int {
  set_aside.count(each => each.line == line)
}

pub spec fn Replay.times_handled(self, line: Int) -> Int {
  times_refused(@set_aside, line) + times_listed(@deal.applied, line)
}

// Whether the line is one of the events, and extends or closes a delivery that its lots finished.
spec fn is_about_finished(line: Int, own: [Event], deal: Deal) -> Bool {
  any event in own {
    event.line == line
      and event.action is :extend(name, _, _) | :close(name, _)
      and deal.finished.has(name)
  }
}

// Each day with a deadline has ended, up to yesterday, and nobody is blamed for a later one.
pub spec fn is_up_to_date(deal: Deal, today: Date) -> Bool {
  opaque
  is_caught_up(deal.remainder, today)
    and misses(deal.history).all(miss => miss.date < today)
    and deal.applied.all(event => event.contract == deal.contract.name)
}

// The days on which something can happen to a contract, in order, ending with today.
fn days_to_visit(
  contract: Contract,
  event_days: [Date],
  markets: Markets,
  today: Date,
) -> List<Date> {
  claim result.last() == today
  claim every i in 0..result.size {
    every j in 0..i { result[j] < result[i] }
  }

  claim every day in event_days { today < day or result.has(day) }
  claim every day: Date {
    today < day or result.has(day) or is_quiet(contract, markets, day)
  }

  var days = contract.mentions.dates + event_days
  for market in contract.mentions.markets {
    invariant every seen in contract.mentions.markets {
      every day: Date {
        _rest.has(seen) or markets.quote(seen, day) is none or days.has(day)
      }
    }

    days += markets.quoted_days(market)
  }

  days.retain(day => day < today)
  days.sort()
  days.dedup()
  days.push(today)
  days
}

// Today hasn't ended, so its deadlines haven't passed.
pub fn Replay.new(take contract: Contract, own: [Event], markets: Markets, today: Date) -> Replay {
  proved require every event in own { event.date <= today and event.contract == contract.name }

  // Each event is applied or set aside, once.
  claim every line: Int { result.times_handled(line) == times_listed(own, line) }
  claim identical(result.deal.contract, old contract)

  // Each price is fixed at the first quote from the day it was asked for, if there has been one.
  claim result.deal.prices.are_current(markets, today)

  claim is_up_to_date(result.deal, today)

  // A deadline has moved only if one of the events asks for that, in both parties' names.
  claim result.deal.is_extended_only_by([], own)

  // No lot, payment, choice or fixing is ever called needless, and nor is an agreement on a piece
  // that isn't a finished delivery.
  claim every aside in result.set_aside {
    not aside.is_needless or is_about_finished(aside.line, own, result.deal)
  }

  by_day = own.group_by(event => event.date)
  new_days = own.filter_map(event => event.new_day())
  days = days_to_visit(contract, by_day.keys() + new_days, markets, today)
  prove every event in own {
    if event.action is :extend(_, _, new_day) { today < new_day or days.has(new_day) }
  }

  var deal = Deal(contract), set_aside = List<SetAside>()
  for index, day in days {
    invariant identical(deal.contract, old contract)
    invariant every line: Int {
      times_refused(set_aside, line) + times_listed(deal.applied, line)
        == times_visited(own, days[..index], line)
    }

    invariant deal.applied.all(event => event.contract == deal.contract.name)
    invariant deal.is_extended_only_by([], own)
    invariant every aside in set_aside {
      not aside.is_needless or is_about_finished(aside.line, own, deal)
    }

    invariant is_caught_up(deal.remainder, days.get(index) else today)
    invariant misses(deal.history).all(miss => miss.date < today)
    invariant if index < days.size {
      deal.prices.are_right(markets, days[index])
    } else {
      deal.prices.are_current(markets, today)
    }

    prove every line: Int {
      times_visited(own, days[..index + 1], line)
        == times_visited(own, days[..index], line)
          + times_listed(own.filter(event => event.date == day), line)
    } by {
      one_more_day(own, days[..index], day, line)
    }

    deal.observe(day, markets)
    if by_day.get(day) is some(of_day) {
      prove every event in of_day { own.has(event) }
      apply_all(edit deal, edit set_aside, of_day, proof_only(day), markets)
    }

    prove every aside in set_aside {
      not aside.is_needless or is_about_finished(aside.line, own, deal)
    }

    // A quote from before the signing mustn't set off an `until`.
    if deal.contract.signed <= day < today { deal.end_day(day, markets) }
    proof if day < deal.contract.signed { deal.has_nothing_due_before_signing(day) }
    prove day < today or index + 1 == days.size
    prove every clause in deal.extended {
      today < clause.window.last or days.has(clause.window.last)
    }

    proof if index + 1 < days.size { deal.skips_quiet_days(markets, day, days[index + 1]) }
  }

  prove every event in own { days.has(event.date) }
  prove every line: Int { times_visited(own, days, line) == times_listed(own, line) }
  Replay { deal, set_aside }
}

fn apply_all(
  edit deal: Deal,
  edit set_aside: List<SetAside>,
  of_day: [Event],
  day: ProofOnly<Date>,
  markets: Markets,
) {
  proved require every event in of_day { event.date == day }
  proved require deal.prices.are_current(markets, day) and is_caught_up(deal.remainder, day)
  claim deal.applied.all(event => (old deal).applied.has(event) or of_day.has(event))
  claim deal.is_extended_only_by((old deal).extended, of_day)
  claim every name, _ in (old deal).finished { deal.finished.has(name) }
  claim every aside in set_aside {
    not aside.is_needless
      or (old set_aside).has(aside)
      or is_about_finished(aside.line, of_day, deal)
  }

  claim is_caught_up(deal.remainder, day) and misses(deal.history) == misses((old deal).history)
  claim deal.prices.are_current(markets, day) and identical(deal.contract, (old deal).contract)
  claim every line: Int {
    times_refused(set_aside, line) + times_listed(deal.applied, line)
      == times_refused(old set_aside, line)
        + times_listed((old deal).applied, line)
        + times_listed(of_day, line)
  }

  for index, event in of_day {
    invariant every line: Int {
      times_refused(set_aside, line) + times_listed(deal.applied, line)
        == times_refused(old set_aside, line)
          + times_listed((old deal).applied, line)
          + times_listed(of_day[..index], line)
    }

    deal.apply(event, markets) catch refusal {
      is_needless = is_needless_in(deal, event)
      set_aside.push(SetAside { line: event.line, reason: refusal.reason, is_needless })
    }
  }
}

// Whether the event extends or closes a delivery that its lots have already finished.
fn is_needless_in(deal: Deal, event: Event) -> Bool {
  event.action is :extend(name, _, _) | :close(name, _) and deal.finished.has(name)
}
