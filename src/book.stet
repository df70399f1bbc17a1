// Applies a file of events to all of the contracts.
import time { Date }
import ./deal { Deal }
import ./events { Event }
import ./terms { Contract }

// Where things stand on a day, with that day's events applied.
pub data Book {
  today: Date,
  deals: List<Deal> = [],
  set_aside: List<SetAside> = [],  // in the order of their lines
  later_events: Int = 0,           // how many are dated after today, and so aren't applied
  has_unreadable_line: Bool = false,
}

pub data SetAside { line: Int, reason: Text }

data Numbered { line: Int, event: Event }

pub fn unfold(take contracts: List<Contract>, events_text: Str, today: Date) -> Book {
  var book = Book { today }
  var by_contract = Map.of(contracts, contract => (contract.name, List<Numbered>()))
  for index, text in events_text.lines() {
    line = index + 1
    parsed = events.parse_line(text) catch mistake {
      book.set_aside.push(SetAside { line, reason: "can't be read: {mistake.message}" })
      book.has_unreadable_line = true
      continue
    }

    event = parsed else continue
    if event.date > today {
      book.later_events += 1
    } else if edit by_contract.get(event.contract) is some(own) {
      own.push(Numbered { line, event })
    } else {
      book.set_aside.push(SetAside { line, reason: "there's no contract named {event.contract}" })
    }
  }

  for contract in take contracts {
    book.deals.push(replay(contract, by_contract[contract.name], today, edit book.set_aside))
  }

  book.set_aside.sort_by(each => each.line)
  book
}

// Visits each day on which something can happen. Today hasn't ended, so it isn't closed.
fn replay(
  take contract: Contract,
  own: [Numbered],
  today: Date,
  edit set_aside: List<SetAside>,
) -> Deal {
  by_day = own.group_by(numbered => numbered.event.date)
  var days = (contract.terms.deadlines() + by_day.keys()).filter(day => day <= today).sorted()
  days.dedup()

  var deal = Deal(contract)
  for day in days {
    if by_day.get(day) is some(of_day) {
      for numbered in of_day {
        deal.apply(numbered.event) catch refusal {
          set_aside.push(SetAside { line: numbered.line, reason: refusal.reason })
        }
      }
    }

    if day < today { deal.close_day(day) }
  }

  deal
}
