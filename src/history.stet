// What has happened to a contract's pieces.
import time { Date }
import ./amounts { Kg, kg_text }
import ./terms { Alternative, End, Piece, Term }

pub data Entry { date: Date, piece: Text, party: Text, outcome: Outcome }

pub type Outcome =
  | finished
  | missed(short: Kg)
  | chosen(Selection)
  | fixed
  | lapsed(default: Selection?, was_waiting: Bool)
  | ended(End, called_off: CalledOff)
  | closed_with(buyer: Text, called_off: CalledOff)  // by agreement with the entry's party
  | extended(grower: Text, buyer: Text, old_day: Date, new_day: Date)

pub type CalledOff = Kg where it >= 0

// An alternative that has come into force, and the coffee that it adds to the amount agreed.
pub data Selection { name: Text, kg: Kg }

pub fn selection(alternative: Alternative) -> Selection {
  Selection { name: alternative.name, kg: alternative.terms.outstanding() }
}

pub fn entry(piece: Piece, date: Date, take outcome: Outcome) -> Entry {
  Entry { date, piece: piece.name, party: piece.party, outcome }
}

// Whether the piece has left the remainder for good. A closing is just one of the ways that it can.
pub fn Entry.is_removal(self) -> Bool { @outcome is not :missed(_) | :extended(_, _, _, _) }

// Nobody is blamed for a window that ended before its turn came.
pub fn Entry.is_missed_deadline(self) -> Bool {
  match @outcome {
    :missed(_) => true
    :lapsed(_, was_waiting) => not was_waiting
    :finished | :chosen(_) | :fixed | :ended(_, _) | :closed_with(_, _) | :extended(_, _, _, _) =>
      false
  }
}

// How the entry changes the amount agreed.
pub fn Entry.added_kg(self) -> Kg {
  match @outcome {
    :chosen(selected) | :lapsed(some(selected), _) => selected.kg
    :ended(_, called_off) | :closed_with(_, called_off) => -called_off
    :finished | :missed(_) | :fixed | :lapsed(none, _) | :extended(_, _, _, _) => 0
  }
}

pub spec fn added(entries: [Entry]) -> Kg { entries.sum(each => each.added_kg()) }

spec fn Selection.fits(self, alternative: Alternative) -> Bool {
  @name == alternative.name and @kg == terms.owed(alternative.terms)
}

// Whether the entry tells of this agreed piece and its party, on a day when that could happen, and
// changes the amount agreed by just the kilograms that were signed.
pub spec fn Entry.fits(self, clause: Piece) -> Bool {
  @piece == clause.name and @party == clause.party and match @outcome {
    :finished => clause.kind is :delivery(_) and clause.window.first <= @date
    :missed(short) => clause.kind is :delivery(delivery)
      and delivery.margin < short <= delivery.signed_kg
      and @date == clause.window.last
    :chosen(selected) => clause.kind is :choice(choice)
      and choice.alternatives.any(each => selected.fits(each))
      and clause.window.first <= @date <= clause.window.last
    :fixed => clause.kind is :fixing(_) and clause.window.first <= @date <= clause.window.last
    :lapsed(selected, _) => @date == clause.window.last and match clause.kind {
      :delivery(_) => false
      :fixing(_) => selected is none
      :choice(choice) => match choice.otherwise {
        some(index) => choice.alternatives.get(index) is some(default)
          and selected is some(applied)
          and applied.fits(default)
        none => selected is none
      }
    }
    :ended(_, called_off) => @date <= clause.window.last and called_off == clause.outstanding()
    :closed_with(_, called_off) =>
      clause.kind is :delivery(delivery) and delivery.margin < called_off <= delivery.signed_kg
    :extended(_, _, old_day, new_day) =>
      old_day == clause.window.last and old_day < new_day and @date <= new_day
  }
}

pub spec fn Entry.stems_from(self, term: Term) -> Bool {
  any clause in terms.clauses(term) { @fits(clause) }
}

// Whether the named piece left the remainder on that date, in any way.
pub spec fn is_removed_on(entries: [Entry], name: Text, date: Date) -> Bool {
  any entry in entries {
    entry.piece == name
      and entry.date == date
      and entry.outcome is not :missed(_) | :extended(_, _, _, _)
  }
}

pub spec fn is_closed_by_both(entries: [Entry], name: Text) -> Bool {
  any entry in entries { entry.piece == name and entry.outcome is :closed_with(_, _) }
}

// A party that's named for a deadline, and the coffee that it was short by.
pub spec data Miss { date: Date, piece: Text, party: Text, short: Kg }

// What the report lists of the entries, as missed deadlines.
pub spec fn misses(entries: [Entry]) -> [Miss] {
  opaque
  entries.filter(each => each.is_missed_deadline()).map(each => Miss {
    date: each.date,
    piece: each.piece,
    party: each.party,
    short: if each.outcome is :missed(short) { short } else { 0 },
  })
}

// How many entries have removed the named piece from the remainder.
pub spec fn times_removed(entries: [Entry], name: Text) -> Int {
  entries.count(
    each => each.piece == name and each.outcome is not :missed(_) | :extended(_, _, _, _)
  )
}

pub fn Entry.sentence(self) -> Text {
  match @outcome {
    :finished => "{@party} finished delivering {@piece}"
    :missed(short) => "{@party} missed the deadline for {@piece}, {kg_text(short)} short"
    :chosen(selected) => "{@party} chose {selected.name} for {@piece}{selected.addition()}"
    :fixed => "{@party} fixed {@piece}"
    :ended(end, called_off) => {
      change = if called_off == 0 { "" } else { " ({kg_text(called_off)} called off)" }
      "{@piece} ended, as it ran only {end.wording()}{change}"
    }
    :closed_with(buyer, called_off) =>
      "{@party} and {buyer} closed {@piece} ({kg_text(called_off)} called off)"
    :extended(grower, buyer, old_day, new_day) =>
      "{grower} and {buyer} extended {@piece} from {old_day} to {new_day}"
    :lapsed(none, was_waiting) => @lapse(was_waiting)
    :lapsed(some(selected), was_waiting) =>
      "{@lapse(was_waiting)}, so {selected.name} applies{selected.addition()}"
  }
}

fn Entry.lapse(self, was_waiting: Bool) -> Text {
  if was_waiting {
    "{@piece} closed before {@party} had a turn"
  } else {
    "{@party} let {@piece} lapse"
  }
}

fn Selection.addition(self) -> Text {
  if @kg == 0 { "" } else { " ({kg_text(@kg)} more agreed)" }
}
