// How the proof keeps track of what an expiry has recorded.
part of expiry

// Whether each right to fix that has left the term is to be fixed, and no other is.
spec fn Expiry.fixes_ended(self, earlier: Expiry, before: Term, after: Term) -> Bool {
  earlier.to_fix.is_prefix_of(@to_fix)
    and (every each in @to_fix {
      earlier.to_fix.has(each)
        or (terms.has_fixing(before, each.0, each.1)
          and history.is_removed_on(@entries, each.0, @day))
    })
    and every piece in in_force(before) {
      if piece.kind is :fixing(formula) {
        in_force(after).has(piece) or @to_fix.has((piece.name, formula))
      }
    }
}

// Whether the new entries account for the change from one term to the other: what's owed changes
// only by what they record, and they record a removal only for a piece that has left it.
spec fn Expiry.accounts_for(self, earlier: Expiry, before: Term, after: Term) -> Bool {
  earlier.entries.is_prefix_of(@entries)
    and owed(after) - history.added(@entries) == owed(before) - history.added(earlier.entries)
    and (every entry in @entries { earlier.entries.has(entry) or entry.stems_from(before) })
    and every name: Text {
      times_named(after, name) + times_removed(@entries, name)
        <= times_named(before, name) + times_removed(earlier.entries, name)
    }
}

pub spec fn keeps_received(before: Term, after: Term) -> Bool {
  every name: Text { terms.received(after, name) == terms.received(before, name) }
}
