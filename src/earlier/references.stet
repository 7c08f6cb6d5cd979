// Looks up billing's references in a journal that an earlier build may have saved.
part of billing

// Staff may have used `name` before it was reserved. Returns none if that was for a charge.
fn reference_for(state: State, id: Text, name: Str) -> Reference? {
  claim if not state.has_reference(id, name) { result == name }
  claim if result is some(free) { not state.has_reference(id, free) }
  claim every key: (Text, Int) {
    if state.journal.row(key) is some(row)
        and key.0 == id
        and row.reference == name
        and row.entry is :charge(_) {
      result is none
    }
  }

  var reference: Reference = name, number = 1
  while state.journal.find(it => it.reference, (id, reference)) is some((_, earlier)) {
    invariant if number > 1 {
      state.journal.find(it => it.reference, (id, name)) is some((_, first))
        and first.entry is not :charge(_)
    } else {
      number == 1 and reference == name
    }

    if earlier.entry is :charge(_) { return none }
    number += 1
    reference = "{name}/{number}"
  }

  reference
}

// Returns the amount that this rental was charged as the rent of `due_on`'s month, if it has been.
pub fn posted_rent(state: State, id: Text, due_on: Date) -> Cents? {
  (_, posting) = try state.journal.find(it => it.reference, (id, rent_name(due_on)))
  if posting.entry is :charge(charge) { charge.cents } else { none }
}
