// Lemmas about a draft's running counts.
part of draft

proof fn has_at_least(slots: [Slot], phrases: [Phrase], lesson: Size, target: Target, at: Size) {
  require at < slots.size
  claim times_taught(slots, phrases, lesson, target)
    >= times_in_slot(slots, phrases, lesson, target, at)

  // Leave this slot out, and what the others add up to isn't negative.
  sum_differs_at(
    range_list(0, slots.size),
    at,
    i => times_in_slot(slots, phrases, lesson, target, i),
    i => if i == at { 0 } else { times_in_slot(slots, phrases, lesson, target, i) },
  )
}

proof fn one_slot_changes(before: [Slot], after: [Slot], phrases: [Phrase], at: Size) {
  require at < before.size and after.size == before.size
  require every other, slot in before { other == at or after[other] == slot }
  claim every lesson: Size {
    every target: Target {
      times_taught(after, phrases, lesson, target)
          - times_in_slot(after, phrases, lesson, target, at)
        == times_taught(before, phrases, lesson, target)
          - times_in_slot(before, phrases, lesson, target, at)
    }
  } by {
    sum_differs_at(
      range_list(0, before.size),
      at,
      i => times_in_slot(before, phrases, lesson, target, i),
      i => times_in_slot(after, phrases, lesson, target, i),
    )
  }
}
