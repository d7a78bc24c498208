// The finished lessons. Only a Course is ever printed, so its claims hold of every sheet.
import ./brief { Brief }
import ./draft { Draft, Excerpt, is_passage }

pub type Course { pub readonly brief: read Brief, pub readonly lessons: List<List<Excerpt>> }
  claim @lessons.size == @brief.limits.size

  // No lesson exceeds its minutes or its effort limit.
  claim every at, lesson in @lessons {
    lesson.sum(excerpt => excerpt.load.ms) <= @brief.limits[at].ms
      and lesson.sum(excerpt => excerpt.load.effort) <= @brief.limits[at].effort
  }

  // Excerpts are unbroken runs of whole phrases.
  claim every lesson in @lessons {
    every excerpt in lesson { is_passage(@brief, excerpt) }
  }

  // No phrase is set twice, in one lesson or in two.
  claim every lesson in @lessons { has_no_repeats(lesson) }
  claim every i in 0..@lessons.size {
    every j in 0..i { share_nothing(@lessons[i], @lessons[j]) }
  }

spec fn are_apart(a: Excerpt, b: Excerpt) -> Bool { a.end <= b.first or b.end <= a.first }

spec fn has_no_repeats(lesson: [Excerpt]) -> Bool {
  every i in 0..lesson.size {
    every j in 0..i { are_apart(lesson[i], lesson[j]) }
  }
}

spec fn share_nothing(one: [Excerpt], other: [Excerpt]) -> Bool {
  every a in one {
    every b in other { are_apart(a, b) }
  }
}

pub fn Course.of(draft: Draft) -> Course {
  var lessons = List<List<Excerpt>>()
  for lesson in 0..draft.brief.limits.size { lessons.push(draft.excerpts(lesson)) }
  Course { brief: draft.brief, lessons }
}
