// The finished lessons. Only a Course is ever printed, so its claims hold of every sheet.
import ./brief { Brief, is_unpadded }
import ./crowding
import ./draft { Draft, Excerpt, is_passage, times_set }

pub type Course { pub readonly brief: read Brief, pub readonly lessons: List<List<Excerpt>> }
  claim @lessons.size == @brief.limits.size

  // No lesson exceeds its minutes, with every excerpt's full rest, or its effort limit.
  claim every at, lesson in @lessons {
    lesson.sum(excerpt => excerpt.load.ms + excerpt.load.effort * @brief.rest_ms)
        <= @brief.limits[at].ms
      and lesson.sum(excerpt => excerpt.load.effort) <= @brief.limits[at].effort
  }

  // Excerpts are unbroken runs of whole phrases from one scene.
  claim every lesson in @lessons {
    every excerpt in lesson { is_passage(@brief, excerpt) }
  }

  // Only a phrase that stands alone may be longer than --longest.
  claim every lesson in @lessons {
    every excerpt in lesson {
      excerpt.end == excerpt.first + 1 or excerpt.load.ms <= @brief.longest_ms
    }
  }

  // No excerpt has two phrases in a row without a target.
  claim every lesson in @lessons {
    every excerpt in lesson { is_unpadded(@brief, excerpt.first, excerpt.end) }
  }

  // No phrase is set twice, in one lesson or in two.
  claim every phrase in 0..@brief.phrases.size {
    @lessons.sum(lesson => times_set(lesson, phrase)) <= 1
  }

  // A lesson's excerpts go from few different targets to many.
  claim every lesson in @lessons { crowding.is_in_order(@brief, lesson) }

pub fn Course.of(take draft: Draft) -> Course {
  claim identical(result.brief, (old draft).brief)

  // Each phrase is in the lesson that the draft gave it, and in no other.
  claim every at, lesson in result.lessons {
    every phrase in 0..result.brief.phrases.size {
      times_set(lesson, phrase) == if (old draft).lesson_of(phrase) == at { 1 } else { 0 }
    }
  }

  var lessons = List<List<Excerpt>>()
  for lesson in 0..draft.brief.limits.size {
    invariant every phrase in 0..draft.brief.phrases.size {
      lessons.sum(done => times_set(done, phrase))
        == if draft.lesson_of(phrase) is some(owner) and owner < lesson { 1 } else { 0 }
    }

    var excerpts = draft.excerpts(lesson)
    crowding.order_excerpts(draft.brief, edit excerpts)
    lessons.push(excerpts)
  }

  Course { brief: draft.brief, lessons }
}
