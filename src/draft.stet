// A plan in the making, which says which lesson each phrase is in. The searches can only change it
// by `add` and `remove`, so none of them can overfill a lesson, pad it or set a phrase twice.
part proofs/draft

import ./brief { Brief, is_unpadded, leads_to_target, times_sung_in }
import ./load { Load }
import ./role { Phrase }
import ./targets { Target }

type Slot { load: Load, lesson: Size? }

pub type Draft {
  pub readonly brief: read Brief,
  slots: List<Slot>,                     // one for each phrase
  pub readonly room: List<Load>,         // what each lesson has left
  pub readonly counts: List<List<Int>>,  // for each lesson, how often it has each target
  pub readonly lessons_with: List<Int>,  // for each target, how many lessons have it
}
  claim @slots.size == @brief.phrases.size and @room.size == @brief.limits.size
  claim every at, slot in @slots { slot.load == @brief.phrases[at].load }
  claim every slot in @slots {
    if slot.lesson is some(lesson) { lesson < @room.size }
  }

  // No lesson has two neighboring phrases without a target.
  claim every at, slot in @slots { slot.lesson is none or leads_to_target(@brief, at) }

  // A lesson's phrases, their rests and its room, which is never negative, add up to its limit.
  claim every lesson, room in @room {
    ms_in(@slots, lesson) + effort_in(@slots, lesson) * @brief.rest_ms + room.ms
        == @brief.limits[lesson].ms
      and effort_in(@slots, lesson) + room.effort == @brief.limits[lesson].effort
  }

  // The running counts, by which the searches judge a plan, never drift from its phrases.
  claim @counts.size == @room.size and @lessons_with.size == @brief.targets.size
  claim every lesson, counts in @counts {
    counts.size == @brief.targets.size and every target, count in counts {
      count == times_taught(@slots, @brief.phrases, lesson, @brief.targets[target])
    }
  }

  claim every target, lessons in @lessons_with {
    lessons == @counts.count(counts => target < counts.size and counts[target] != 0)
  }

spec fn ms_in(slots: [Slot], lesson: Int) -> Int {
  slots.sum(slot => if slot.lesson == lesson { slot.load.ms } else { 0 })
}

spec fn effort_in(slots: [Slot], lesson: Int) -> Int {
  slots.sum(slot => if slot.lesson == lesson { slot.load.effort } else { 0 })
}

spec fn times_in_slot(
  slots: [Slot],
  phrases: [Phrase],
  lesson: Int,
  target: Target,
  at: Int,
) -> Int {
  is_set = 0 <= at < min(slots.size, phrases.size) and slots[at].lesson == lesson
  if is_set { times_sung_in(phrases[at], target.members) } else { 0 }
}

// How often the target is sung in the lesson.
spec fn times_taught(slots: [Slot], phrases: [Phrase], lesson: Int, target: Target) -> Int {
  range_list(0, slots.size).sum(at => times_in_slot(slots, phrases, lesson, target, at))
}

pub fn Draft.new(brief: Brief) -> Draft {
  Draft {
    brief,
    slots: brief.phrases.map(phrase => Slot { load: phrase.load, lesson: none }),
    room: brief.limits,
    counts: List.filled(brief.limits.size, List.filled(brief.targets.size, 0)),
    lessons_with: List.filled(brief.targets.size, 0),
  }
}

pub fn Draft.lesson_of(self, phrase: Size) -> Size? { @slots[phrase].lesson }

pub fn Draft.can_add(self, phrase: Size, lesson: Size) -> Bool {
  @slots[phrase].lesson is none and @slots[phrase].load.fits(@room[lesson], @brief.rest_ms)
}

pub fn Draft.add(edit self, phrase: Size, lesson: Size) {
  require @can_add(phrase, lesson)
  proved require leads_to_target(@brief, phrase)

  for i, hit in @brief.hits[phrase] {
    invariant every other, counts in @counts {
      every target, count in counts {
        count
          == (old @counts)[other][target]
            + if other == lesson and @brief.hits[phrase][..i].any(done => done.target == target) {
              times_sung_in(@brief.phrases[phrase], @brief.targets[target].members)
            } else {
              0
            }
      }
    }

    if @counts[lesson][hit.target] == 0 { @lessons_with[hit.target] += 1 }
    @counts[lesson][hit.target] += hit.count
  }

  @room[lesson] = @room[lesson].minus(@slots[phrase].load.with_rest(@brief.rest_ms))
  @slots[phrase].lesson = lesson
  proof one_slot_changes(old @slots, @slots, @brief.phrases, phrase)
}

pub fn Draft.remove(edit self, phrase: Size) {
  lesson = @slots[phrase].lesson else panic("only a phrase that's in a lesson is removed")
  for i, hit in @brief.hits[phrase] {
    invariant every other, counts in @counts {
      every target, count in counts {
        count
          == (old @counts)[other][target]
            - if other == lesson and @brief.hits[phrase][..i].any(done => done.target == target) {
              times_sung_in(@brief.phrases[phrase], @brief.targets[target].members)
            } else {
              0
            }
      }
    }

    invariant every target, lessons in @lessons_with {
      lessons == @counts.count(counts => target < counts.size and counts[target] != 0)
    }

    prove @counts[lesson][hit.target] > 0 by {
      has_at_least(@slots, @brief.phrases, lesson, @brief.targets[hit.target], phrase)
    }

    @counts[lesson][hit.target] -= hit.count
    if @counts[lesson][hit.target] == 0 { @lessons_with[hit.target] -= 1 }
  }

  @room[lesson] = @room[lesson].plus(@slots[phrase].load.with_rest(@brief.rest_ms))
  @slots[phrase].lesson = none
  proof one_slot_changes(old @slots, @slots, @brief.phrases, phrase)
}

pub fn Draft.phrases_in(self, lesson: Size) -> List<Size> {
  claim every phrase in result { leads_to_target(@brief, phrase) }

  var phrases = List<Size>()
  for phrase, slot in @slots {
    if slot.lesson == lesson { phrases.push(phrase) }
  }

  phrases
}

// The phrases from `first` up to, but not including, `end`.
pub data Excerpt { first: Size, end: Size, load: Load }

// Whether the excerpt is whole phrases from consecutive rows of one scene, and its load is theirs.
pub spec fn is_passage(brief: Brief, excerpt: Excerpt) -> Bool {
  excerpt.first < excerpt.end <= brief.phrases.size
    and (every at in excerpt.first..excerpt.end {
      brief.phrases[at].scene == brief.phrases[excerpt.first].scene
        and brief.phrases[at].row == brief.phrases[excerpt.first].row + (at - excerpt.first)
    })
    and excerpt.load.ms == brief.phrases[excerpt.first..excerpt.end].sum(phrase => phrase.load.ms)
    and excerpt.load.effort
      == brief.phrases[excerpt.first..excerpt.end].sum(phrase => phrase.load.effort)
}

pub spec fn times_set(excerpts: [Excerpt], phrase: Int) -> Int {
  excerpts.count(excerpt => excerpt.first <= phrase < excerpt.end)
}

// Joins a lesson's neighboring phrases into excerpts, in the order of the score.
pub fn Draft.excerpts(self, lesson: Size) -> List<Excerpt> {
  require lesson < @room.size
  claim every excerpt in result { is_passage(@brief, excerpt) }
  claim every excerpt in result {
    excerpt.end == excerpt.first + 1 or excerpt.load.ms <= @brief.longest_ms
  }

  claim every excerpt in result { is_unpadded(@brief, excerpt.first, excerpt.end) }

  // The lesson is within its limits, with its rests.
  claim result.sum(excerpt => excerpt.load.ms + excerpt.load.effort * @brief.rest_ms)
    <= @brief.limits[lesson].ms
  claim result.sum(excerpt => excerpt.load.effort) <= @brief.limits[lesson].effort

  // Each of the lesson's phrases is in one excerpt, and no other phrase is in any.
  claim every phrase in 0..@brief.phrases.size {
    times_set(result, phrase) == if @lesson_of(phrase) == lesson { 1 } else { 0 }
  }

  var excerpts = List<Excerpt>()
  for at, slot in @slots {
    invariant excerpts.sum(excerpt => excerpt.load.ms + excerpt.load.effort * @brief.rest_ms)
      == ms_in(@slots[..at], lesson) + effort_in(@slots[..at], lesson) * @brief.rest_ms
    invariant excerpts.sum(excerpt => excerpt.load.effort) == effort_in(@slots[..at], lesson)
    invariant every excerpt in excerpts { excerpt.first < excerpt.end <= at }
    invariant every phrase in 0..@slots.size {
      times_set(excerpts, phrase)
        == if phrase < at and @slots[phrase].lesson == lesson { 1 } else { 0 }
    }

    if slot.lesson != lesson { continue }

    if excerpts.last() is some(last)
        and last.end == at
        and @brief.phrases[at].follows_on
        and slot.load.ms <= @brief.longest_ms - last.load.ms {
      longer = Excerpt { first: last.first, end: at + 1, load: last.load.plus(slot.load) }
      excerpts[excerpts.size - 1] = longer
    } else {
      excerpts.push(Excerpt { first: at, end: at + 1, load: slot.load })
    }
  }

  excerpts
}
