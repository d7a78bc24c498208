// Which targets the finished lessons leave short, and why. This reads the transcriptions again, and
// trusts none of the searches' own counts.
import ./brief { Brief, is_sung_in, phrases_having }
import ./course { Course }
import ./draft { Excerpt }
import ./occurrences
import ./pattern { Pattern }
import ./role { Phrase }

spec fn is_taught_in(phrases: [Phrase], lesson: [Excerpt], members: [Pattern]) -> Bool {
  any excerpt in lesson {
    any at in excerpt.first..excerpt.end { at < phrases.size and is_sung_in(phrases[at], members) }
  }
}

pub spec fn lessons_teaching(course: Course, members: [Pattern]) -> Int {
  course.lessons.count(lesson => is_taught_in(course.brief.phrases, lesson, members))
}

fn phrase_has(phrase: Phrase, members: [Pattern]) -> Bool {
  claim result == is_sung_in(phrase, members)

  not occurrences.of(members, phrase.sounds).is_empty()
}

fn lesson_has(phrases: [Phrase], lesson: [Excerpt], members: [Pattern]) -> Bool {
  claim result == is_taught_in(phrases, lesson, members)

  for excerpt in lesson {
    for at in excerpt.first..excerpt.end {
      if phrase_has(phrases[at], members) { return true }
    }
  }

  false
}

// The positions of the lessons that have any of these members.
pub fn appearances(course: Course, members: [Pattern]) -> List<Int> {
  claim result.size == lessons_teaching(course, members)
  claim every at, lesson in course.lessons {
    result.has(at) == is_taught_in(course.brief.phrases, lesson, members)
  }

  var found = List<Int>()
  for at, lesson in course.lessons {
    if lesson_has(course.brief.phrases, lesson, members) { found.push(at) }
  }

  found
}

pub data Shortfall { target: Size, lessons_given: Int }

pub fn of(course: Course) -> List<Shortfall> {
  // Each target appears in the requested number of lessons, or is reported short.
  claim every at, target in course.brief.targets {
    lessons_teaching(course, target.members) >= target.lessons
      or result.any(short => short.target == at)
  }

  // No other target is reported, and the number given is the true one.
  claim every short in result {
    short.target < course.brief.targets.size
      and short.lessons_given
        == lessons_teaching(course, course.brief.targets[short.target].members)
      and short.lessons_given < course.brief.targets[short.target].lessons
  }

  var shortfalls = List<Shortfall>()
  for at, target in course.brief.targets {
    lessons_given = appearances(course, target.members).size
    if lessons_given < target.lessons { shortfalls.push(Shortfall { target: at, lessons_given }) }
  }

  shortfalls
}

pub type Cause = absent | too_few_lessons | too_few_phrases | too_taxing | competition

// The tightest of the things that hold a target back.
pub fn Shortfall.cause(self, brief: Brief) -> Cause {
  require @target < brief.targets.size
  spec target = brief.targets[@target]
  claim (result == :absent)
    == every phrase in brief.phrases { not is_sung_in(phrase, target.members) }
  claim (result == :too_few_phrases)
    == (0 < @lessons_given and @lessons_given == phrases_having(brief.phrases, target))
  claim if result == :too_few_lessons { @lessons_given == brief.limits.size }

  phrase_count = brief.sources[@target].size
  if phrase_count == 0 { return :absent }
  if @lessons_given == phrase_count { return :too_few_phrases }
  if @lessons_given == brief.limits.size { return :too_few_lessons }
  if @lessons_given == brief.supply(@target) { :too_taxing } else { :competition }
}
