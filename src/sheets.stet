// The printed lesson sheets, and the summary that follows them.
import unicode
import ./brief { Brief, phrases_having, times_sung_in }
import ./course { Course }
import ./crowding
import ./draft { Excerpt }
import ./load { Amount, Load }
import ./occurrences { occurs_at }
import ./pattern { Pattern }
import ./planner { Plan }
import ./role { Phrase }
import ./shortfalls { Shortfall }
import ./targets { Target }
import ./transcription { Span, with_brackets }

pub fn render(plan: Plan) -> Text {
  course = plan.course
  var sections = List<Text>()
  for lesson in 0..course.lessons.size { sections.push(lesson_sheet(course, lesson)) }
  sections.push(summary(course))
  sections.push(short_list(course, plan.is_best))
  sections.join("\n\n")
}

fn heading(title: Str) -> Text { "{title}\n{"=".repeat(title.size)}\n" }

fn clock(ms: Amount) -> Text {
  whole = "{ms / 60_000}:{(ms / 1000 % 60).zero_pad(2)}"
  "{whole}.{(ms % 1000).zero_pad(3)}".without_trailing_zeros()
}

spec fn numbered(at: Int, text: [u8]) -> [u8] { "\n".bytes + signed_decimal(at + 1) + ". " + text }

fn lesson_sheet(course: Course, lesson: Size) -> Text {
  // A sheet has its lesson's time, and the whole text of every excerpt, which ends with its rest.
  spec sung = course.lessons[lesson]
  claim sung.is_empty()
    or result.contains(time_line(sung, course.brief.limits[lesson], course.brief.rest_ms))
  claim result.bytes.ends_with(
    range_list(0, sung.size).flat_map(at => numbered(at, excerpt_text(course.brief, sung[at])))
  )

  brief = course.brief
  excerpts = course.lessons[lesson]
  var sheet = heading("Lesson {lesson + 1} of {course.lessons.size}")
  if excerpts.is_empty() {
    return sheet + "No passage with a target is left that fits.\n"
  }

  sheet.add(time_line(excerpts, brief.limits[lesson], brief.rest_ms))
  sheet.add("Targets: {tally(brief, excerpts)}\n")
  average = crowding.of(brief, excerpts).average_targets
  sheet.add("Different targets per excerpt: {average.to_fixed(1)}\n")
  spec head = sheet
  for at, excerpt in excerpts {
    invariant sheet
      == head.bytes
        + range_list(0, at).flat_map(done => numbered(done, excerpt_text(brief, excerpts[done])))

    sheet.add("\n{at + 1}. ")
    sheet.add(excerpt_text(brief, excerpt))
  }

  sheet
}

fn time_line(excerpts: [Excerpt], limit: Load, rest_ms: Amount) -> Text {
  // The time is exactly the excerpts and their rests added up.
  spec total = excerpts.sum(excerpt => excerpt.load.ms + excerpt.load.effort * rest_ms)
  spec rests = excerpts.sum(excerpt => excerpt.load.effort * rest_ms)
  claim if rest_ms == 0 {
    result.starts_with("Singing time {clock(total)} of {clock(limit.ms)},")
  } else {
    result.starts_with("Time {clock(total)} of {clock(limit.ms)} with {clock(rests)} of rest,")
  }

  singing = excerpts.sum(excerpt => excerpt.load.ms)
  effort = excerpts.sum(excerpt => excerpt.load.effort)
  rest = effort * rest_ms
  time = if rest_ms == 0 {
    "Singing time {clock(singing)} of {clock(limit.ms)}"
  } else {
    "Time {clock(singing + rest)} of {clock(limit.ms)} with {clock(rest)} of rest"
  }

  "{time}, effort {effort} of {limit.effort}\n"
}

fn excerpt_text(brief: Brief, excerpt: Excerpt) -> Text {
  // The last transcription is followed by the excerpt's full rest, or by nothing if it has none.
  spec last = brief.phrases[excerpt.end - 1]
  claim if excerpt.load.effort == 0 or brief.rest_ms == 0 {
    result.ends_with("{marked(brief, last)}\n")
  } else {
    result.ends_with(
      "{marked(brief, last)}\n   Rest {clock(excerpt.load.effort * brief.rest_ms)}\n"
    )
  }

  phrases = brief.phrases[excerpt.first..excerpt.end]
  var text = "{excerpt_heading(phrases)}\n"
  text.add("   {clock(excerpt.load.ms)}, effort {excerpt.load.effort}. ")
  text.add("Targets: {tally(brief, [excerpt])}\n")
  for at, phrase in phrases {
    invariant at == 0 or text.ends_with("{marked(brief, phrases[at - 1])}\n")

    if not phrase.words.is_empty() { text.add("     {phrase.words}\n") }
    text.add("       {marked(brief, phrase)}\n")
  }

  rest = excerpt.load.effort * brief.rest_ms
  if rest > 0 { text.add("   Rest {clock(rest)}\n") }
  text
}

fn excerpt_heading(phrases: [Phrase]) -> Text {
  first = phrases[0]
  bar = if first.bar.is_empty() { "" } else { ", from bar {first.bar}" }
  last_row = phrases[phrases.size - 1].row
  rows = if phrases.size == 1 { "row {first.row}" } else { "rows {first.row}-{last_row}" }
  "{first.scene}{bar} ({rows})"
}

fn spans_in(phrase: Phrase, targets: [Target]) -> List<Span> {
  // Every occurrence of a target has a span, and there are no others.
  spec sounds = phrase.sounds
  claim every target in targets {
    every start in 0..sounds.symbols.size {
      every end in 0..sounds.symbols.size + 1 {
        if occurs_at(sounds, target.members, start, end) {
          any span in result { span.start == start and span.end == end }
        }
      }
    }
  }

  claim every span in result {
    any target in targets { occurs_at(sounds, target.members, span.start, span.end) }
  }

  var spans = List<Span>()
  for target in targets {
    for span in occurrences.of(target.members, phrase.sounds) { spans.push(span) }
  }

  spans
}

fn marked(brief: Brief, phrase: Phrase) -> Text {
  claim result == with_brackets(phrase.sounds, spans_in(phrase, brief.targets))

  phrase.sounds.marked(spans_in(phrase, brief.targets))
}

// How often a target with these members occurs in the excerpts' phrases.
spec fn true_count(phrases: [Phrase], excerpts: [Excerpt], members: [Pattern]) -> Int {
  excerpts.sum(excerpt => {
    if excerpt.first <= excerpt.end <= phrases.size {
      phrases[excerpt.first..excerpt.end].sum(phrase => times_sung_in(phrase, members))
    } else {
      0
    }
  })
}

fn times_sung(brief: Brief, excerpts: [Excerpt], members: [Pattern]) -> Int {
  claim result == true_count(brief.phrases, excerpts, members)

  var count = 0
  for excerpt in excerpts {
    for phrase in brief.phrases[excerpt.first..excerpt.end] {
      count += occurrences.of(members, phrase.sounds).size
    }
  }

  count
}

spec fn pattern_label(pattern: Pattern) -> [u8] {
  symbols = "[".bytes + pattern.typed.join(" ") + "]"
  if pattern.place is some(place) { symbols + " (" + place.name + ")" } else { symbols }
}

spec fn label(target: Target) -> [u8] {
  if target.group is some(name) {
    "\{".bytes + name + "}"
  } else {
    pattern_label(target.members[0])
  }
}

fn tally(brief: Brief, excerpts: [Excerpt]) -> Text {
  // It lists each target that's sung, with its true count, and no other.
  claim result
    == brief.targets
      .filter(target => true_count(brief.phrases, excerpts, target.members) > 0)
      .map(
        target => label(target)
          + " ×"
          + signed_decimal(true_count(brief.phrases, excerpts, target.members))
      )
      .join(", ")

  var parts = List<Text>()
  for target in brief.targets {
    count = times_sung(brief, excerpts, target.members)
    if count > 0 { parts.push("{target.label()} ×{count}") }
  }

  parts.join(", ")
}

fn summary(course: Course) -> Text {
  var rows: List<List<Text>> = [["Target", "Asked", "Given", "Times sung", "In lessons"]]
  for target in course.brief.targets {
    rows.push(target_row(course, target))
    if target.group is none { continue }
    for member in target.members { rows.push(member_row(course, member)) }
  }

  heading("Summary") + unicode.format_table(rows, [:left, :right, :right, :right])
}

spec fn total_count(course: Course, members: [Pattern]) -> Int {
  course.lessons.sum(lesson => true_count(course.brief.phrases, lesson, members))
}

fn target_row(course: Course, target: Target) -> List<Text> {
  claim result.size == 5 and result[0] == label(target)
  claim result[1] == signed_decimal(target.lessons)
  claim result[2] == signed_decimal(shortfalls.lessons_teaching(course, target.members))
  claim result[3] == signed_decimal(total_count(course, target.members))

  summary_row(course, target.label(), "{target.lessons}", target.members)
}

// Nothing is asked for a group's member, so its row only shows what it was given.
fn member_row(course: Course, member: Pattern) -> List<Text> {
  claim result.size == 5 and result[0] == "  ".bytes + pattern_label(member) and result[1] == "-"
  claim result[2] == signed_decimal(shortfalls.lessons_teaching(course, [member]))
  claim result[3] == signed_decimal(total_count(course, [member]))

  summary_row(course, "  {member.label()}", "-", [member])
}

fn summary_row(course: Course, name: Str, asked: Str, members: [Pattern]) -> List<Text> {
  claim result.size == 5 and result[0] == name and result[1] == asked
  claim result[2] == signed_decimal(shortfalls.lessons_teaching(course, members))
  claim result[3] == signed_decimal(total_count(course, members))

  lessons = shortfalls.appearances(course, members)
  var times = 0
  for excerpts in course.lessons { times += times_sung(course.brief, excerpts, members) }
  numbers = if lessons.is_empty() { "none" } else { lessons.map(at => "{at + 1}").join(" ") }
  [name, asked, "{lessons.size}", "{times}", numbers]
}

fn short_list(course: Course, is_best: Bool) -> Text {
  found = shortfalls.of(course)
  if found.is_empty() { return "Every target is in as many lessons as requested.\n" }

  var text = heading("Short")
  for short in found {
    target = course.brief.targets[short.target]
    asked = target.lessons.with_noun("lesson", "lessons")
    text.add("{target.label()} is in {short.lessons_given} of {asked}. ")
    text.add("{explanation(course.brief, short)}\n")
  }

  if found.any(short => short.cause(course.brief) == :competition) {
    text.add(
      if is_best {
        "\nNo plan within these limits covers the targets better overall.\n"
      } else {
        "\nThe search stopped before it had tried every plan, so a better one may exist.\n"
      }
    )
  }

  text
}

fn explanation(brief: Brief, short: Shortfall) -> Text {
  require short.target < brief.targets.size
  spec having = phrases_having(brief.phrases, brief.targets[short.target])
  claim result.starts_with("The role never") == (having == 0)
  claim if having > 0 and short.lessons_given == having {
    result == "The role has it in only {having.with_noun("phrase", "phrases")}."
  }

  phrases = brief.sources[short.target].size.with_noun("phrase", "phrases")
  match short.cause(brief) {
    :absent => "The role never has it.{near_miss(brief, short.target)}"
    :too_few_lessons => "The course has only {brief.limits.size.with_noun("lesson", "lessons")}."
    :too_few_phrases => "The role has it in only {phrases}."
    :too_taxing => "The role has it in {phrases}, but no more can fit a lesson's limits."
    :competition => {
      alone = brief.supply(short.target)
      "On its own it could be in {alone}, but it competes with the other targets."
    }
  }
}

// Points out a likely slip, such as a wrong place, or a transcription with no spaces between its
// symbols.
fn near_miss(brief: Brief, target: Size) -> Text {
  members = brief.targets[target].members
  if brief.phrases.first_where(each => members.any(member => member.has_symbols_in(each.sounds)))
      is some(phrase) {
    return " Its symbols are in row {phrase.row}, but not in that place."
  }

  phrase = brief.phrases.first_where(
    each => members.any(member => member.has_letters_in(each.sounds))
  ) else return ""
  " Its letters are in row {phrase.row}, but not as these whole symbols."
}
