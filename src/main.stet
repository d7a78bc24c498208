// The command line, the two input files and the exit codes.
import cli
import io
import system
import ./brief { Brief }
import ./load { Amount, Load }
import ./planner
import ./role
import ./sheets
import ./spreadsheet { Mistake }
import ./targets

type LessonCount = Int where 1 <= it <= 1000

// Chooses passages of an opera role that exercise a singer's troublesome sounds, and prints them as
// lesson sheets.
data Options {
  // a CSV file with the columns scene, seconds, effort, sounds, and maybe bar and words
  role: cli.File,
  targets: cli.File,  // a CSV file with the columns target, lessons, and maybe place and group
  minutes: Text,  // the most time in a lesson, with rests, as 2.5, or for each, as 2,2,3,3,4,4
  effort: Text,  // the most that a lesson's effort ratings may add up to, or a list likewise
  lessons: LessonCount = 6,  // how many lessons there are
  longest: Text = "30",  // join phrases into excerpts of at most this many seconds
  rest: Text?,  // after each excerpt, rest this many seconds for each point of its effort
}

Options is cli.Cli {
  role as "ROLE",
  targets as "TARGETS",
  minutes as "--minutes MINUTES",
  effort as "--effort EFFORT",
  longest as "--longest SECONDS",
  rest as "--rest SECONDS"
}

// The part of an option that's meant for a lesson.
spec fn value_for(written: Str, lesson: Int) -> Str {
  parts = written.parts(',')
  parts[if 0 <= lesson < parts.size { lesson } else { 0 }].trim()
}

// Reads an option that has one value for all the lessons, or one for each.
fn per_lesson(
  option: Str,
  written: Str,
  lessons: LessonCount,
  expected: Str,
  parse: fn(Str) -> Amount?,
) -> List<Amount> {
  claim if succeeds {
    result.size == lessons
      and every lesson, value in result { parse(value_for(written, lesson)) == value }
  }

  var values = List<Amount>()
  for at, part in written.split(',').list() {
    invariant values.size == at
      and every done, value in values { parse(value_for(written, done)) == value }

    value = parse(part.trim())
      else fail Mistake { message: "{option} has to be {expected}, and not \"{part}\"" }
    values.push(value)
  }

  if values is [only] { return List.filled(lessons, only) }
  if values.size != lessons {
    fail Mistake { message: "{option} has {values.size} values, but --lessons is {lessons}" }
  }

  values
}

fn wrong_seconds(option: Str) -> Mistake {
  Mistake { message: "{option} has to be {load.time_format}" }
}

// Reads an option that has one number of seconds for the whole course, as milliseconds.
fn seconds_option(option: Str, written: Str) -> Amount {
  claim if succeeds { load.read_seconds(written) == result and result > 0 }

  load.read_seconds(written) else fail wrong_seconds(option)
}

fn read_table<T: Owned>(file: cli.File, parse: fn(Str) -> T fails Mistake) -> T {
  text = io.read_text(file.path()) catch e { fail Mistake { message: "{e.unquoted()}" } }
  parse(text) catch e { fail Mistake { message: "{file.text()}: {e.message}" } }
}

fn read_brief(options: Options) -> Brief {
  // Each lesson has the limits that the options give it.
  claim if succeeds {
    result.limits.size == options.lessons
      and load.read_seconds(options.longest) == result.longest_ms
  }

  claim if succeeds {
    every lesson, limit in result.limits {
      load.read_minutes(value_for(options.minutes, lesson)) == limit.ms
        and load.read_effort(value_for(options.effort, lesson)) == limit.effort
    }
  }

  // There are rests exactly when they're asked for, and they're of the seconds that were given.
  claim if succeeds {
    match options.rest {
      some(seconds) => load.read_seconds(seconds) == result.rest_ms and result.rest_ms > 0
      none => result.rest_ms == 0
    }
  }

  // The phrases and the targets are all that was read from the two files.
  claim if succeeds {
    any role.read(text) returned phrases {
      phrases == result.phrases and any io.read_text(path, _) returned contents {
        path == options.role.path() and contents == text
      }
    }
  }

  claim if succeeds {
    any targets.read(text, _) returned target_list {
      target_list == result.targets and any io.read_text(path, _) returned contents {
        path == options.targets.path() and contents == text
      }
    }
  }

  count = options.lessons
  times = per_lesson("--minutes", options.minutes, count, load.time_format, load.read_minutes)
  efforts = per_lesson("--effort", options.effort, count, load.effort_format, load.read_effort)
  longest_ms = seconds_option("--longest", options.longest)
  rest_ms = if options.rest is some(seconds) { seconds_option("--rest", seconds) } else { 0 }

  limits = List.filled_by(count, lesson => Load { ms: times[lesson], effort: efforts[lesson] })
  phrases = read_table(options.role, role.read)
  has_word_breaks = phrases.any(phrase => phrase.sounds.has_word_breaks())
  target_list = read_table(options.targets, text => targets.read(text, has_word_breaks))
  Brief(phrases, target_list, limits, longest_ms, rest_ms)
}

fn refuse(mistake: Mistake) -> u8 {
  claim result == 2

  io.report(2, "diction: {system.unquoted_line(mistake.message)}")
}

// Every wrong value of --rest is promised the same message. That includes one that's missing or
// looks like an option, which cli.read stops at, so that `read_brief` never sees it.
fn is_wrong_rest(error: cli.Error) -> Bool { "{error.name}" == "--rest" }

fn main() -> u8 {
  // A run that succeeds prints just the sheets of a course for the brief that it read.
  claim if result == 0 {
    any cli.read<Options>(_, _, _, _, _) returned options {
      any read_brief(given) returned brief {
        identical(given, options) and any sheets.render(plan) returned text {
          identical(plan.course.brief, brief) and io.printed() == text.bytes
        }
      }
    }
  }

  options = cli.read<Options>("diction") catch e {
    return if is_wrong_rest(e) { refuse(wrong_seconds("--rest")) } else { cli.report(e) }
  }

  brief = read_brief(options) catch mistake { return refuse(mistake) }
  plan = planner.plan(brief)
  io.with_stdout(add => add(sheets.render(plan))) catch e {
    return io.report(3, "diction: the sheets are incomplete: {e}")
  }

  0
}
