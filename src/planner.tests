// Compares the planner with a model that tries every way to give phrases to lessons.
import random
import ./draft { Draft }
import ./load { Load }
import ./samples { brief_of, limit }
import ./sheets

const sounds: List<Text> = ["a", "b", "c", "d"]

data Line { load: Load, sounds: List<Text> }
data World { lines: List<Line>, wanted: List<Int>, limits: List<Load> }

// The limits are tight and often equal, since that's where the search has most to do.
fn world_from(seed: u32) -> World {
  var rng = random.new(seed)
  lines = List.filled_by(3 + rng.below(4), _ => Line {
    load: limit(1 + rng.below(4), rng.below(4)),
    sounds: List.filled_by(1 + rng.below(3), _ => ["a", "b", "c", "d", "x"][rng.below(5)]),
  })

  usual = limit(2 + rng.below(6), 2 + rng.below(5))
  limits = List.filled_by(1 + rng.below(3), _ => {
    if rng.chance(0.7) { usual } else { limit(1 + rng.below(7), rng.below(7)) }
  })

  World { lines, wanted: sounds.map(_ => 1 + rng.below(3)), limits }
}

fn World.brief(self) -> Brief {
  rows = @lines.map(line => "{line.load.ms / 1000},{line.load.effort},{line.sounds.join(" ")}")
  wanted = List.filled_by(sounds.size, at => "{sounds[at]},{@wanted[at]}")
  brief_of(rows.map(row => row[..]), wanted.map(row => row[..]), @limits, longest_seconds: 6)
}

// For each target, the lessons that have it, up to the number requested.
fn World.given(self, lessons: [List<Int>]) -> List<Int> {
  List.filled_by(sounds.size, target => {
    having = lessons.count(lesson => lesson.any(at => @lines[at].sounds.has(sounds[target])))
    min(having, @wanted[target])
  })
}

fn worth(given: [Int]) -> (Int, Int) { (given.count(lessons => lessons > 0), given.sum()) }

// What each plan that's within the limits gives the targets.
fn World.every_outcome(self) -> List<List<Int>> {
  choices = @limits.size + 1
  var outcomes = List<List<Int>>()
  for code in 0..choices.pow(@lines.size) {
    var lessons = List.filled(choices, List<Int>())
    for at in 0..@lines.size { lessons[code / choices.pow(at) % choices].push(at) }
    _ = lessons.pop()  // These are the phrases that are left out.

    var is_allowed = true
    for at, lesson in lessons {
      if lesson.sum(line => @lines[line].load.ms) > @limits[at].ms
          or lesson.sum(line => @lines[line].load.effort) > @limits[at].effort {
        is_allowed = false
      }
    }

    if is_allowed { outcomes.push(@given(lessons)) }
  }

  outcomes
}

fn phrases_by_lesson(course: Course) -> List<List<Int>> {
  course.lessons.map(lesson => lesson.flat_map(excerpt => {
    List.filled_by(excerpt.end - excerpt.first, at => excerpt.first + at)
  }))
}

test "a small role gets the best coverage there is, and true supplies" (seed: u32) {
  world = world_from(seed)
  brief = world.brief()
  outcomes = world.every_outcome()
  best = try outcomes.map(given => worth(given)).max()

  planned = plan(brief)
  expect planned.is_best and worth(world.given(phrases_by_lesson(planned.course))) == best
  for target in 0..sounds.size {
    expect brief.supply(target) == outcomes.map(given => given[target]).max()
  }

  // The exhaustive search gets there with no plan to start from, and never says so too soon.
  for steps in [0, 1, 3, 10, 100_000] {
    var draft = Draft(brief)
    is_best = exhaustive.settle(edit draft, steps)
    found = worth(world.given(phrases_by_lesson(Course.of(draft))))
    expect if is_best { found == best } else { steps < 100_000 }
  }
}

test "excerpts are compact, and go from isolated to crowded" (seed: u32) {
  world = world_from(seed)
  brief = world.brief()
  var averages = List<F64>()
  for lesson in plan(brief).course.lessons {
    var counts = List<Int>()
    for excerpt in lesson {
      lines = world.lines[excerpt.first..excerpt.end]
      for edge in [0, lines.size - 1] { expect lines[edge].sounds.any(sound => sound != "x") }
      counts.push(sounds.count(sound => lines.any(line => line.sounds.has(sound))))
    }

    expect counts.is_sorted()
    averages.push(if counts.is_empty() { 99.0 } else { F64(counts.sum()) / F64(counts.size) })
  }

  if world.limits.all(each => each == world.limits[0]) {
    for at in 1..averages.size { expect averages[at - 1] <= averages[at] }
  }
}

test "the sheets say whether a better plan was ruled out" {
  // Each pair of these phrases shares a target, so two lessons can't keep all the pairs apart.
  phrases = ["1,1,a b", "1,1,b c", "1,1,a c"]
  brief = brief_of(phrases, ["a,2", "b,2", "c,2"], List.filled(2, limit(9, 9)))
  short =
    "is in 1 of 2 lessons. On its own it could be in 2, but it competes with the other targets."
  expect sheets.render(plan(brief))
    .ends_with("{short}\n\nNo plan within these limits covers the targets better overall.\n")
  expect sheets.render(plan(brief, work: 0)).ends_with("so a better one may exist.\n")
}
