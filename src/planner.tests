// Compares the planner with models that try every way to give phrases to lessons.
import random
import ./draft { Draft, Excerpt }
import ./load { Amount, Load }
import ./samples { brief_of, every_order, limit }
import ./sheets

const sounds: List<Text> = ["a", "b", "c", "d"]

data Line { load: Load, sounds: List<Text>, is_after_break: Bool }
data Request { sounds: List<Text>, lessons: Int }
data World { lines: List<Line>, targets: List<Request>, limits: List<Load>, rest_ms: Amount }

fn Line.has(self, target: Request) -> Bool {
  " {@sounds.join(" ")} ".contains(" {target.sounds.join(" ")} ")
}

// The limits are tight and often equal, since that's where the search has most to do.
fn draw_world(edit rng: random.Rng, phrases: Size, lessons: Size, has_rests: Bool) -> World {
  lines = List.filled_by(phrases, _ => Line {
    load: limit(1 + rng.below(4), rng.below(4)),
    sounds: List.filled_by(1 + rng.below(3), _ => ["a", "b", "c", "d", "x"][rng.below(5)]),
    is_after_break: rng.chance(0.1),
  })

  usual = limit(2 + rng.below(6), 2 + rng.below(5))
  limits = List.filled_by(lessons, _ => {
    if rng.chance(0.7) { usual } else { limit(1 + rng.below(7), rng.below(7)) }
  })

  // The sequences are taken from the role, or else they'd seldom be in it.
  var sequences: List<List<Text>> = sounds.map(sound => [sound])
  for line in rng.sample(lines, rng.below(3)) {
    if line.sounds.size > 1 {
      sequences.push_unique(copy line.sounds[..2 + rng.below(line.sounds.size - 1)])
    }
  }

  targets = sequences.map(each => Request { sounds: each, lessons: 1 + rng.below(max(lessons, 3)) })
  rest_ms = [1, 250, 500, 1000, 2000][rng.below(5)]
  World { lines, targets, limits, rest_ms: if has_rests { rest_ms } else { 0 } }
}

fn small_world(seed: u32, has_rests: Bool) -> World {
  var rng = random.new(seed)
  (phrases, lessons) = (3 + rng.below(4), 1 + rng.below(3))
  draw_world(edit rng, phrases, lessons, has_rests)
}

fn large_world(seed: u32, has_rests: Bool) -> World {
  var rng = random.new(seed)
  (phrases, lessons) = (7 + rng.below(6), 2 + rng.below(5))
  draw_world(edit rng, phrases, lessons, has_rests)
}

fn World.brief(self) -> Brief {
  var rows = List<Text>()
  for line in @lines {
    if line.is_after_break { rows.push("") }
    rows.push("{line.load.ms / 1000},{line.load.effort},{line.sounds.join(" ")}")
  }

  target_rows = @targets.map(target => "{target.sounds.join(" ")},{target.lessons}")
  brief_of(
    rows.map(row => row[..]),
    target_rows.map(row => row[..]),
    @limits,
    longest_seconds: 6,
    rest_ms: @rest_ms,
  )
}

// For each target, the lessons that have it, up to the number requested.
fn World.given(self, lessons: [List<Int>]) -> List<Int> {
  @targets.map(target => {
    min(lessons.count(lesson => lesson.any(at => @lines[at].has(target))), target.lessons)
  })
}

fn World.fits(self, phrases: [Int], lesson: Size) -> Bool {
  phrases.sum(at => @lines[at].load.ms + @lines[at].load.effort * @rest_ms) <= @limits[lesson].ms
    and phrases.sum(at => @lines[at].load.effort) <= @limits[lesson].effort
}

// README.md's order: a lesson for every target, then the shortest short list, then the most
// lessons.
fn World.worth(self, given: [Int]) -> (Int, Int, Int) {
  var short = 0
  for at, target in @targets {
    if given[at] < target.lessons { short += 1 }
  }

  (given.count(lessons => lessons > 0), -short, given.sum())
}

// What each plan that's within the limits gives the targets.
fn World.every_outcome(self) -> List<List<Int>> {
  choices = @limits.size + 1
  var outcomes = List<List<Int>>()
  for code in 0..choices.pow(@lines.size) {
    var lessons = List.filled(choices, List<Int>())
    for at in 0..@lines.size { lessons[code / choices.pow(at) % choices].push(at) }
    _ = lessons.pop()  // These are the phrases that are left out.

    if every at, lesson in lessons { @fits(lesson, at) } { outcomes.push(@given(lessons)) }
  }

  outcomes
}

fn phrases_by_lesson(course: Course) -> List<List<Int>> {
  course.lessons.map(lesson => lesson.flat_map(excerpt => {
    List.filled_by(excerpt.end - excerpt.first, at => excerpt.first + at)
  }))
}

// The same for a larger role, a lesson at a time. Plans that have used the same phrases and given
// the targets the same are only kept once, and a lesson gets no phrase that adds no target to it.
fn World.outcomes_by_lesson(self) -> List<List<Int>> {
  var choices = List<(Int, List<Int>, List<Int>)>()
  for bits in 0..1 << @lines.size {
    phrases = List.filled_by(@lines.size, at => Int(at)).filter(at => (bits >> at) % 2 == 1)
    if not any lesson in 0..@limits.size { @fits(phrases, lesson) } { continue }
    brought = @given([phrases])
    if phrases.all(at => @given([phrases.filter(other => other != at)]) != brought) {
      choices.push((bits, phrases, brought))
    }
  }

  var plans = Set.of([(0, List.filled(@targets.size, 0))])
  for lesson in 0..@limits.size {
    fitting = choices.filter(((_, phrases, _)) => @fits(phrases, lesson))
    for (used, given) in plans.keys() {
      for (bits, _, brought) in fitting {
        if (used & bits) != 0 { continue }
        more = List.filled_by(given.size, at => min(given[at] + brought[at], @targets[at].lessons))
        plans.add((used | bits, more))
      }
    }
  }

  plans.map(((_, given)) => given)
}

fn World.worth_of(self, course: Course) -> (Int, Int, Int) {
  @worth(@given(phrases_by_lesson(course)))
}

fn expect_best_coverage(world: World, outcomes: [List<Int>]) {
  brief = world.brief()
  best = outcomes.map(given => world.worth(given)).max() else panic("doing nothing is a plan")

  planned = plan(brief)
  expect planned.is_best and world.worth_of(planned.course) == best
  for target in 0..world.targets.size {
    expect brief.supply(target) == outcomes.map(given => given[target]).max()
  }

  // The exhaustive search gets there with no plan to start from, and never says so too soon.
  for steps in [0, 1, 3, 10, 30, 100_000] {
    var draft = Draft(brief)
    is_best = exhaustive.settle(edit draft, steps)
    expect if is_best { world.worth_of(Course.of(draft)) == best } else { steps < 100_000 }
  }

  // Nor does the planner, whichever of its stages runs out of work.
  for work in [0, 20_000, 300_000] {
    hurried = plan(brief, work)
    expect not hurried.is_best or world.worth_of(hurried.course) == best
  }
}

test "a small role gets the best coverage there is, and true supplies" (seed: u32) {
  world = small_world(seed, each(false, true))
  outcomes = world.every_outcome()
  expect_best_coverage(world, outcomes)
  expect Set.of(world.outcomes_by_lesson()) == Set.of(outcomes)
}

test "up to twelve phrases in up to six lessons get the best coverage there is" (seed: u32) {
  set_time_limit(120s)
  world = large_world(seed, each(false, true))
  expect_best_coverage(world, world.outcomes_by_lesson())
}

// Whether the lessons could stand in this order.
fn World.allows(self, lessons: [List<Int>], order: [Size]) -> Bool {
  every position, lesson in order { @fits(lessons[lesson], position) }
}

fn World.different_targets(self, excerpt: Excerpt) -> Int {
  @targets.count(target => @lines[excerpt.first..excerpt.end].any(line => line.has(target)))
}

// An empty lesson has no average.
fn World.average_targets(self, lesson: [Excerpt]) -> F64? {
  if lesson.is_empty() { return none }
  F64(lesson.sum(excerpt => @different_targets(excerpt))) / F64(lesson.size)
}

// An empty lesson ranks just after the least crowded of those that follow it, or else last.
fn ranked(averages: [F64?]) -> List<(F64, Bool)> {
  List.filled_by(averages.size, at => {
    if averages[at] is some(average) { return (average, false) }
    (averages[at..].filter_map(later => later).min() else F64.infinity(), true)
  })
}

test "excerpts are compact, and go from isolated to crowded" (seed: u32, is_large: Bool) {
  has_rests = each(false, true)
  world = if is_large { large_world(seed, has_rests) } else { small_world(seed, has_rests) }
  brief = world.brief()
  course = plan(brief).course
  for lesson in course.lessons {
    for excerpt in lesson {
      lines = world.lines[excerpt.first..excerpt.end]
      for edge in [0, lines.size - 1] {
        expect world.targets.any(target => lines[edge].has(target))
      }

      expect not lines[1..].any(line => line.is_after_break)
    }

    expect lesson.map(excerpt => world.different_targets(excerpt)).is_sorted()
  }

  // With equal limits, the averages never fall, and the empty lessons go last.
  averages = course.lessons.map(lesson => world.average_targets(lesson))
  if world.limits.all(each => each == world.limits[0]) {
    sung = averages.filter_map(average => average)
    expect sung.is_sorted() and averages[sung.size..].all(average => average is none)
  }

  // Whatever the limits, no other order that fits them would bring an easier lesson earlier.
  lessons = phrases_by_lesson(course)
  for order in every_order(lessons.size) {
    expect ranked(averages) <= ranked(order.map(lesson => averages[lesson]))
      or not world.allows(lessons, order)
  }
}

test "a lesson is only empty if no phrase with a target is left that fits it" (
  seed: u32,
  is_sparse: Bool,
) {
  has_rests = each(false, true)
  world = if is_sparse { sparse_world(seed, has_rests) } else { large_world(seed, has_rests) }
  brief = world.brief()
  lessons = phrases_by_lesson(plan(brief).course)
  for at, line in world.lines {
    if lessons.join([]).has(at) or not world.targets.any(target => line.has(target)) { continue }
    for position, lesson in lessons {
      expect not lesson.is_empty() or not world.fits([at], position)
    }
  }
}

// The most lessons that any plan gives a phrase with a target.
fn World.most_lessons_filled(self) -> Int {
  var plans = Set.of([List<Int>()])  // the phrases that each has used
  for lesson in 0..@limits.size {
    for used in plans.keys() {
      for at, line in @lines {
        if used.has(at) or not @fits([at], lesson) { continue }
        if @targets.any(target => line.has(target)) { plans.add((used + [at]).sorted()) }
      }
    }
  }

  plans.map(used => used.size).max() else panic("doing nothing is a plan")
}

// Few phrases and limits that all differ, so that lessons are often empty or hard to move.
fn sparse_world(seed: u32, has_rests: Bool) -> World {
  var rng = random.new(seed)
  (phrases, lessons) = (2 + rng.below(5), 2 + rng.below(4))
  var world = draw_world(edit rng, phrases, lessons, has_rests)
  for edit each in world.limits { each = limit(1 + rng.below(4), rng.below(5)) }
  for edit target in world.targets { target.lessons = 1 + rng.below(2) }
  world
}

test "no plan leaves fewer lessons empty" (seed: u32, is_sparse: Bool) {
  has_rests = each(false, true)
  world = if is_sparse { sparse_world(seed, has_rests) } else { large_world(seed, has_rests) }
  brief = world.brief()
  filled = plan(brief).course.lessons.count(lesson => not lesson.is_empty())
  expect filled == world.most_lessons_filled()
}

// Whether the singer ever goes from one lesson to an easier one, in this order of them.
fn World.dips(self, lessons: [List<Excerpt>], order: [Size]) -> Bool {
  averages = order.filter_map(at => @average_targets(lessons[at]))
  any at in 1..averages.size { averages[at] < averages[at - 1] }
}

test "the work only gets easier if it does in every order that fits" (seed: u32) {
  var rng = random.new(seed)
  has_rests = each(false, true)
  for _ in 0..10 {
    world = sparse_world(u32(rng.below(1 << 32)), has_rests)
    brief = world.brief()
    course = plan(brief).course
    lessons = phrases_by_lesson(course)
    if not world.dips(course.lessons, List.filled_by(lessons.size, at => Size(at))) { continue }
    for order in every_order(lessons.size) {
      expect world.dips(course.lessons, order) or not world.allows(lessons, order)
    }
  }
}

test "the sheets say whether a better plan was ruled out" {
  // Each pair of these phrases shares a target, so two lessons can't keep all the pairs apart.
  phrases = ["1,1,a b", "1,1,b c", "1,1,a c"]
  brief = brief_of(phrases, ["a,2", "b,2", "c,2"], List.filled(2, limit(9, 9)))
  short =
    "is in 1 of 2 lessons. On its own it could be in 2, but it competes with the other targets."
  expect sheets.render(plan(brief))
    .ends_with("{short}\n\nNo plan within these limits covers the targets better overall.\n")
  expect sheets.render(plan(brief, work: 0)).ends_with("so a better one may exist.\n")
}

test "two targets aren't both left short when one of them could be met" {
  // Each lesson has room for one phrase.
  phrases = List.filled(3, "9,1,a") + List.filled(3, "9,1,b")
  brief = brief_of(phrases.map(row => row[..]), ["a,3", "b,3"], List.filled(4, limit(9, 9)))
  printed = sheets.render(plan(brief))
  expect printed.count("of 3 lessons.") == 1 and printed.contains("is in 1 of 3 lessons.")
}

test "a short lesson isn't left empty because a longer one took its only passage" {
  brief = brief_of(["3,1,a", "", "8,1,a"], ["a,1"], [limit(6, 9), limit(9, 9)])
  expect phrases_by_lesson(plan(brief).course) == [[0], [1]]
}

test "a crowded lesson doesn't come before an easy one just to fill an empty position" {
  limits = [limit(3, 9), limit(9, 9), limit(each(3, 4), 9)]
  brief = brief_of(["3,1,a b", "", "9,1,a"], ["a,2", "b,1"], limits)
  expect phrases_by_lesson(plan(brief).course) == [[], [1], [0]]
}
