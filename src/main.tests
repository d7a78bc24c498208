// These tests run the real main on a simulated machine. The first spells out a whole report. The
// others show the lines that they're about, and keep any whole report in reports/.
import server/scenarios { CommandResult, run_command }
import ./samples { joined_rows_message }

const reports = embed "reports/"

const aria = """
  scene,bar,seconds,effort,sounds,words
  Aria,3,4.5,2,ɪ ç / f yː l / ɛ s,Ich fühl es
  ,5,3,1,ʊ n t,und

  ,9,61,3,ˈʃ p ʁ ɪ ç t / n ɪ ç t,spricht nicht
  """

const aria_targets = "target,lessons\nç,2\nç t,1\nyː,2\nø,1\n"
const mit_dir = "scene,seconds,effort,sounds\nA,4,1,m ɪ t / d iː ɐ\n"
const ich = "scene,seconds,effort,sounds\nA,4,3,ɪ ç\n"
const ich_once = "target,lessons\nç,1\n"

const light_lesson = "--lessons 1 --minutes 1 --effort 9"
const heavy_lesson = "--lessons 1 --minutes 1 --effort 20"

// Runs the command on a machine that has just role.csv and targets.csv.
fn run(
  role_csv: [u8],
  targets_csv: [u8],
  options: Str = light_lesson,
  operands: Str = "role.csv targets.csv",
) -> CommandResult {
  files = [("role.csv", role_csv), ("targets.csv", targets_csv)]
  var outcome = CommandResult {}
  scenarios.run(main, autostart: false, files: files, () => {
    outcome = run_command("{operands} {options}")
  })

  outcome
}

// A run that succeeds, and prints exactly this file of reports/.
fn report(file: Str) -> CommandResult {
  (_, contents) = reports.first_where(((name, _)) => name == file) else panic("it's in reports/")
  CommandResult { stdout: contents.utf8() else panic("a report is UTF-8") }
}

fn refusal(message: Str) -> CommandResult {
  CommandResult { exit_code: 2, stderr: "diction: {message}\n" }
}

// Sheets and excerpts

test "prints the sheets, the summary and the short targets" with scenarios {
  expected = """
    Lesson 1 of 2
    =============
    Singing time 0:04.5 of 0:30, effort 2 of 5
    Targets: [ç] ×1, [yː] ×1
    Different targets per excerpt: 2.0

    1. Aria, from bar 3 (row 2)
       0:04.5, effort 2. Targets: [ç] ×1, [yː] ×1
         Ich fühl es
           ɪ [ç] / f [yː] l / ɛ s


    Lesson 2 of 2
    =============
    Singing time 1:01 of 2:00, effort 3 of 5
    Targets: [ç] ×2, [ç t] ×2
    Different targets per excerpt: 2.0

    1. Aria, from bar 9 (row 5)
       1:01, effort 3. Targets: [ç] ×2, [ç t] ×2
         spricht nicht
           ˈʃ p ʁ ɪ [ç t] / n ɪ [ç t]


    Summary
    =======
    Target  Asked  Given  Times sung  In lessons
    [ç]         2      2           3  1 2
    [ç t]       1      1           2  2
    [yː]        2      1           1  1
    [ø]         1      0           0  none


    Short
    =====
    [yː] is in 1 of 2 lessons. The role has it in only 1 phrase.
    [ø] is in 0 of 1 lesson. The role never has it.

    """

  expect run(aria, aria_targets, "--lessons 2 --minutes 0.5,2 --effort 5")
    == CommandResult { stdout: expected }
}

test "there are six lessons by default, and one with nothing in it says so" with scenarios {
  printed = run(aria, "target,lessons\nç,2", "--minutes 2 --effort 5").stdout
  expect printed.contains("Lesson 6 of 6\n=============\nNo passage with a target is left")
  expect printed.ends_with("\nEvery target is in as many lessons as requested.\n")
}

test "each lesson may have its own limits" with scenarios {
  role_csv = "scene,bar,seconds,effort,sounds\nAria,3,20,4,d ɔ x / n ɪ ç t\nDuet,41,5,2,ɪ ç\n"
  options = "--lessons 2 --minutes 0.5,0.1 --effort 9,2"
  outcome = run(role_csv, "target,lessons\nç,2\nx,1\n", options)
  expect outcome.stdout.contains("Singing time 0:20 of 0:30, effort 4 of 9")
  expect outcome.stdout.contains("Singing time 0:05 of 0:06, effort 2 of 2")
  expect outcome == report("unequal_limits.txt")
}

test "a target may be short of lessons, crowded out or too taxing" with scenarios {
  role_csv = """
    scene,seconds,effort,sounds
    A,4,5,d ɔ x / n ɪ ç t
    B,4,5,f yː l
    C,4,6,ʃ øː n
    D,4,5,ɪ ç

    """

  targets_csv = "target,lessons\nç,2\nx,1\nyː,1\nøː,1\n"
  outcome = run(role_csv, targets_csv, "--lessons 1 --minutes 1 --effort 5")
  expect outcome.stdout.contains("[ç] is in 1 of 2 lessons. The course has only 1 lesson.")
  expect outcome.stdout.contains("[yː] is in 0 of 1 lesson. On its own it could be in 1, but")
  expect outcome.stdout.contains("[øː] is in 0 of 1 lesson. The role has it in 1 phrase, but")
  expect outcome == report("competing_targets.txt")
}

test "an excerpt bridges single phrases with no target, but doesn't end on one" with scenarios {
  role_csv = """
    scene,seconds,effort,sounds
    A,1,0,oː
    ,4,3,ɪ ç
    ,1,0,j aː
    ,4,3,d ɪ ç
    ,1,0,ʊ n t
    ,4,3,m ɪ ç
    ,1,0,n aɪ n

    """

  outcome = run(role_csv, ich_once, "{heavy_lesson} --longest 14")
  expect outcome.stdout.contains("1. A (rows 3-7)")
  expect outcome == report("bridged_phrases.txt")
}

test "two phrases with no target part an excerpt in two" with scenarios {
  role_csv =
    "scene,seconds,effort,sounds\nA,4,3,ɪ ç / n ɪ ç t\n,1,1,j aː\n,1,1,n aɪ n\n,4,3,d ɪ ç\n"
  outcome = run(role_csv, ich_once, heavy_lesson)
  expect outcome.stdout.contains("1. A (row 5)")
  expect outcome.stdout.contains("2. A (row 2)")
  expect outcome == report("parted_excerpt.txt")
}

// Options

test "a wrong option is refused" with scenarios {
  expect run(aria, aria_targets, "--minutes 1,5 --effort 5")
    == refusal("--minutes has 2 values, but --lessons is 6")
  expect run(aria, aria_targets, "--minutes 0 --effort 5")
    == refusal(`--minutes has to be a number above 0 with at most 3 decimals, and not "0"`)
  expect run(aria, aria_targets, "--minutes 1 --effort 5,x")
    == refusal(`--effort has to be a whole number from 0 up, and not "x"`)
  expect run(aria, aria_targets, "--minutes 1 --effort 5 --longest 0")
    == refusal("--longest has to be a number above 0 with at most 3 decimals")
  options = each("--minutes 1", "--minutes 1 --effort 5 --lessons 0")
  expect run(aria, aria_targets, options).exit_code == 2
}

test "--rest is refused unless it has one number above 0" with scenarios {
  for value in [" 0", " 1,2", " -1", " 1.0005", " long", " 1e99", " -x", "=", ""] {
    expect run(aria, aria_targets, "--lessons 2 --minutes 1 --effort 9 --rest{value}")
      == refusal("--rest has to be a number above 0 with at most 3 decimals")
  }

  expect run(ich, ich_once, "{heavy_lesson} --rest")
    == refusal("--rest has to be a number above 0 with at most 3 decimals")
}

test "the largest numbers that can be read don't overflow" with scenarios {
  most = Int.max_value()
  huge = "A,{most / 1000},{most},a\n"
  role_csv = "scene,seconds,effort,sounds\n{huge}A,{most / 2000},{most},a\n{huge}"
  options = "--minutes {most / 60_000} --effort {most} --longest {most / 1000}"
  outcome = run(role_csv, "target,lessons\na,{most}\nb,{most}", options)
  expect outcome.exit_code == 0
  expect outcome.stdout.contains("[a] is in 1 of {most.with_commas()} lessons.")
}

// Reading the files

test "a spreadsheet's exports are read, with their own separators and columns" with scenarios {
  role_csv = "\u{feff}Words;Effort;Note;Sounds;Seconds;Scene\r\n"
    + "Ach, ich;3;;a x, ɪ ç;4.5;Duet\r\n"
    + ";;Pamina sings;;;\r\n"
    + "\"dich; mich\";2;;\"d ɪ ç; / m ɪ ç\";3;\r\n"
  outcome = run(role_csv, "Lessons\tTarget\n1\tç\n", heavy_lesson)
  expect outcome.stdout.contains("1. Duet (row 2)")
  expect outcome.stdout.contains("2. Duet (row 4)")
  expect outcome == report("spreadsheet_export.txt")
}

test "a mistake in a file names the file" with scenarios {
  expect run(aria, aria_targets, "--minutes 1 --effort 5", operands: "x targets.csv")
    == refusal("x: no such file or folder")
  expect run(aria, aria_targets, "--minutes 1 --effort 5", operands: "targets.csv role.csv")
    == refusal(`targets.csv: the first row has no heading "scene"`)
}

test "a damaged role is planned or refused" (position: u16, new_byte: u8?) with scenarios {
  var damaged = copy aria.bytes
  at = Int(position) % damaged.size
  if new_byte is some(byte) { damaged[at] = byte } else { damaged.truncate(at) }
  outcome = run(damaged, aria_targets, "--minutes 2 --effort 5")
  if outcome.exit_code == 0 {
    expect outcome.stderr == "" and outcome.stdout.contains("Summary")
  } else {
    expect outcome.exit_code == 2 and outcome.stdout == "" and outcome.stderr.contains("role.csv")
  }
}

test "ditto marks don't lose a member of a group" with scenarios {
  role_csv = "scene,seconds,effort,sounds\nA,4,3,ʃ t a r k / ɪ s t / n ɪ ç t\n"
  targets_csv = """
    group,target,place,lessons,note
    final stops,p,final,1,release it
    final stops,k,final,,"
    final stops,t,final,,"

    """

  expect run(role_csv, targets_csv, heavy_lesson)
    == refusal("targets.csv: {joined_rows_message(3)}")
}

test "ditto marks don't hide a blank row" with scenarios {
  with_commas = """
    scene,seconds,effort,sounds,note
    Duet,4,3,ɪ ç,often cut
    ,4,3,d ɪ ç,"
    ,,,,"
    ,4,3,m ɪ ç,

    """

  with_tabs = """
    scene\tseconds\teffort\tsounds\tnote
    Duet\t4\t3\tɪ ç\t
    \t\t\t\tPamina sings
    \t\t\t\t"
    \t\t\t\t"
    \t4\t3\tm ɪ ç\t

    """

  (role_csv, row) = each((with_commas, 3), (with_tabs, 4))
  expect run(role_csv, ich_once, heavy_lesson) == refusal("role.csv: {joined_rows_message(row)}")
}

test "ditto marks in short rows don't hide a whole row between them" with scenarios {
  targets_csv = "target,lessons,note,bar\nç,1,\"\nx,1,hard,12\n\",14\n"
  expect run(ich, targets_csv, heavy_lesson) == refusal("targets.csv: {joined_rows_message(2)}")
}

test "a cell of several lines is read if it couldn't be rows" with scenarios {
  role_csv = """
    scene,seconds,effort,words,sounds
    A,4,3,"Ich, ich
    nicht",ɪ ç / ɪ ç / n ɪ ç t
    ,1,1,ja,j aː
    ,4,3,dich,d ɪ ç

    """

  targets_csv = "target,lessons,note\nç,1,\"worst in bars\n12, 14\"\n"
  outcome = run(role_csv, targets_csv, heavy_lesson)
  expect outcome.stdout.contains("1. A (rows 2-4)")
  expect outcome.stdout.contains("Ich, ich nicht")
  expect outcome == report("cells_of_several_lines.txt")
}

// Symbols and marks

test "an ellipsis or a dash doesn't hide the sound before it" with scenarios {
  sounds = "ɪ ç… / d ɪ ç— / m ɪ ç!– / …ç iː / ɪ ç — t a / ɪ ç…t a / tʰ a ʰt"
  role_csv = "scene,seconds,effort,sounds\nA,4,3,{sounds}\n"
  targets_csv = "target,lessons\nç,1\nç t,1\n"
  outcome = run(role_csv, targets_csv, heavy_lesson)
  expect outcome.stdout.contains(
    "ɪ [ç]… / d ɪ [ç]— / m ɪ [ç]!– / …[ç] iː / ɪ [ç] — t a / ɪ [ç…t] a / tʰ a ʰt"
  )
  expect outcome == report("ellipses_and_dashes.txt")
}

test "a length mark after a stray space is refused in either file" with scenarios {
  problem = "has a symbol that begins with a length mark, which has to touch its sound"
  options = "--minutes 1 --effort 9"
  expect run(aria, "target,lessons\ne,1\ne :,1\n", options)
    == refusal("targets.csv: row 3: \"target\" {problem}")
  expect run("scene,seconds,effort,sounds\nA,4,1,z e ː\n", "target,lessons\ne,1\n", options)
    == refusal("role.csv: row 2: \"sounds\" {problem}")
}

test "a tilde or a raised letter after a stray space is refused in either file" with scenarios {
  problem = "has a stray accent, ˑ or raised letter, which has to touch its sound"
  nasal = "scene,seconds,effort,sounds\nA,4,3,b ɔ\u{303}\n,4,3,m ɔ \u{303}\n"
  expect run(nasal, "target,lessons\nɔ,1\n", heavy_lesson)
    == refusal("role.csv: row 3: \"sounds\" {problem}")

  soft = "scene,seconds,effort,sounds\nA,4,3,m a tʲ\n"
  expect run(soft, "target,lessons\na,1\nt ʲ,1\n", heavy_lesson)
    == refusal("targets.csv: row 3: \"target\" {problem}")
}

test "a parted length mark is reported ahead of a parted raised letter" with scenarios {
  problem = "has a symbol that begins with a length mark, which has to touch its sound"
  expect run("{ich},4,3,{each("t ʰ e ː", "e ː t ʰ")}\n", ich_once, heavy_lesson)
    == refusal("role.csv: row 3: \"sounds\" {problem}")
}

// Places in a word

test "a final sound is counted and marked only where a word ends" with scenarios {
  role_csv = """
    scene,seconds,effort,sounds
    A,4,1,t oː t / ˈr ɛ t.ə t! / ˈʃ a t.t ə n / ɪ s t‿ɛ s / ɡ u: t | m ʊ t ɐ / m ɪ t
    """

  targets_csv = """
    target,place,lessons
    t,Final,1
    """

  outcome = run(role_csv, targets_csv)
  expect outcome.stdout.contains(
    "t oː [t] / ˈr ɛ t.ə [t]! / ˈʃ a t.t ə n / ɪ s [t]‿ɛ s / ɡ u: [t] | m ʊ t ɐ / m ɪ [t]"
  )
  expect outcome == report("final_sound.txt")
}

test "the same symbols in different places are different targets" with scenarios {
  role_csv = """
    scene,seconds,effort,sounds
    A,4,1,oː / d a s / t oː ɐ / ɪ s t / ˈl ɪ s t ɪ ç ‖ ˈoː n ə / s t iː l
    """

  targets_csv = """
    target,place,lessons
    oː,initial,1
    oː,final,1
    oː,,1
    s t,across,1
    s t,medial,1
    s t,initial,1
    """

  outcome = run(role_csv, targets_csv)
  expect outcome.stdout.contains("[oː] (initial) ×2, [oː] (final) ×1, [oː] ×3")
  expect outcome.stdout.contains("[s t] (across) ×1, [s t] (medial) ×1, [s t] (initial) ×1")
  expect outcome == report("several_places.txt")
}

test "the reasons and hints go by a target's place" with scenarios {
  role_csv =
    "scene,seconds,effort,sounds\nA,4,1,a / ʃtaɪn\nB,4,1,h ɛ r ʃ t / n uː n\nC,4,1,ʃ t / a n\n"
  targets_csv = "target,place,lessons\nʃ t,medial,1\nt aɪ,medial,1\nx,final,1\nn,initial,2\n"
  expect run(role_csv, targets_csv).stdout.ends_with("""
    [ʃ t] (medial) is in 0 of 1 lesson. The role never has it. Its symbols are in row 3, but not in that place.
    [t aɪ] (medial) is in 0 of 1 lesson. The role never has it. Its letters are in row 2, but not as these whole symbols.
    [x] (final) is in 0 of 1 lesson. The role never has it.
    [n] (initial) is in 1 of 2 lessons. The role has it in only 1 phrase.

    """)
}

test "a single symbol can't be across words" with scenarios {
  expect run(mit_dir, "target,place,lessons\nt,across,1\n")
    == refusal(`targets.csv: row 2: "place" can't be across for a single symbol`)
}

test "a place is refused unless some phrase has a word break" with scenarios {
  problem = "a place needs word breaks, but no phrase of the role has / or ‿"
  role_csv = "scene,seconds,effort,sounds\nA,4,1,m ɪ t {each("", "|", "‖", ".")} d iː ɐ\n"
  targets_csv = "target,place,lessons\nt,,1\nt,final,1\nd,initial,1\n"
  expect run(role_csv, targets_csv) == refusal("targets.csv: row 3: {problem}")
  expect run(role_csv, "target,place,lessons\nt,,1\n").exit_code == 0
  for broken in ["a / b", "a‿b", "/ a", "a‿"] {
    expect run("{role_csv}B,1,1,{broken}\n", targets_csv).exit_code == 0
  }
}

// Groups

test "a group is one target, and the summary has a row for each member" with scenarios {
  role_csv = """
    scene,seconds,effort,sounds
    A,4,5,ˈv a r t ə n / z iː
    B,4,5,r aʊ p / ʊ n t / t oː t
    C,4,5,m ɪ t / ˈiː r ə m
    """

  targets_csv = """
    group,target,place,lessons
    final stops,p,final,2
    ,r,initial,2
    final stops,t,final,
    final stops,k,final,2
    """

  outcome = run(role_csv, targets_csv, "--lessons 2 --minutes 1 --effort 9")
  expect outcome.stdout.contains("\{final stops}      2      2           4  1 2")
  expect outcome.stdout.contains("  [k] (final)      -      0           0  none")
  expect outcome == report("group.txt")
}

test "a member counts for each group that it's in, and by itself" with scenarios {
  role_csv = """
    scene,seconds,effort,sounds
    A,4,1,ɪ ç / n ɪ ç t / oː
    """

  targets_csv = """
    group,target,place,lessons
    ich,ç,,1
    ich,ç,final,
    ich,ç t,,
    edges,oː,initial,1
    edges,o:,final,
    edges,ç,final,
    ,ç,,1
    """

  outcome = run(role_csv, targets_csv)
  expect outcome.stdout.contains("Targets: \{ich} ×3, \{edges} ×2, [ç] ×2")
  expect outcome == report("shared_members.txt")
}

test "a group that the role never has is short, and so are targets out of place" with scenarios {
  role_csv = """
    scene,seconds,effort,sounds
    A,4,1,a / ʃtaɪn
    B,4,1,h ɛ r ʃ t / n uː n
    """

  targets_csv = """
    group,target,place,lessons
    ,a,,1
    ,ʃ t,initial,1
    ,t aɪ,medial,1
    liquids,l,,1
    liquids,r,final,
    ,x,final,1
    """

  outcome = run(role_csv, targets_csv)
  expect outcome.stdout.contains("\{liquids} is in 0 of 1 lesson. The role never has it.")
  expect outcome.stdout.contains("[ʃ t] (initial) is in 0 of 1 lesson. The role never has it.")
  expect outcome == report("absent_group.txt")
}

test "a group's hint names the first row that fits any member" with scenarios {
  role_csv = "scene,seconds,effort,sounds\nA,4,1,pa / xa\nB,4,1,a t a ka\nC,4,1,a l a\n"
  targets_csv = "group,target,place,lessons\nA,p,,1\nA,l,final,\nA,t,final,\nB,k,,1\nB,x,,\n"
  expect run(role_csv, targets_csv).stdout.ends_with("""
    \{A} is in 0 of 1 lesson. The role never has it. Its symbols are in row 3, but not in that place.
    \{B} is in 0 of 1 lesson. The role never has it. Its letters are in row 2, but not as these whole symbols.

    """)
}

test "a group whose rows disagree about lessons is refused" with scenarios {
  problem = `"lessons" has to be empty, or 1 as in the first row of {stops}`
  expect run(mit_dir, "group,target,lessons\nstops,t,1\nstops,d,2\n")
    == refusal("targets.csv: row 3: {problem}")
}

// Rests

test "each excerpt is followed by its rest, and the lesson's time has both" with scenarios {
  role_csv = "scene,seconds,effort,sounds\nA,4,3,ɪ ç\nB,8,5,d ɔ x / n ɪ ç t\n"
  targets_csv = "target,lessons\nç,1\nx,1\n"
  options = "--lessons 1 --minutes 2 --effort 20 --rest 2"
  outcome = run(role_csv, targets_csv, options)
  expect outcome.stdout.contains("Time 0:28 of 2:00 with 0:16 of rest")
  expect outcome.stdout.contains("Rest 0:06")
  expect outcome.stdout.contains("Rest 0:10")
  expect outcome == report("rests.txt")
}

test "joined phrases have one rest, which doesn't count toward --longest" with scenarios {
  role_csv = "scene,seconds,effort,words,sounds\nA,4,1,ich,ɪ ç\n,5,3,dich nicht,d ɪ ç / n ɪ ç t\n"
  options = "--lessons 1 --minutes 2 --effort 20 --longest 9 --rest 1.5"
  outcome = run(role_csv, ich_once, options)
  expect outcome.stdout.contains("1. A (rows 2-3)")
  expect outcome.stdout.contains("Rest 0:06")
  expect outcome == report("joined_rest.txt")
}

test "an excerpt of effort 0 has no rest, and an empty lesson has no time" with scenarios {
  role_csv = "scene,seconds,effort,sounds\nA,3,0,m ɪ ç\n"
  options = "--lessons 2 --minutes 1 --effort 9 --rest 5"
  outcome = run(role_csv, ich_once, options)
  expect outcome.stdout.contains("m ɪ [ç]\n\n")
  expect outcome.stdout.contains("=\nNo passage with a target is left that fits.")
  expect outcome == report("no_effort.txt")
}

test "a rest isn't rounded" with scenarios {
  role_csv = "scene,seconds,effort,sounds\nA,4.5,5,l ɪ ç t\n"
  options = "--lessons 1 --minutes 5 --effort 9 --rest 12.125"
  outcome = run(role_csv, ich_once, options)
  expect outcome.stdout.contains("Time 1:05.125 of 5:00")
  expect outcome.stdout.contains("Rest 1:00.625")
  expect outcome == report("exact_rest.txt")
}

test "a rest doesn't make an excerpt less dense" with scenarios {
  role_csv = "scene,seconds,effort,sounds\nA,2,5,ɪ ç\nB,6,0,d ɪ ç\n"
  options = "--lessons 1 --minutes 2 --effort 20 --rest 3"
  outcome = run(role_csv, ich_once, options)
  expect outcome.stdout.contains("1. B (row 3)")
  expect outcome.stdout.contains("2. A (row 2)")
  expect outcome == report("density_with_rest.txt")
}

test "a lesson's last rest has to fit it too" with scenarios {
  role_csv = "scene,seconds,effort,sounds\nA,4,1,ɪ ç\n"
  expect run(role_csv, ich_once, "{light_lesson} --rest 56").stdout
    .contains("Time 1:00 of 1:00 with 0:56 of rest")
  expect run(role_csv, ich_once, "{light_lesson} --rest 56.001").stdout
    .ends_with("The role has it in 1 phrase, but no more can fit a lesson's limits.\n")
}

test "a phrase that's a millisecond too long with its rest leaves its target short" with scenarios {
  role_csv = "scene,seconds,effort,sounds\nA,4,4,ɪ ç\nB,4.001,4,d ɔ x\n"
  outcome = run(role_csv, "target,lessons\nç,1\nx,1\n", "{heavy_lesson} --rest 14")
  expect outcome.stdout.contains("Time 1:00 of 1:00 with 0:56 of rest")
  expect outcome.stdout.contains("[x] is in 0 of 1 lesson. The role has it in 1 phrase, but")
  expect outcome == report("exact_fit_with_rest.txt")
}

test "a phrase is left out if its rest is too long to count" with scenarios {
  most = Int.max_value()
  role_csv = "scene,seconds,effort,sounds\nA,1,0,a\nA,1,{most},a\nA,1,{most},a\n"
  rest = each("0.001", "2", "{most / 1000}")
  options = "--lessons 2 --minutes {most / 60_000} --effort {most} --rest {rest}"
  outcome = run(role_csv, "target,lessons\na,2\n", options)
  expect outcome.exit_code == 0 and outcome.stdout.contains("1. A (row 2)")
  expect outcome.stdout.contains(
    "1 of 2 lessons. The role has it in 3 phrases, but no more can fit"
  )
}
