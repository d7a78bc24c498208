# Diction lesson excerpts

This command is for a diction coach who is preparing a singer for an opera role. You give it your
phonetic transcription of the role, and the sounds that need work, which it calls targets. It
chooses short passages that exercise them, and arranges those into lessons that spare the voice. It
prints lesson sheets with the targets marked, and lists any target that it can't supply often
enough.

## A first course
You write two CSV files. The role has a row for each phrase, as in example/short_role.csv:

    scene,seconds,effort,words,sounds
    Introduction,2.5,3,Schon nahet sie sich!,ʃ oː n / ˈn aː ə t / z iː / z ɪ ç
    ,3,5,Ach rettet mich!,a x / ˈr ɛ t ə t / m ɪ ç
    Aria,3.5,2,"Ich fühl es,",ɪ ç / f yː l / ɛ s
    ,5,4,wie dies Götterbild,v iː / d iː s / ˈɡ œ t ɐ b ɪ l t

The targets say how many lessons each sound should be in, as in example/short_targets.csv:

    target,lessons
    ç,2
    x,2

From this folder, build the program and ask for two lessons, each of at most half a minute and 6
points of effort:

    stet build
    tmp/main example/short_role.csv example/short_targets.csv --lessons 2 --minutes 0.5 --effort 6

It prints a sheet for each lesson, and then a summary:

    Lesson 1 of 2
    =============
    Singing time 0:06 of 0:30, effort 5 of 6
    Targets: [ç] ×2
    Different targets per excerpt: 1.0

    1. Aria (row 4)
       0:03.5, effort 2. Targets: [ç] ×1
         Ich fühl es,
           ɪ [ç] / f yː l / ɛ s

    2. Introduction (row 2)
       0:02.5, effort 3. Targets: [ç] ×1
         Schon nahet sie sich!
           ʃ oː n / ˈn aː ə t / z iː / z ɪ [ç]


    Lesson 2 of 2
    =============
    Singing time 0:03 of 0:30, effort 5 of 6
    Targets: [ç] ×1, [x] ×1
    Different targets per excerpt: 2.0

    1. Introduction (row 3)
       0:03, effort 5. Targets: [ç] ×1, [x] ×1
         Ach rettet mich!
           a [x] / ˈr ɛ t ə t / m ɪ [ç]


    Summary
    =======
    Target  Asked  Given  Times sung  In lessons
    [ç]         2      2           3  1 2
    [x]         2      1           1  2


    Short
    =====
    [x] is in 1 of 2 lessons. The role has it in only 1 phrase.

For a course of six lessons, try more of Tamino's role in *Die Zauberflöte*. Its lengths and ratings
are rough.

    tmp/main example/tamino.csv example/targets.csv --minutes 0.75 --effort 24

## The two files
Both files are CSV in UTF-8, with headings in the first row. Commas, semicolons or tabs may separate
the cells. A cell that has the separator in it needs quotes around it, which a spreadsheet adds. You
may have columns of your own, and they're ignored.

**The role** lists its phrases in the order of the score.

| Column | What to write |
|-|-|
| `scene` | Name the scene, or leave the cell empty to continue the one above. |
| `seconds` | Give the phrase's length, such as `4.5`. |
| `effort` | Rate the whole phrase, allowing for its length, with a whole number from 0 up on any scale. |
| `sounds` | Write the transcription **with a space between symbols**, and `/` between words: `ɪ ç / f yː l`. |
| `words`, `bar` | You may leave these out, since they're only printed. |

An excerpt never crosses a change of scene or a blank row, so leave a blank row where someone else
sings. That row may have a note in a column of your own.

**The targets** have two columns. `target` is a symbol, or a sequence such as `ç t`, and `lessons`
is the least number of separate lessons that it should be in. They may also have a
[`place` and a `group`](#places-and-groups).

A symbol is matched whole, so `e` isn't found in `eː`, nor `t` in `t͡s`. Stress marks, word breaks
and most punctuation are printed but aren't sounds. [Symbols and marks](#symbols-and-marks) has the
details, and [Limits](#limits) lists the slips that the program can't notice.

## Options
You have to give `--minutes` and `--effort`.

| Option | What it does |
|-|-|
| `--minutes 2.5` | It limits a lesson's time, which is each excerpt sung once, and any rests. |
| `--effort 40` | It limits what a lesson's effort ratings may add up to. |
| `--lessons 6` | It sets the number of lessons, from 1 to 1,000. There are six by default. |
| `--longest 30` | It limits the seconds that phrases are joined up to, which are 30 by default. A longer phrase can still stand alone. |
| `--rest 1.5` | It adds this many seconds of [rest](#rests) after an excerpt, for each point of its effort. There's none by default. |

To give each lesson its own minutes or effort, list them, as in `--minutes 0.5,0.5,0.5,1,1,1`.
Seconds and minutes, here and in the role, are above 0 and have at most three decimals, after a
decimal point.

The exit code is 0 when the sheets are printed, even if a target is short. It's 2 for a mistake in
the options or files, and 3 if the output couldn't be written. A closed pipe, as with `| head`, ends
the program quietly with 141.

## Places and groups
A target can ask for a sound in one part of a word, and several sounds can count as one target. For
instance, example/places.csv asks for `r` at the start of a word, for final `p`, `t` and `k` as one
difficulty, and for `t d` where two words meet:

    group,target,place,lessons
    ,r,initial,3
    final stops,p,final,6
    final stops,t,final,
    final stops,k,final,
    ,t d,across,2

Run it like this:

    tmp/main example/tamino.csv example/places.csv --minutes 0.75 --effort 24

The summary is then:

    Target          Asked  Given  Times sung  In lessons
    [r] (initial)       3      5           8  2 3 4 5 6
    {final stops}       6      6          83  1 2 3 4 5 6
      [p] (final)       -      2           2  1 2
      [t] (final)       -      6          74  1 2 3 4 5 6
      [k] (final)       -      4           7  1 2 3 4
    [t d] (across)      2      4          10  3 4 5 6

**A place** may have capitals. An occurrence in another place isn't counted, marked or chosen for
that target, and the same symbols with different places are different targets.

| `place` | Where the symbols have to be |
|-|-|
| empty | They may be anywhere. |
| `initial` | They're within one word, at its start. |
| `final` | They're within one word, at its end. A whole word is both initial and final. |
| `medial` | They're within one word, at neither end. |
| `across` | A word ends between two of them. |

A word ends at `/`, at `‿`, at either end of a phrase, and on both sides of the pause symbols `|`
and `‖`. Nothing else ends one, so **a space or a comma doesn't**. The `!` in `t !` or `t...!` is a
symbol, so that `t` isn't final, though the one in `t!` can be.

**A group** is the rows that have exactly the same `group` name, adjacent or not. It's one target,
which stands where its first row does and occurs wherever any member does. A stretch of symbols that
several members match counts once, but stretches that only overlap count separately. The first row
gives the `lessons`, and later rows repeat that number or leave it empty. No member is promised a
lesson, so the summary has a row for each, to show one that's neglected or mistyped. A member may
also be in another group, or be a target by itself, and then counts for each.

If the role never has a target in its place, the short list names the first row that has its
symbols, or else its letters.

The targets are refused, with the row at fault, in these cases:
- A place is unknown, or is `across` for a single symbol.
- A target has a place, but no phrase of the role has `/` or `‿`.
- A group's first row has no number of lessons, or its rows disagree.
- The same symbols and place are twice in one group, or twice outside groups.

## Rests
With `--rest 1.5`, an excerpt of effort 4 is followed by 6 seconds of rest. The option has one value
for the whole course.

    tmp/main example/tamino.csv example/targets.csv --minutes 2 --effort 50 --rest 1.5

The first sheet then has these lines, where 1:26.5 is the singing and the rest together:

    Time 1:26.5 of 2:00 with 0:42 of rest, effort 28 of 50
    …
    1. No. 3 Aria (row 9)
       0:08, effort 4. Targets: [øː] ×1
         Dies Bildnis ist bezaubernd schön,
           d iː s / ˈb ɪ l t n ɪ s / ɪ s t / b ə ˈt͡s aʊ b ɐ n t / ʃ [øː] n
       Rest 0:06

Every rest counts toward `--minutes`, even a lesson's last, so less singing may fit, and a target
may fall short. A rest costs no effort, and an excerpt of effort 0 has none. An excerpt's own time
is its singing alone, and so is the time that `--longest` and [density](#how-it-chooses) go by.

## How it chooses
1. It gets each target into its lessons, and uses no phrase twice. If they can't all be met, it
   tries to give every target one lesson, then to meet as many requests in full as it can, and then
   to give the rest as many lessons as it can. So two targets that each ask for three lessons, with
   room for four phrases in all, get three and one. This search is bounded, and the report says if
   it stopped while a better plan might still exist.
2. It fills the room that's left with the passages that give most practice for their effort and
   their time, with any rest. It looks for lone targets for the first lesson, and many together for
   the last. An excerpt may bridge a single phrase that has no target, in more than one spot, but
   never two in a row. The phrases on either side of a longer gap can still be separate excerpts.
3. It orders each lesson's excerpts by how many different targets they have, and the lessons by
   their average. If the limits differ, each lesson is the least crowded one that can stand there
   with all of them still fitting, so the average dips only if no order of these lessons avoids it.
   Empty lessons go last, except where the least crowded lesson that's left has to wait for room.
   Ties go by density, so the excerpt or lesson with more occurrences in each second goes later.

## Symbols and marks
The marks `/ . … , ˈ ˌ ‿` are printed but aren't sounds, and a sequence runs across them. It doesn't
run from one phrase into the next, or across a pause that you write as a symbol of its own, such as
`|`.

The letters `g` and `ɡ` are the same, and so are the length marks `:` and `ː`, in both files, alone
or within a symbol. So a colon is never punctuation, and two targets that differ only in these ways
are refused as one target listed twice. No other letters are taken as the same: `a` isn't `ɑ`.
Transcriptions and targets are printed with the letters that you typed.

A diacritic has to touch its sound. A symbol is refused in either file, with its row, if it begins
with a length mark, as in `z e ː`, with `ˑ`, or with a combining mark such as the tilde of `ɔ̃`. So
is one made of nothing but the raised letters `ʰ ʲ ʷ ˠ ˤ`, as in `t ʰ`. Both `tʰ` and `ʰt` are fine.

Any of `! ? ; – —` at the end of a symbol are marks too, and so are any apostrophes (`' ‘ ’`) at its
start, so the sheet has `[ç]!` and `'[ç]`. That holds in both files. Anywhere else in a symbol these
characters are part of it, so `t'` isn't `t`.

A symbol made of nothing but those eight characters, such as `?` for a glottal stop, stays whole. So
one that a space or another mark parts from its sound is a symbol of its own, and a sequence doesn't
run across it. That goes for the `!` in `ç !` or `ç.!`, the dash in `ç — t` and the `'` in `'ˈç`.

## Quotation marks
A quotation mark at the start of a cell, such as a ditto mark, runs on to the next one and would
hide the rows between. So a quoted cell of several lines is refused if it has enough separators to
be the end of its own row and the start of another, whatever those rows would hold. That takes a
separator on its first line for each column after it, and one on its last line for each column
before it. It's also refused if a line in between has a whole row's separators.

## Limits
The program gives no warning of these, so look out for them.

**In the files and options**
- A misnamed optional column is ignored. With `position` for `place`, a final `ç` is every `ç`.
- A comma in `--minutes` makes a list, so `--lessons 2 --minutes 2,5` gives one lesson 2 minutes and
  the other 5. Write `2.5` for two and a half.
- A list in a target's cell is a sequence, so `p, t, k` is `p t k`, and `t/d` is `t d`. Give each
  sound its own row.
- An unquoted comma can cut a transcription short, if its row also leaves off the last cell. Under
  `scene,seconds,effort,sounds,note`, the row `Aria,4,3,j aː, ɪ ç` has `ɪ ç` as its note.
- A ditto mark in a row that's short of cells can still join it to the next, since that looks just
  like a real note of two lines. Under `target,lessons,note,bar`, the row `ç,1,"` above `x,4,",12`
  hides `x`.

**In a transcription**
- Slashes around a whole transcription count as word breaks. With phrases typed as `/ɪ ç f yː l/`,
  places aren't refused, and each phrase is one word, so that `ç` is medial.
- `t͜s`, `ʦ` and `ts` aren't `t͡s`, so keep to one spelling. `‿` isn't a tie either, and the `a` of
  `m a‿ɪ n` is final.
- `t ʲː` and `t ⁿ` are accepted, and count as plain `t`, since only the parted diacritics that are
  [listed above](#symbols-and-marks) are refused.
- Punctuation that isn't listed there is part of the symbol that it touches, so `ç-` and `(ç)`
  aren't `ç`.
- A pause ends a word only if it's the whole symbol `|` or `‖`, so `||` and `t|` don't.
- A target's marks are dropped, and stress isn't a place. So `ˈa` is every `a`, and `t / t` is every
  `t t`.

**In the lessons**
- A line that the score repeats is a new phrase each time, so the same words can come back in
  several lessons.

Two more limits are easy to notice:
- A file can't show who put its [quotation marks](#quotation-marks) there, so a few real notes are
  refused, such as `worst in bars` above `12, 14, 20` in the last of three columns. Put such a cell
  on one line.
- A role of 3,000 phrases usually takes a few seconds to plan. It can take a minute or more with
  excerpts of an hour, or with targets that ask for hundreds of lessons.

## What's proved, and what's tested
The proofs begin once the input is split into rows, cells, numbers and symbols. They cover the
lessons that are chosen, and the pieces of text named below. Reading the input, and putting those
pieces together on the page, are only tested.

These are proved for every run that prints its sheets, and a group counts as one target in them:
- The sheets are made from the role, the targets and the options that were read. Each lesson has the
  limits that the options give it, and each phrase has its own row's values.
- No lesson exceeds its minutes, with all its rests, or its effort limit. This is checked each time
  a phrase is added to a lesson, and the program would stop sooner than overfill one.
- Every excerpt's last transcription is followed by its full rest, which is its effort times the
  seconds of `--rest`. There's no such line for an effort of 0, or without the option.
- A sheet's time is exactly its excerpts and their rests added up. The rest that's shown beside it
  is those rests added up.
- Every excerpt is whole phrases from consecutive rows of one scene, and no phrase is used twice.
  Only a phrase that stands alone is longer than `--longest`.
- No excerpt has two phrases in a row without a target.
- A target is found once wherever its whole symbols stand in a row in a phrase, in the place that
  you asked for, and nowhere else. Words end as [Places and groups](#places-and-groups) says, and
  every occurrence is initial, medial, final or across.
- A group is found wherever any member is, and nowhere else. Each stretch of symbols counts once,
  however many members match it.
- A "Targets:" list has just the targets that are in its excerpts, with the true ×N. In the summary,
  "Asked", "Given" and "Times sung" are the true numbers. A member's row has its own "Given" and
  "Times sung".
- A marked transcription has brackets around every symbol of a target's occurrence, and around no
  other symbol. Apart from those, it's the text of its cell, once its spaces and accents are tidied.
- Each symbol that's printed, in a transcription or a target, is a spelling of the one that was
  matched, as `g` is of `ɡ`. Which spellings are the same is only tested.
- A target is found short exactly when it's in fewer lessons than requested, and its number of
  lessons is true.
- The reason is "The role never has it" exactly when no phrase has the target. Otherwise, if it has
  as many lessons as the role has phrases with it, the reason is "in only N phrases", and N is true.
- A lesson's excerpts go from few different targets to many.
- While it compares plans, the search never miscounts the lessons that have a target.

The rest is only tested:
- Reading the input includes numbering the rows, tidying spaces and accents, reading minutes and
  seconds, and making the list of targets, with their places, groups and refusals. Random tables
  check that other columns change nothing. Ditto marks are tried in every way that they can join
  three whole rows of four cells, with words, numbers or nothing beside them, and hide none.
- Typing `g`, `:`, apostrophes or punctuation changes no count, passage or shortfall. A script
  retypes 3,000 random roles, half of them with places and groups. It also checks the hints that a
  target's symbols or letters are in some row.
- A length mark or a listed diacritic is refused if it's parted from its sound.
- Every lesson, phrase and short target is printed where it belongs. The same tests cover writing a
  time as minutes and seconds, and the figures for an excerpt's rows and own time, for effort, for
  averages and for "In lessons". Two scripts check the sheets against the input, for 3,000 short
  roles and for one of 3,000 phrases. The long role and 1,000 of the short ones are checked with
  rests too.
- The search finds the best coverage, and is right when it says that none is better. It's compared
  with trying every plan, for up to twelve phrases in six lessons, with sounds and sequences as
  targets, with and without rests.
- The order of the lessons is compared with trying every order of up to six, with equal and unequal
  limits, with and without rests. Breaking ties by density is tested too.
- Tests also check the other reasons for short targets, that no plan leaves fewer lessons empty, and
  the choice of rich passages.

To check all of this, run `stet prove --thorough`, and then `stet test --thorough --scripts`.
