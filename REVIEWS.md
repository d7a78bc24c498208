# Reviews
Each review describes the commit that it names. Both bugs below have since been mended, and so have
three of the points for the owner: `…` and dashes, parted diacritics, and bridging several phrases.

## 2027-01-08, at 73356b1
One bug was found.

### Bug: ditto marks in a group's notes lose a target, with no warning
Type this as ditto.csv. A group's later rows may leave `lessons` empty, and `note` is a column of
the coach's own, as in example/targets.csv.

    group,target,place,lessons,note
    final stops,p,final,6,release it
    final stops,k,final,,"
    final stops,t,final,,"

Then run `tmp/main example/tamino.csv ditto.csv --minutes 0.75 --effort 24`.

**The right answer** is exit code 2 and "row 3: a quotation mark joins this row to the ones below
it". NOTES.md says that a quoted cell that looks like the end of its row and the start of another is
refused, so that ditto marks can't hide rows. The same file with `6` in every row is refused so.

**What it did:** it exited with 0 and said "Every target is in as many lessons as requested", but
the row for `t` was gone. No final `t` is counted or marked, as in `ʃ t a r [k] / ɪ s t / n ɪ ç t`,
and the summary has no row for it. The group is sung 10 times, against 83 without the ditto marks.
A row is lost in the same way with tabs between the cells, or with `note` as the first column.

### For the owner to decide
README.md or NOTES.md allows each of these. Each was tried, and can mislead a coach.
- **Other punctuation hides a sound.** `ç…`, `ç—`, `(ç)` and `ə'ç` aren't counted or marked as `ç`,
  though `əˈç` is. There's no hint if the role has a plain `ç` anywhere.
- **Some ends of words aren't seen.** The `t` isn't final in `t || d`, `t| d`, `t, d` or `t ! / d`.
- **Slashes around a whole transcription count as word breaks.** With phrases typed as
  `/ɪ ç f yː l/`, places aren't refused, and each phrase is one word. So the `ç` of "ich" is medial.
- **A misnamed optional column is ignored.** With `position` for `place`, a final `ç` is every `ç`.
- **A target's stress is dropped.** `ˈa` counts unstressed `a` too, and is just printed as `[a]`.
- **Only a length mark is refused when it's parted from its sound.** `t ʰ` and `e ˑ` count as plain
  `t` and `e`, and an `ɔ` with a space before its tilde as plain `ɔ`.
- **A decimal comma can pass for a list.** `--lessons 2 --minutes 2,5` gives 2 minutes and 5.

### What was tried, and was right
- 1,500 new drawn roles with places, groups, rests and unequal limits, through test/checker.py. Each
  had the best coverage that trying every plan could find.
- The example at 90 settings of minutes, effort and rest. More room never gave worse coverage.
- Rests that fit exactly or miss by a millisecond, an effort of 0, 23 spellings of `--rest`, and the
  largest numbers for times, efforts and requests.
- A byte-order mark, CR LF, lone CRs, UTF-16, blank rows, line breaks in cells, stray quotes in the
  role, a table pasted twice, a file cut off inside quotes, a link, and odd spaces and accents. Each
  was read properly or refused.
- Roles of up to 3,000 phrases, and up to 1,156 targets, which took about 10 s at most for six
  lessons. With 34 targets that each asked for all of 1,000 lessons it took 76 s, which isn't
  counted as a bug, since no coach has such a course.

## 2027-01-08, a second review, at f1a5153
One more bug was found. It's like the one above, which is still open, but it's in the role.

### Bug: ditto marks hide a blank row, so an excerpt runs across someone else's music
Type this as cut.csv. Row 4 is the blank row where someone else sings, and the coach's note holds
for it too.

    scene,seconds,effort,sounds,note
    Duet,4,3,ɪ ç,often cut
    ,4,3,d ɪ ç,"
    ,,,,"
    ,4,3,m ɪ ç,

Give ich.csv the two lines `target,lessons` and `ç,1`. Then run
`tmp/main cut.csv ich.csv --lessons 1 --minutes 1 --effort 20`.

**The right answer** is exit code 2 and "row 3: a quotation mark joins this row to the ones below
it", as it is when row 4 is a phrase. NOTES.md says that such a cell is refused, and README.md says
that an excerpt never crosses a blank row, which may have a note. Without the ditto marks there are
two excerpts, "rows 2-3" and "row 5".

**What it did:** it exited with 0, and printed all three phrases as one excerpt, "Duet (rows 2-4)".
The break was gone, and row 5 was called row 4. Tabs between the cells do the same. Ditto marks on
two blank rows in a row keep the break, but the rows below them are numbered one too low.

### For the owner to decide
Each of these was tried, and is allowed by README.md or NOTES.md, or could be read so.
- **A spreadsheet's own note can be refused.** In `target,lessons,note`, a properly quoted note of
  two lines, `worst in bars` and `12, 14, 20`, gets "a quotation mark joins this row to the ones
  below it". The coach typed no quotation mark, and other columns are said to be ignored.
- **A typed comma can cut a transcription short.** Under `scene,seconds,effort,sounds,note`, the row
  `Aria,4,3,j aː, ɪ ç` has `ɪ ç` as its note, so "The role never has it". This takes a row that also
  leaves off its last cell. README.md asks for quotes only around a semicolon.
- **A tie has one spelling.** `t͜s`, `ʦ` and `ts` aren't counted as `t͡s`. If `‿` is used as a tie, as
  in `m a‿ɪ n`, it ends a word, and that `a` is final.
- **A list in one cell is a sequence.** The target `t/d` is `t d`, and `p, t, k` is `p t k`.
- **A line that the score repeats is a new phrase each time.** With "Ich nicht" in three rows, it was
  the only excerpt in each of three lessons, though three other phrases with `ç` would have fitted.
- **An excerpt may bridge several phrases with no target,** where NOTES.md speaks of "one". Ask the
  example for `x`, `ʏ`, `øː`, `p͡f` and `yː` in two lessons each, at 2 minutes and effort 50. Rows
  4-7 are then set whole, at an effort of 16, for one `p͡f` and one `x`.

### What was tried, and was right
- The sheets without `--rest`, against a build of a80ff84, from before rests. They were the same at
  200 drawn settings on the example. The 23 given cases pass too.
- 1,040 roles built around a plan that meets every request, in 3 to 20 lessons, with and without
  rests, through test/checker.py. Their order was checked by matching, so also beyond six lessons.
  The search missed the plan in 23, all among the 240 tightest, and each time said that it had
  stopped early. It never wrongly said that no plan was better.
- 160 drawn lists of targets on the example, under tight limits. Asking for more lessons never cost a
  target its only one. Shuffling the list changed the coverage in three, and those said that the
  search had stopped.
- Lessons of 20 to 45 minutes, and courses of 30 to 52 lessons, on roles of 12 to 3,000 phrases. The
  slowest took 27 s, with 3,000 phrases and 145 targets.
- Input from pipes, the sheets piped back in, swapped files, a folder, a file name that isn't UTF-8,
  Windows-1252, a full disk and a closed output. Also blank lines above the headings, decimal commas,
  spaces before quotes, and `"` as a stress mark. Each was read properly, refused or reported.
