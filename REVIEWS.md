# Reviews

## 2027-01-08, at 73356b1
One bug was found.

### Bug: ditto marks in a group's notes lose a target, with no warning
Type this as ditto.csv. A group's later rows may leave `lessons` empty, and `note` is a column of
the coach's own, as in example/targets.csv.

    group,target,place,lessons,note
    final stops,p,final,6,release it
    final stops,k,final,,"
    final stops,t,final,,"

Then run `tmp/main example/tamino.csv ditto.csv --minutes 0.75 --effort 24`.

**The right answer** is exit code 2 and "row 3: a quotation mark joins this row to the ones below
it". NOTES.md says that a quoted cell that looks like the end of its row and the start of another is
refused, so that ditto marks can't hide rows. The same file with `6` in every row is refused so.

**What it did:** it exited with 0 and said "Every target is in as many lessons as requested", but
the row for `t` was gone. No final `t` is counted or marked, as in `ʃ t a r [k] / ɪ s t / n ɪ ç t`,
and the summary has no row for it. The group is sung 10 times, against 83 without the ditto marks.
A row is lost in the same way with tabs between the cells, or with `note` as the first column.

### For the owner to decide
README.md or NOTES.md allows each of these. Each was tried, and can mislead a coach.
- **Other punctuation hides a sound.** `ç…`, `ç—`, `(ç)` and `ə'ç` aren't counted or marked as `ç`,
  though `əˈç` is. There's no hint if the role has a plain `ç` anywhere.
- **Some ends of words aren't seen.** The `t` isn't final in `t || d`, `t| d`, `t, d` or `t ! / d`.
- **Slashes around a whole transcription count as word breaks.** With phrases typed as
  `/ɪ ç f yː l/`, places aren't refused, and each phrase is one word. So the `ç` of "ich" is medial.
- **A misnamed optional column is ignored.** With `position` for `place`, a final `ç` is every `ç`.
- **A target's stress is dropped.** `ˈa` counts unstressed `a` too, and is just printed as `[a]`.
- **Only a length mark is refused when it's parted from its sound.** `t ʰ` and `e ˑ` count as plain
  `t` and `e`, and an `ɔ` with a space before its tilde as plain `ɔ`.
- **A decimal comma can pass for a list.** `--lessons 2 --minutes 2,5` gives 2 minutes and 5.

### What was tried, and was right
- 1,500 new drawn roles with places, groups, rests and unequal limits, through test/checker.py. Each
  had the best coverage that trying every plan could find.
- The example at 90 settings of minutes, effort and rest. More room never gave worse coverage.
- Rests that fit exactly or miss by a millisecond, an effort of 0, 23 spellings of `--rest`, and the
  largest numbers for times, efforts and requests.
- A byte-order mark, CR LF, lone CRs, UTF-16, blank rows, line breaks in cells, stray quotes in the
  role, a table pasted twice, a file cut off inside quotes, a link, and odd spaces and accents. Each
  was read properly or refused.
- Roles of up to 3,000 phrases, and up to 1,156 targets, which took about 10 s at most for six
  lessons. With 34 targets that each asked for all of 1,000 lessons it took 76 s, which isn't
  counted as a bug, since no coach has such a course.
