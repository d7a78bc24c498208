# Notes

## Rules that must always hold
1. No lesson takes more minutes or more effort than I allowed it. Its minutes include its rests.
2. Every excerpt is an unbroken run of whole phrases from one scene, and no phrase is set twice.
3. A target is counted and marked wherever its whole symbols stand in a row in the place that I
   asked for, and nowhere else.
4. Each target or group is in as many separate lessons as I asked for, or I'm told that it's short.
5. I'm never told that nothing better is possible when a better plan exists.
6. The work goes from isolated difficulties to crowded ones.
   With unequal limits, the order of the lessons gives way to rule 1, but only where a limit forces
   it: the work only gets easier if it does in every order of these lessons that fits.
7. Typing `g` for `ɡ`, `:` for `ː` or `…` for `...`, or putting apostrophes before or `! ? ; – —`
   after a symbol that has a letter, changes no count, no choice of passages and no shortfall.
8. A transcription on a sheet keeps the letters and marks that I typed.
9. A group counts each stretch of symbols once, however many of its members match it.
10. Every excerpt is followed by its full rest: its effort times the seconds that I gave.
11. The time at the top of a sheet is exactly its excerpts and their rests added up.
12. Typed quotation marks never hide a row that has all its cells: it's read, or the file is
    refused. The exception is a ditto mark in a row that's short of cells, which can still join it
    to the next.
13. No excerpt has two phrases in a row without a target.

## Other rules
- No phrase comes back in a later lesson.
- A lesson's effort is the sum of its phrases' ratings, so a rating already allows for the phrase's
  length. Its minutes are each excerpt sung once, and the rest after each.
- A phrase fits a lesson only if its rest does too, so a rest is never shortened to make room. The
  reasons for short targets, empty lessons and the order of the lessons all go by that.
- Passages are chosen by the practice that they give for their time with rest. Density, which only
  breaks ties in the order, goes by the singing alone.
- The requested number of lessons is a least number.
- A lesson isn't cut down to keep the order. Only whole lessons are moved, so unequal limits may
  force a dip in the different targets per excerpt.
- Once every target has a lesson, one request met in full is worth more than several nearly met. So
  two targets that each ask for three of four places get three and one.
- A target's marks are dropped, so `ˈa` is every `a`, and `t / t` is every `t t`. Only its `place`
  says where in a word it has to be.
- A `!`, dash or `'` that another mark parts from its symbol, as in `t...!`, `t…—` or `'ˈç`, is a
  symbol of its own, like the glottal stop in `ə.?`. So a sequence doesn't run across it, and that
  `t` isn't final.
- A parted diacritic is only refused if README.md lists it, so `t ʲː` and `t ⁿ` are accepted, and
  count as plain `t`.
- A pause ends a word only if it's the whole symbol `|` or `‖`, so `||` and `t|` don't.
- A target with a place is refused if no phrase has `/` or `‿`, even if the role has pauses. The
  message names the first row with a place, once the targets have no other mistake.
- Capitals tell two groups' names apart. Spare spaces don't, and nor does how an accent is typed.
- A group with one member is still a group, and has its member's row in the summary.
- Occurrences may overlap, so `a a` is in `a a a` twice. Targets that overlap share one pair of
  brackets on the sheet, and each is still counted.
- An accent matches whether it's typed as one character or two, and is printed as one where
  Unicode has one. A `g` with an accent, such as `ǧ`, is the same as `ɡ` with that accent.
- A transcription with a square bracket or an invisible character is refused. So are the same symbols
  and place twice in one group, or twice outside groups.
- Seconds and minutes are above 0, with a decimal point and at most three decimals.
- An option that's given twice takes its last value, and that includes `--rest`.
- A target that asks for more lessons than there are is reported short, and isn't refused.
- An excerpt begins and ends on a phrase with a target.
- Among excerpts or lessons with equally many different targets, the denser goes later.
- Meeting the requests comes before isolation, so under tight limits even the first lesson may be
  crowded.
- If the role runs out, a lesson stays empty, and its sheet says so. No plan leaves fewer empty.
- The same files and options always give the same sheets.
