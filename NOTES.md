# Notes

## Rules that must always hold
1. No lesson takes more minutes or more effort than I allowed it. Its minutes include its rests.
2. Every excerpt is an unbroken run of whole phrases from one scene, and no phrase is set twice, in
   the same lesson or a later one.
3. A target is counted and marked wherever its whole symbols stand in a row in the place that I
   asked for, and nowhere else.
4. Each target or group is in at least as many separate lessons as I asked for, or I'm told that
   it's short. So one that asks for more lessons than there are is short, and isn't refused.
5. I'm never told that nothing better is possible when a better plan exists.
6. The work goes from isolated difficulties to crowded ones. Only whole lessons are moved for that,
   and none is cut down. With unequal limits the order gives way to rule 1, but the work only gets
   easier if it does in every order of these lessons that fits.
7. Typing `g` for `ɡ`, `:` for `ː` or `…` for `...`, or putting apostrophes before or `! ? ; – —`
   after a symbol that has a letter, changes no count, no choice of passages and no shortfall.
8. A transcription on a sheet keeps the letters and marks that I typed.
9. A group counts each stretch of symbols once, however many of its members match it.
10. Every excerpt is followed by its full rest: its effort times the seconds that I gave. A rest is
    never shortened to make room, so a phrase fits a lesson only if its rest does too. The reasons
    for short targets, empty lessons and the order of the lessons all go by that.
11. The time at the top of a sheet is exactly its excerpts and their rests added up.
12. Typed quotation marks never hide a row that has all its cells: it's read, or the file is
    refused. The exception is a ditto mark in a row that's short of cells, which can still join it
    to the next.
13. An excerpt begins and ends on a phrase with a target, and never has two phrases in a row
    without one.

## Other rules
- Meeting the requests comes before isolation, so under tight limits even the first lesson may be
  crowded.
- If the role runs out, a lesson stays empty, and its sheet says so.
- Occurrences may overlap, so `a a` is in `a a a` twice. Targets that overlap share one pair of
  brackets on the sheet, and each is still counted.
- An accent matches whether it's typed as one character or two, and is printed as one where
  Unicode has one. A `g` with an accent, such as `ǧ`, is the same as `ɡ` with that accent.
- A transcription with a square bracket or an invisible character is refused.
- When places are refused for lack of `/` or `‿`, pauses don't make up for those. The message names
  the first row with a place, once the targets have no other mistake.
- Capitals tell two groups' names apart. Spare spaces don't, and nor does how an accent is typed.
- A group with one member is still a group, and has its member's row in the summary.
- An option that's given twice takes its last value.
- The same files and options always give the same sheets.
