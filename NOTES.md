# Notes

## Open questions about the spec
- **May a phrase come back in a later lesson?** Taken as no. If it could, one phrase would supply any
  number of lessons, and a role could hardly fail to supply a target "often enough".
- **What is a lesson's effort?** Taken as the sum of its phrases' ratings, so a rating stands for
  the whole phrase, and already allows for its length.
- **Do a lesson's minutes allow for repeats and talk?** Taken as no. They're singing time, with
  each excerpt sung once.
- **Is the requested number of lessons exact?** Taken as a least number, since a common sound turns
  up in passages that were chosen for another.
- **May a lesson be cut down to keep the order?** Taken as no. With unequal limits, only whole
  lessons are moved. So on the example, `--minutes 0.5,0.5,0.5,1,1,1 --effort 30` has a third lesson
  with 3.0 different targets per excerpt before ones with 2.6 and 2.8, which are too long to go
  third. Such dips are common: the example had one in 76 of 200 runs with minutes drawn from 0.5 to
  2, and the largest was 1.2. Leaving out some passages could avoid them, but gives less practice.
- **Is one request met in full worth more than several nearly met?** Taken as yes, once every target
  has a lesson. So two targets that each ask for three of four places get three and one. The
  alternative is two each, with both reported short.
- **Should symbols that look alike match?** Taken as no. So on the example, which has the IPA's `ɡ`,
  a target typed as `g` gets "The role never has it", with no hint. The same goes for `e:` and `eː`.
  If a role mixes the two, one kind isn't counted, and nothing says so. They could be folded or
  refused.
- **Is other punctuation part of a symbol?** Taken as yes, since some alphabets use `!`, `?` and `'`
  for sounds. So `ç!` and `'ç` aren't counted as `ç`, and there's only a hint if the role has no
  plain `ç` at all. They could be marks, as the comma is.
- **May a target ask for stress or a word break?** Taken as no. Its marks are dropped, so `ˈa` is
  every `a`, and `t / t` is every `t t`. Such a target could be matched as written, or refused.

## Rules that must always hold
1. No lesson takes more minutes or more effort than I allowed it.
2. Every excerpt is an unbroken run of whole phrases from one scene, and no phrase is set twice.
3. A target is counted and marked wherever its whole symbols stand in a row, and nowhere else.
4. Each target is in as many separate lessons as I asked for, or I'm told that it's short.
5. I'm never told that nothing better is possible when a better plan exists.
6. The work goes from isolated difficulties to crowded ones.
   With unequal limits, the order of the lessons gives way to rule 1, but only where a limit forces
   it: the work only gets easier if it does in every order of these lessons that fits.

## Other rules
- Occurrences may overlap, so `a a` is in `a a a` twice. Targets that overlap share one pair of
  brackets on the sheet, and each is still counted.
- An accent matches whether it's typed as one character or two. Nothing else is folded.
- A transcription with a square bracket or an invisible character is refused, and so is a target
  that's listed twice.
- A quoted cell may have line breaks, but one that looks like the end of its row and the start of
  another is refused. Typed quotation marks and ditto marks would otherwise hide rows.
- Seconds and minutes are above 0, with a decimal point and at most three decimals.
- A target that asks for more lessons than there are is reported short, and isn't refused.
- An excerpt begins and ends on a phrase with a target, but may bridge one that has none.
- Among excerpts or lessons with equally many different targets, the denser goes later.
- Meeting the requests comes before isolation, so under tight limits even the first lesson may be
  crowded.
- If the role runs out, a lesson stays empty, and its sheet says so. No plan leaves fewer empty.
- The same files and options always give the same sheets.
