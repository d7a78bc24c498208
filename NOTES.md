# Notes

## Open questions about the spec
- **May a phrase come back in a later lesson?** Taken as no. If it could, one phrase would supply any
  number of lessons, and a role could hardly fail to supply a target "often enough".
- **What is a lesson's effort?** Taken as the sum of its phrases' ratings, so a rating stands for
  the whole phrase, and already allows for its length.
- **Do a lesson's minutes allow for repeats and talk?** Taken as no. They're singing time, with
  each excerpt sung once.
- **Is the requested number of lessons exact?** Taken as a least number, since a common sound turns
  up in passages that were chosen for another.

## Rules that must always hold
1. No lesson takes more minutes or more effort than I allowed it.
2. Every excerpt is an unbroken run of whole phrases from one scene, and no phrase is set twice.
3. A target is counted and marked wherever its whole symbols stand in a row, and nowhere else.
4. Each target is in as many separate lessons as I asked for, or I'm told that it's short.
5. I'm never told that nothing better is possible when a better plan exists.
6. The work goes from isolated difficulties to crowded ones.
