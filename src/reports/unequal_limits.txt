Lesson 1 of 2
=============
Singing time 0:20 of 0:30, effort 4 of 9
Targets: [ç] ×1, [x] ×1
Different targets per excerpt: 2.0

1. Aria, from bar 3 (row 2)
   0:20, effort 4. Targets: [ç] ×1, [x] ×1
       d ɔ [x] / n ɪ [ç] t


Lesson 2 of 2
=============
Singing time 0:05 of 0:06, effort 2 of 2
Targets: [ç] ×1
Different targets per excerpt: 1.0

1. Duet, from bar 41 (row 3)
   0:05, effort 2. Targets: [ç] ×1
       ɪ [ç]


Summary
=======
Target  Asked  Given  Times sung  In lessons
[ç]         2      2           2  1 2
[x]         1      1           1  1


Every target is in as many lessons as requested.
