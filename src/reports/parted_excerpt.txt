Lesson 1 of 1
=============
Singing time 0:08 of 1:00, effort 6 of 20
Targets: [ç] ×3
Different targets per excerpt: 1.0

1. A (row 5)
   0:04, effort 3. Targets: [ç] ×1
       d ɪ [ç]

2. A (row 2)
   0:04, effort 3. Targets: [ç] ×2
       ɪ [ç] / n ɪ [ç] t


Summary
=======
Target  Asked  Given  Times sung  In lessons
[ç]         1      1           3  1


Every target is in as many lessons as requested.
