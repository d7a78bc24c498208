Lesson 1 of 1
=============
Time 1:00 of 1:00 with 0:56 of rest, effort 4 of 20
Targets: [ç] ×1
Different targets per excerpt: 1.0

1. A (row 2)
   0:04, effort 4. Targets: [ç] ×1
       ɪ [ç]
   Rest 0:56


Summary
=======
Target  Asked  Given  Times sung  In lessons
[ç]         1      1           1  1
[x]         1      0           0  none


Short
=====
[x] is in 0 of 1 lesson. The role has it in 1 phrase, but no more can fit a lesson's limits.
