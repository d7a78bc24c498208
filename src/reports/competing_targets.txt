Lesson 1 of 1
=============
Singing time 0:04 of 1:00, effort 5 of 5
Targets: [ç] ×1, [x] ×1
Different targets per excerpt: 2.0

1. A (row 2)
   0:04, effort 5. Targets: [ç] ×1, [x] ×1
       d ɔ [x] / n ɪ [ç] t


Summary
=======
Target  Asked  Given  Times sung  In lessons
[ç]         2      1           1  1
[x]         1      1           1  1
[yː]        1      0           0  none
[øː]        1      0           0  none


Short
=====
[ç] is in 1 of 2 lessons. The course has only 1 lesson.
[yː] is in 0 of 1 lesson. On its own it could be in 1, but it competes with the other targets.
[øː] is in 0 of 1 lesson. The role has it in 1 phrase, but no more can fit a lesson's limits.

No plan within these limits covers the targets better overall.
