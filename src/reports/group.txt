Lesson 1 of 2
=============
Singing time 0:04 of 1:00, effort 5 of 9
Targets: {final stops} ×1
Different targets per excerpt: 1.0

1. C (row 4)
   0:04, effort 5. Targets: {final stops} ×1
       m ɪ [t] / ˈiː r ə m


Lesson 2 of 2
=============
Singing time 0:04 of 1:00, effort 5 of 9
Targets: {final stops} ×3, [r] (initial) ×1
Different targets per excerpt: 2.0

1. B (row 3)
   0:04, effort 5. Targets: {final stops} ×3, [r] (initial) ×1
       [r] aʊ [p] / ʊ n [t] / t oː [t]


Summary
=======
Target         Asked  Given  Times sung  In lessons
{final stops}      2      2           4  1 2
  [p] (final)      -      1           1  2
  [t] (final)      -      2           3  1 2
  [k] (final)      -      0           0  none
[r] (initial)      2      1           1  2


Short
=====
[r] (initial) is in 1 of 2 lessons. The role has it in only 1 phrase.
