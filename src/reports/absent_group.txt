Lesson 1 of 1
=============
Singing time 0:04 of 1:00, effort 1 of 9
Targets: [a] ×1
Different targets per excerpt: 1.0

1. A (row 2)
   0:04, effort 1. Targets: [a] ×1
       [a] / ʃtaɪn


Summary
=======
Target           Asked  Given  Times sung  In lessons
[a]                  1      1           1  1
[ʃ t] (initial)      1      0           0  none
[t aɪ] (medial)      1      0           0  none
{liquids}            1      0           0  none
  [l]                -      0           0  none
  [r] (final)        -      0           0  none
[x] (final)          1      0           0  none


Short
=====
[ʃ t] (initial) is in 0 of 1 lesson. The role never has it. Its symbols are in row 3, but not in that place.
[t aɪ] (medial) is in 0 of 1 lesson. The role never has it. Its letters are in row 2, but not as these whole symbols.
{liquids} is in 0 of 1 lesson. The role never has it. Its symbols are in row 3, but not in that place.
[x] (final) is in 0 of 1 lesson. The role never has it.
