Lesson 1 of 2
=============
Time 0:03 of 1:00 with 0:00 of rest, effort 0 of 9
Targets: [ç] ×1
Different targets per excerpt: 1.0

1. A (row 2)
   0:03, effort 0. Targets: [ç] ×1
       m ɪ [ç]


Lesson 2 of 2
=============
No passage with a target is left that fits.


Summary
=======
Target  Asked  Given  Times sung  In lessons
[ç]         1      1           1  1


Every target is in as many lessons as requested.
