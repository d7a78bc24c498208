Lesson 1 of 1
=============
Time 1:05.125 of 5:00 with 1:00.625 of rest, effort 5 of 9
Targets: [ç] ×1
Different targets per excerpt: 1.0

1. A (row 2)
   0:04.5, effort 5. Targets: [ç] ×1
       l ɪ [ç] t
   Rest 1:00.625


Summary
=======
Target  Asked  Given  Times sung  In lessons
[ç]         1      1           1  1


Every target is in as many lessons as requested.
