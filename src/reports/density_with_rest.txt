Lesson 1 of 1
=============
Time 0:23 of 2:00 with 0:15 of rest, effort 5 of 20
Targets: [ç] ×2
Different targets per excerpt: 1.0

1. B (row 3)
   0:06, effort 0. Targets: [ç] ×1
       d ɪ [ç]

2. A (row 2)
   0:02, effort 5. Targets: [ç] ×1
       ɪ [ç]
   Rest 0:15


Summary
=======
Target  Asked  Given  Times sung  In lessons
[ç]         1      1           2  1


Every target is in as many lessons as requested.
