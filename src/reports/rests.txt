Lesson 1 of 1
=============
Time 0:28 of 2:00 with 0:16 of rest, effort 8 of 20
Targets: [ç] ×2, [x] ×1
Different targets per excerpt: 1.5

1. A (row 2)
   0:04, effort 3. Targets: [ç] ×1
       ɪ [ç]
   Rest 0:06

2. B (row 3)
   0:08, effort 5. Targets: [ç] ×1, [x] ×1
       d ɔ [x] / n ɪ [ç] t
   Rest 0:10


Summary
=======
Target  Asked  Given  Times sung  In lessons
[ç]         1      1           2  1
[x]         1      1           1  1


Every target is in as many lessons as requested.
