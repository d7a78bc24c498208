Lesson 1 of 1
=============
Time 0:15 of 2:00 with 0:06 of rest, effort 4 of 20
Targets: [ç] ×3
Different targets per excerpt: 1.0

1. A (rows 2-3)
   0:09, effort 4. Targets: [ç] ×3
     ich
       ɪ [ç]
     dich nicht
       d ɪ [ç] / n ɪ [ç] t
   Rest 0:06


Summary
=======
Target  Asked  Given  Times sung  In lessons
[ç]         1      1           3  1


Every target is in as many lessons as requested.
