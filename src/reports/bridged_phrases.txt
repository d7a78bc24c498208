Lesson 1 of 1
=============
Singing time 0:14 of 1:00, effort 9 of 20
Targets: [ç] ×3
Different targets per excerpt: 1.0

1. A (rows 3-7)
   0:14, effort 9. Targets: [ç] ×3
       ɪ [ç]
       j aː
       d ɪ [ç]
       ʊ n t
       m ɪ [ç]


Summary
=======
Target  Asked  Given  Times sung  In lessons
[ç]         1      1           3  1


Every target is in as many lessons as requested.
