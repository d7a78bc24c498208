Lesson 1 of 1
=============
Singing time 0:09 of 1:00, effort 7 of 20
Targets: [ç] ×4
Different targets per excerpt: 1.0

1. A (rows 2-4)
   0:09, effort 7. Targets: [ç] ×4
     Ich, ich nicht
       ɪ [ç] / ɪ [ç] / n ɪ [ç] t
     ja
       j aː
     dich
       d ɪ [ç]


Summary
=======
Target  Asked  Given  Times sung  In lessons
[ç]         1      1           4  1


Every target is in as many lessons as requested.
