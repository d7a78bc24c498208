Lesson 1 of 1
=============
Singing time 0:07.5 of 1:00, effort 5 of 20
Targets: [ç] ×3
Different targets per excerpt: 1.0

1. Duet (row 2)
   0:04.5, effort 3. Targets: [ç] ×1
     Ach, ich
       a x, ɪ [ç]

2. Duet (row 4)
   0:03, effort 2. Targets: [ç] ×2
     dich; mich
       d ɪ [ç]; / m ɪ [ç]


Summary
=======
Target  Asked  Given  Times sung  In lessons
[ç]         1      1           3  1


Every target is in as many lessons as requested.
