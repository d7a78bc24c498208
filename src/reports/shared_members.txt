Lesson 1 of 1
=============
Singing time 0:04 of 1:00, effort 1 of 9
Targets: {ich} ×3, {edges} ×2, [ç] ×2
Different targets per excerpt: 3.0

1. A (row 2)
   0:04, effort 1. Targets: {ich} ×3, {edges} ×2, [ç] ×2
       ɪ [ç] / n ɪ [ç t] / [oː]


Summary
=======
Target            Asked  Given  Times sung  In lessons
{ich}                 1      1           3  1
  [ç]                 -      1           2  1
  [ç] (final)         -      1           1  1
  [ç t]               -      1           1  1
{edges}               1      1           2  1
  [oː] (initial)      -      1           1  1
  [o:] (final)        -      1           1  1
  [ç] (final)         -      1           1  1
[ç]                   1      1           2  1


Every target is in as many lessons as requested.
