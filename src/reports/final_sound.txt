Lesson 1 of 1
=============
Singing time 0:04 of 1:00, effort 1 of 9
Targets: [t] (final) ×5
Different targets per excerpt: 1.0

1. A (row 2)
   0:04, effort 1. Targets: [t] (final) ×5
       t oː [t] / ˈr ɛ t.ə [t]! / ˈʃ a t.t ə n / ɪ s [t]‿ɛ s / ɡ u: [t] | m ʊ t ɐ / m ɪ [t]


Summary
=======
Target       Asked  Given  Times sung  In lessons
[t] (final)      1      1           5  1


Every target is in as many lessons as requested.
