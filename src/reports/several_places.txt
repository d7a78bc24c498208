Lesson 1 of 1
=============
Singing time 0:04 of 1:00, effort 1 of 9
Targets: [oː] (initial) ×2, [oː] (final) ×1, [oː] ×3, [s t] (across) ×1, [s t] (medial) ×1, [s t] (initial) ×1
Different targets per excerpt: 6.0

1. A (row 2)
   0:04, effort 1. Targets: [oː] (initial) ×2, [oː] (final) ×1, [oː] ×3, [s t] (across) ×1, [s t] (medial) ×1, [s t] (initial) ×1
       [oː] / d a [s / t] [oː] ɐ / ɪ s t / ˈl ɪ [s t] ɪ ç ‖ ˈ[oː] n ə / [s t] iː l


Summary
=======
Target           Asked  Given  Times sung  In lessons
[oː] (initial)       1      1           2  1
[oː] (final)         1      1           1  1
[oː]                 1      1           3  1
[s t] (across)       1      1           1  1
[s t] (medial)       1      1           1  1
[s t] (initial)      1      1           1  1


Every target is in as many lessons as requested.
