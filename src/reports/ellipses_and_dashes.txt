Lesson 1 of 1
=============
Singing time 0:04 of 1:00, effort 3 of 20
Targets: [ç] ×6, [ç t] ×1
Different targets per excerpt: 2.0

1. A (row 2)
   0:04, effort 3. Targets: [ç] ×6, [ç t] ×1
       ɪ [ç]… / d ɪ [ç]— / m ɪ [ç]!– / …[ç] iː / ɪ [ç] — t a / ɪ [ç…t] a / tʰ a ʰt


Summary
=======
Target  Asked  Given  Times sung  In lessons
[ç]         1      1           6  1
[ç t]       1      1           1  1


Every target is in as many lessons as requested.
