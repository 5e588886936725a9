167 ⁄
220 |¦
250 ,.·
278 '/\ilìíîïĩīĭįıĺļłſії
281 ′
300 ª²³¹
310 ΐίιϊ
330 º
333 !()-:;[]`fjt¡¨´¸ĵţŧț·ј‐‑‘’‚‛‹›‾
348 ⁿ
350 •
375 ℓ
389 IsÌÍÎÏĨĪĬĮİśŝşšșΙΪІЇѕґ
394 {}
396 ŀ
400 °
402 з
413 ζ
422 ς
427 έε
432 эє
444 cerzçèéêëćĉċčēĕėęěŕŗřźżžесѐё
446 ξ
447 ν
454 гѓ
461 τ
462 χ
468 γ
469 ľ
491 λт
500 #$*0123456789?J_agovxy¢£¤¥§«¯»¿àáâãäåðòóôõöøýÿāăąĝğġģĴōŏőŷƒǻǿοόЈабоухў–‗“”„†‡₣₤€
506 д
519 ΰδυϋύ
520 ~Ґ
521 ť
522 Ίθ
527 β
528 З
529 ь
535 ρ
537 ђ
540 ¶в
541 я
544 σ
548 π
549 ±÷≈≠≤≥
552 ĳ″
555 "κ
556 SbdhknpqußñùúûüþđĥħķĸńņňŋŚŜŞŠũūŭůűųȘЅрћ
558 άα
561 л
564 ч
567 μ
568 ήη
570 +<=>¬×−
576 µийкнпцќѝџ
581 ^
583 ъ
604 ‼
611 FPÞΡР
624 φ
627 Δ
636 ΓЃГ
654 Σ
661 БЬ
667 BELTZÈÉÊËĒĔĖĘĚĹĻĽĿŁŢŤŦŹŻŽȚΒΕΖΤЀЁВЕТ
677 Ξ
678 ЄЭ
681 м
688 ψД
692 ф
717 Λ
722 ACDNRUVXYwÀÁÂÃÄÅÇÐÑÙÚÛÜÝæĀĂĄĆĈĊČĎĐŃŅŇœŔŖŘŨŪŬŮŰŲŵŶŸǺǽΆΑΝΥΧΫАСХЯ
725 ЌКж
729 ŉ
731 ωώ
733 ď
734 ЎУЧ
745 Л
747 ©®
750 ¼½¾
764 ю
765 Ъ
769 Ŋ
778 GHKOQÒÓÔÕÖØĜĞĠĢĤĦĶŌŎŐǾΌΗΘΚΟΠЍЏИЙНОПЦ
780 Ψљ
781 ы
797 њ
799 Έ
800 ЂЋ
801 ΏΩ
823 Ĳ
829 Φ
833 &m℅
844 шщ
859 Ф
865 Ύ
909 Ή
930 @
944 MΜМ
969 ₧
982 Ы
989 Ж
1000 %WÆŒŴǼ—―…‰™
1002 Њ
1003 Љ
1005 №
1098 ШЩ
1126 Ю
