167 ⁄
180 '
200 |¦
219 ′
250 ,.·
269 ΐίιϊ
276 ª
278 /:;\ijltìíîïĩīĭįıĵĺļłţŧſț·іїј
300 ²³¹
310 º
315 ⁿ
333 !()-I[]`fr¡¨´¸ÌÍÎÏĨĪĬĮİŕŗřΙΪІЇ‐‑‘’‚‛‹›‾
344 ŀ
350 •
351 ґ
389 JsĴśŝşšșЈѕ
395 з
396 ς
400 °
402 τ
406 ľ
408 "
410 гѓ
411 Ί
414 ζ
417 ″
420 έε
427 ť
429 эє
437 т
442 γ
444 ?acez¿àáâãäåçèéêëāăąćĉċčēĕėęěźżžǻχаесѐё“”„
446 ξ
450 Ґ
452 ν
453 ¶
456 ь
460 я
469 ^
471 δ
472 в
479 θℓ
480 {}
483 ђ
485 λ
486 кќ
495 ŋΰυϋύ
499 ρл
500 #$*0123456789_bdghknopquvxy¢£¤¥§«¯»ßðñòóôõöøùúûüýþÿđĝğġģĥħķĸńņňōŏőũūŭůűųŷƒǿοόорухћў–‗†‡₣₤€
501 З
503 ч
504 κ
505 π
509 βбд
517 ъ
523 ήη
524 άα
535 ийнпцѝџ
536 μ
539 σ
541 ~
549 ±÷≈≠≤≥
552 ĳ
556 FPSÞŚŜŞŠȘΡЅР
564 +<=>¬×−
573 ‼
574 БЬ
576 µ
577 φ
578 ΓЃГ
582 Σ
604 ŉ
611 ELTZÈÉÊËĒĔĖĘĚĹĻĽĿŁŢŤŦŹŻŽȚΕΖΤЀЁЕТ
626 ψ
633 м
643 ΔΞ
646 ď
648 ф
650 Ч
658 ωώ
660 ЄЭ
667 BCRÇæĆĈĊČŔŖŘǽΒЌВКСЯ
672 ы
678 Л
682 Д
691 ж
694 Έ
702 Ŋ
706 Ъ
708 ĲЎУ
722 ADGHKNOQUVXYwÀÁÂÃÄÅÐÑÒÓÔÕÖØÙÚÛÜÝĀĂĄĎĐĜĞĠĢĤĦĶŃŅŇŌŎŐœŨŪŬŮŰŲŵŶŸǺǾΆΌΑΗΘΚΝΟΠΥΧΫЍЏАИЙНОПХЦ
723 њ
725 Λ
727 љ
731 Φ
738 Ψ
741 Ћ
743 ΏΩ
747 ю
750 ¼½¾
752 Ђ
760 ©®
770 шщ
778 &m
790 Ф
808 Ή
816 Ύ
833 %℅
872 ЉЊЫ
889 MÆŒǼΜМ
896 Ж
921 @
944 WŴ
954 №
969 ₧
980 ™
1000 —―…‰
1009 ШЩ
1028 Ю
