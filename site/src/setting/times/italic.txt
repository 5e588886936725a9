167 ⁄
214 '
219 ′
250 ,.·
275 |¦
276 ª
278 /\fijltìíîïĩīĭįıĵĺļłţŧſțΐίιϊіїј
300 ²³¹
310 º
315 ґⁿ
323 ŀ
333 !()-:;I`¨´¸ÌÍÎÏĨĪĬĮİ·ΙΪІЇ‐‑‘’‚‛‹›‾
350 •
358 τ
364 ľť
377 ѓ
389 []rsz¡ŕŗřśŝşšźżžșѕ
390 гз
394 έγε
400 {}°
402 Ί
405 ζ
406 ς
417 ″ℓ
420 "
422 ^
428 ξ
433 λ
434 в
436 лє
440 χҐ
441 э
444 JcekvxyçèéêëýÿćĉċčēĕėęěĴķĸŷνЈесухѐёў
455 ь
459 ΰυϋύ
465 δя
468 кќ
477 ч
479 ђ
480 κρ
482 ŋ
491 θ
493 σ
495 З
496 ήηн
498 β
500 #$*0123456789?S_abdghnopqu¢£¤¥§«¯»¿ßàáâãäåðñòóôõöøùúûüþāăąđĝğġģĥħĳńņňōŏőŚŜŞŠũūŭůűųƒǻǿȘοόЅаийопрцћџ–‗†‡₣₤€
501 π
502 μ
503 б
506 д
519 ъ
523 ¶
525 άα
541 ~
549 ±÷≈≠≤≥
553 φ
556 LTYZÝĹĻĽĿŁŢŤŦŶŸŹŻŽȚΖΤΥΫТ“”„
569 ΓЃГ
573 ‼
576 µ
577 ŉ
578 ѝ
587 Δ
590 БЬ
594 Σ
604 Λ
608 ď
611 ABEFPRVXÀÁÂÃÄÅÈÉÊËÞĀĂĄĒĔĖĘĚŔŖŘǺΆΑΒΕΡΧЀЁАВЕРХ
621 ψ
636 Д
638 м
639 Ξ
655 Э
657 Я
660 Ύ
664 ЌК
667 CKNwÇÑæĆĈĊČĶŃŅŇœŵǽΚΝС
669 Є
673 ЎУ
675 +<=>¬×−
676 Ъ
677 Лы
679 Έљ
689 Ч
696 Ŋ
698 ώ
703 Ψ
705 ю
706 ω
710 ф
712 њ
722 DGHOQUmÐÒÓÔÕÖØÙÚÛÜĎĐĜĞĠĢĤĦŌŎŐŨŪŬŮŰŲǾΌΗΘΟΠЍЏИЙНОПЦт
723 Ω
726 Ώ
750 ¼½¾Ĳ
755 шщ
760 ©®
761 Φ
778 &
792 Ή
797 Ђ
799 Ћ
804 Ф
833 %MWŴΜМ℅
872 Ы
889 ÆǼ—…
916 Ж
920 @
921 Њ
927 Љ
930 ж
943 №
944 Œ
980 ™
990 ₧
1000 ―‰
1032 Ю
1043 ШЩ
