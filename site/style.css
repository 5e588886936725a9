@import "stet/look";

@palette { color: #27557d; gray: warm }

:root {
  --radius: 6px;
  --font-heading: "Iowan Old Style", "Palatino Linotype", Palatino, Georgia, "Liberation Serif", serif;
  --desk: light-dark(#e4dfd4, #2b2925);
  --fit: light-dark(#23703f, #7fcf9a);
  --unfit: light-dark(#bb3218, #ff937d);
  --rows: light-dark(#96620a, #e3b45c);
  --columns: light-dark(#27557d, #8dbbe4);
}

.app { display: flex; flex-direction: column; height: 100dvh }
.app > main { display: grid; flex: 1; grid-template-columns: 23rem minmax(0, 1fr); min-height: 0 }
.app aside { overflow-y: auto; padding: 0.3rem 1.25rem 1.25rem; border-right: 1px solid var(--border) }
.app aside h2 { margin: 0; font-size: 1.05rem; font-weight: 600 }
.app aside [role=tabpanel] { padding-top: 0.8rem }
.pairs { display: grid; grid-template-columns: repeat(2, minmax(0, 1fr)); gap: 0.9rem }
.hint { margin: 0; color: var(--muted-foreground); font-size: 0.85rem; line-height: 1.4 }

.masthead {
  display: flex;
  align-items: center;
  gap: 0.4rem;
  padding: 0.5rem 1.25rem;
  border-bottom: 1px solid var(--border);
}

.masthead h1 { margin: 0 auto 0 0; font-size: 1.35rem; font-weight: 600; letter-spacing: 0 }

/* On a narrow screen the pages are above the tools, so that both can be seen during a drag. */
@media screen and (width < 52rem) {
  .app > main { grid-template: minmax(0, 1fr) minmax(0, 1fr) / minmax(0, 1fr) }
  .app aside { order: 1; border-top: 1px solid var(--border); border-right: 0 }
  .masthead { gap: 0.15rem; padding-inline: 0.75rem }
  .masthead h1 { font-size: 1rem; line-height: 1.1 }
}

/* Only what leads down to the pages is printed, so nothing else has to remember to hide itself. */
@media print {
  .app, .app > main { display: block; height: auto }

  /* Stet keeps room at the foot while it shows a notice, which would add a sheet. */
  body { padding: 0 !important }

  body > :not(.app),
  .app > :not(main),
  .app > main > :not(.proofs),
  .proofs > :not(.desk),
  .desk > :not(.pages) { display: none !important }
}
