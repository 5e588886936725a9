.proofs { display: flex; flex-direction: column; min-width: 0; min-height: 0 }

header {
  display: flex;
  flex-wrap: wrap;
  align-items: center;
  justify-content: space-between;
  gap: 0.5rem 1rem;
  padding: 0.6rem 1.25rem;
  border-bottom: 1px solid var(--border);
}

.verdict { display: grid; flex: 1; grid-template-columns: auto 1fr; align-items: center; column-gap: 0.7rem; color: var(--unfit) }
.verdict.fits { color: var(--fit) }
.verdict :global(svg) { grid-row: span 2; width: 1.7rem; height: 1.7rem }
.verdict strong { font: 600 1.2rem/1.25 var(--font-heading) }
.verdict span { color: var(--muted-foreground); font-size: 0.85rem; overflow-wrap: anywhere }

.held-back { display: block; flex: none; max-height: 5.5rem; margin: 0.5rem 1.25rem; overflow-y: auto; overflow-wrap: anywhere }
.held-back p { margin: 0 }

.desk { flex: 1; overflow: auto; container-type: inline-size; background: var(--desk); outline-offset: -2px }

/* --scale is the size on screen of a thousandth of an em. Pages fill the desk's width, but a
   table that runs far off its page is scrolled, so that it can still be read. */
.pages {
  --across: 1;
  --scale: clamp(var(--least-scale, 0px), (100cqw - 3.6rem) / var(--across) / var(--widest), 0.016px);
  display: grid;
  grid-template-columns: repeat(var(--across), auto);
  gap: 1.5rem 0.5rem;
  width: max-content;
  margin-inline: auto;
  padding: 1.5rem;
}

.undrawn { position: sticky; left: 0; padding: 0 1.5rem 1.5rem }

.pages.too-wide { --least-scale: 0.0075px }
.pages.close-up { --scale: 0.021px }

@container (width > 52rem) {
  .pages.two-up { --across: 2 }
}

@media screen and (width < 52rem) {
  header { flex-wrap: nowrap; padding: 0.4rem 0.75rem }
  .verdict :global(svg) { display: none }
  .verdict { grid-template-columns: 1fr }
  .verdict strong { font-size: 1.05rem }
  .verdict span { font-size: 0.75rem; line-height: 1.2 }
  .pages.too-wide:not(.close-up) { --least-scale: 0.004px }
}

/* A table that doesn't fit is never printed, even from the browser's own menu. */
@media print {
  .proofs, .desk, .pages { display: block; margin: 0; padding: 0; overflow: visible; container-type: normal; background: none; outline: none }
  .unfit .desk { display: none }
}
