.readout {
  display: flex;
  align-items: center;
  justify-content: space-between;
  gap: 0.75rem;
  min-height: 2.75rem;
  padding: 0.25rem 1.25rem;
  border-top: 1px solid var(--border);
}

p { display: flex; flex-wrap: wrap; align-items: baseline; gap: 0.35rem; margin: 0; font-size: 0.85rem }
strong { margin-right: 0.25rem; font: 600 1.1rem var(--font-heading) }

.keys { margin-left: auto }
.label { padding: 0.05rem 0.5rem; border-radius: 1rem; background: color-mix(in srgb, currentColor 12%, transparent) }
.of-rows { color: var(--rows) }
.of-columns { color: var(--columns) }

@media (width < 52rem) {
  .readout:not(:has(.label)) { display: none }
}
