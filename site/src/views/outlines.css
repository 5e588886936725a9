.outlines { display: grid; gap: 0.6rem }
.outline { --tint: var(--rows); min-width: 0 }
.outline.of-columns { --tint: var(--columns) }

header { display: flex; align-items: center; gap: 0.6rem; min-height: 2rem }
header button { margin-left: auto }
h2 { display: flex; align-items: center; gap: 0.4rem; color: var(--tint) }
.count { color: var(--muted-foreground); font-size: 0.8rem }

.levels {
  display: grid;
  grid-template-columns: minmax(0, 1fr);
  gap: 0.3rem;
  min-height: 3.4rem;
  padding: 0.3rem;
  border-radius: calc(var(--radius) + 3px);
  background: color-mix(in srgb, var(--tint) 9%, transparent);
}

.levels:not(:has(.level))::after {
  content: "Drop a level here";
  place-self: center;
  color: var(--muted-foreground);
  font-size: 0.85rem;
}

/* Each level is indented under the one that spans it. */
.levels > :global(li) {
  margin: 0 0 0 calc(var(--depth, 0) * 0.9rem);
  padding: 0.2rem 0.3rem 0.2rem 0.1rem;
  gap: 0.15rem;
  border: 1px solid var(--border);
  border-left: 3px solid var(--tint);
  border-radius: var(--radius);
  background: var(--card);
}

.levels > :global(li):has(.depth-1) { --depth: 1 }
.levels > :global(li):has(.depth-2) { --depth: 2 }
.levels > :global(li):has(.depth-3) { --depth: 3 }
.levels > :global(li):has(.depth-4) { --depth: 4 }
.levels > :global(li):has(.depth-5) { --depth: 5 }

.level { display: grid; flex: 1; min-width: 0; line-height: 1.3 }
.level > * { overflow: hidden; text-overflow: ellipsis; white-space: nowrap }
.level strong { font-weight: 600 }
.level small { color: var(--muted-foreground); font-size: 0.75rem }
