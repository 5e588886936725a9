.data { width: 62rem; max-width: calc(100vw - 2rem); --code-min-height: 20rem; --code-max-height: 20rem }
.halves { display: grid; grid-template-columns: minmax(0, 3fr) minmax(0, 2fr); align-items: start; gap: 1.5rem }
.halves :global(.drop-zone) { padding: 0; border: 0 }

.found { margin: 0; font-size: 0.9rem; overflow-wrap: anywhere }
.alert { overflow-wrap: anywhere }
.found-levels { display: grid; grid-template-columns: 8.5rem minmax(0, 1fr); align-items: center; gap: 0.4rem 0.7rem }
.found-levels small { overflow: hidden; color: var(--muted-foreground); text-overflow: ellipsis; white-space: nowrap }

footer { display: flex; justify-content: flex-end; gap: 0.5rem }

@media (width < 50rem) {
  .halves { grid-template-columns: minmax(0, 1fr) }
}
