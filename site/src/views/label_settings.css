.labels { display: grid; gap: 0.3rem }

.labels > :global(li) {
  margin: 0;
  padding: 0.15rem 0.2rem 0.15rem 0.1rem;
  border: 1px solid var(--border);
  border-radius: var(--radius);
  background: var(--card);

  /* A level may have thousands of labels, and fields are slow to lay out. */
  content-visibility: auto;
  contain-intrinsic-block-size: auto 2rem;
  overflow-clip-margin: 4px;
}

.label { flex: 1; overflow-wrap: anywhere }
input { flex: none; width: 42% }
