.advice { display: grid; gap: 0.45rem; margin-top: 1.1rem; outline: none }

.suggestion {
  --tint: var(--fit);
  display: grid;
  justify-content: stretch;
  gap: 0.1rem;
  padding: 0.5rem 0.7rem 0.6rem;
  border: 1px solid var(--border);
  border-radius: var(--radius);
  background: var(--card);
  font-size: 0.82rem;
  text-align: left;
}

.suggestion.unfit { --tint: var(--unfit) }
.suggestion:hover { border-color: var(--tint) }

.title { display: flex; justify-content: space-between; gap: 0.5rem }
.title strong { font-size: 0.9rem; font-weight: 600 }
.outcome { color: var(--tint); font-weight: 500; font-variant-numeric: tabular-nums }

.plan { display: grid; grid-template-columns: 4rem 1fr; overflow-wrap: anywhere }
.plan b { font-weight: 500 }
.of-rows { color: var(--rows) }
.of-columns { color: var(--columns) }

/* The track is the measure, and the bar is as much of it as the table needs. */
.gauge { display: flex; height: 4px; margin-top: 0.3rem; border-radius: 2px; background: var(--border) }
.gauge span { border-radius: inherit; background: var(--tint) }
