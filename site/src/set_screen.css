.timeline { display: grid; grid-auto-flow: column; grid-auto-columns: 1fr; gap: 0.5rem; padding: 0 0 0.75rem; list-style: none }
.timeline li { margin: 0; padding-top: 0.5rem; border-top: 4px solid var(--border); color: var(--muted-foreground); font-size: 0.875rem }
.timeline .done { border-color: var(--primary); color: var(--foreground) }
.timeline .stopped { border-color: var(--destructive) }
@media (max-width: 40rem) { .timeline small { display: none } }

strong { font-weight: 600 }
small { display: block; color: var(--muted-foreground) }

.nothing-to-do { display: grid; justify-items: center; gap: 0.5rem; padding-block: 2.5rem; text-align: center }
.nothing-to-do > * { margin: 0 }
.nothing-to-do > :global(svg) { width: 2rem; height: 2rem; color: var(--primary-text) }
.nothing-to-do p { color: var(--muted-foreground) }

.order-details ul { display: grid; gap: 0.375rem; padding: 0; list-style: none }
.order-details li { display: flex; flex-wrap: wrap; align-items: baseline; gap: 0 0.75rem; margin: 0; overflow-wrap: anywhere }
hgroup .row { column-gap: 1rem }
