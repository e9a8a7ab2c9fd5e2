.order { display: grid; gap: 2rem; align-items: start; max-width: none }
@media (min-width: 56rem) { .order { grid-template-columns: 1fr 26rem } }
.order > .stack:first-child { --gap: 0.625rem }

.choice { display: flex; align-items: center; gap: 0.875rem; padding: 0.75rem 1rem; border: 1px solid var(--border); border-radius: var(--radius); cursor: pointer; overflow-wrap: anywhere }
.choice:hover { border-color: var(--primary) }
.choice:has(:checked) { border-color: var(--primary); background: color-mix(in oklab, var(--primary) 7%, transparent) }
.choice input { flex: none; margin: 0 }
.choice strong { font-weight: 600 }
.choice small { display: block; color: var(--muted-foreground) }
.choice .badge { margin-inline-start: auto }

.pair { display: grid; grid-template-columns: 1fr 6.5rem; gap: 0.75rem }
.total { font-weight: 500 }
