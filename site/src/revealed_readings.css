.tiles { grid-template-columns: repeat(auto-fill, minmax(min(16.5rem, 100%), 1fr)) }
.group { break-inside: avoid }
.group ol { margin: 0.5rem 0 0; padding: 0; list-style: none }
.group li { display: grid; grid-template-columns: 4rem auto 1fr; align-items: baseline; gap: 0 0.5rem; margin: 0; padding-block: 0.375rem; border-top: 1px solid var(--border) }
.group .muted { font-size: 0.875rem }
.group .value { text-align: end; font-variant-numeric: tabular-nums }
.group small { grid-column: 2 / -1; color: var(--muted-foreground) }
.group .replaces { color: var(--primary-text) }
.set-aside > * + * { margin-top: 0.75rem }
.set-aside .group { border-style: dashed }
