.run-sheet { display: grid; gap: 1.25rem }
h3 { margin-bottom: 0.5rem; color: var(--muted-foreground); font-size: 0.875rem; font-weight: 500 }
ol { display: grid; grid-template-columns: repeat(auto-fit, minmax(6.75rem, 1fr)); gap: 0.5rem; margin: 0; padding: 0; list-style: none }
li { display: grid; margin: 0; break-inside: avoid }

.part { display: grid; place-content: start; gap: 0.125rem; width: 100%; padding: 0.625rem 0.75rem; border: 1px dashed var(--input); border-radius: var(--radius); text-align: start; overflow-wrap: anywhere }
.part.read { border: 1px solid var(--border); background: var(--muted) }
.part:disabled { opacity: 1 }
.part:hover:enabled { border-color: var(--primary) }
.part[aria-current] { border: 1px solid var(--primary); box-shadow: 0 0 0 1px var(--primary); background: color-mix(in oklab, var(--primary) 7%, transparent) }
.value { font-variant-numeric: tabular-nums }
small { color: var(--muted-foreground) }
