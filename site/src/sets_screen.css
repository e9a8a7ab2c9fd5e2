.count { margin-inline-start: 0.5rem; color: var(--muted-foreground); font-weight: 400 }

.queue { display: grid; gap: 0.75rem; padding: 0; list-style: none }
.set-card { position: relative; display: flex; gap: 1rem; margin: 0 }
.set-card:hover { border-color: var(--primary) }
.set-card > div { display: grid; flex: 1; gap: 0.125rem }
.set-card h3 { font-size: 1rem }
.set-card h3, .set-card p, .set-card > div { margin: 0 }
.set-card a { color: inherit; text-decoration: none }
.set-card a::after { content: ""; position: absolute; inset: 0 }
.set-card :global(.progress), .set-card :global(.needed-by) { margin-top: 0.375rem }
.set-card .badge { justify-self: start; margin-top: 0.375rem }

.how-it-works { grid-template-columns: repeat(auto-fit, minmax(13rem, 1fr)) }
.how-it-works li { display: grid; gap: 0.5rem; align-content: start }
.how-it-works li > * { margin: 0 }
.how-it-works :global(svg) { width: 1.75rem; height: 1.75rem; color: var(--primary-text) }
.how-it-works p { color: var(--muted-foreground) }

.find-code { display: grid; grid-template-columns: 9rem auto; gap: 0.5rem; width: min-content }
.find-code :global(.form-error), .find-code :global(.field-error) { grid-column: 1 / -1; grid-row: 2 }
