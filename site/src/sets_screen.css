.count { margin-inline-start: 0.5rem; color: var(--muted-foreground); font-weight: 400 }

.set-card { position: relative; display: flex; flex-direction: column; gap: 0.25rem }
.set-card:hover { border-color: var(--primary) }
.set-card a { color: inherit; text-decoration: none }
.set-card a::after { content: ""; position: absolute; inset: 0 }
.set-card .muted { font-size: 0.875rem }
.set-card :global(.progress), .set-card :global(.needed-by) { margin-top: auto; padding-top: 0.5rem }

.how-it-works { grid-template-columns: repeat(auto-fit, minmax(13rem, 1fr)) }
.how-it-works li { display: grid; gap: 0.5rem; align-content: start }
.how-it-works :global(svg) { width: 1.75rem; height: 1.75rem; color: var(--primary-text) }
.how-it-works p { color: var(--muted-foreground) }

.find-code { display: grid; grid-template-columns: 9rem auto; gap: 0.5rem; width: min-content }
.find-code :global(.form-error), .find-code :global(.field-error) { grid-column: 1 / -1; grid-row: 2 }
