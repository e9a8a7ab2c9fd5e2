.plot { margin-block: 1rem; margin-inline: 0; padding-inline-end: 2.5rem; break-inside: avoid; print-color-adjust: exact }
.rows { display: grid; grid-template-columns: fit-content(30%) 1fr; align-items: center; column-gap: 1.25rem }
.name { font-weight: 500; line-height: 1.2 }

.track { position: relative; align-self: stretch; min-height: 4rem; border-right: 1px solid var(--border); border-bottom: 1px solid var(--border); background-image: linear-gradient(to right, var(--border) 1px, transparent 1px) }
.dot { position: absolute; width: 0.8125rem; height: 0.8125rem; border: 1.5px solid var(--card); border-radius: 50%; background: var(--primary-text); translate: -50% -50% }
.dot:hover { scale: 1.35 }
.mean { position: absolute; top: 12%; bottom: 12%; width: 2px; background: var(--foreground); translate: -50% 0 }

.ticks { position: relative; grid-column: 2; height: 1.75rem; color: var(--muted-foreground); font-size: 0.8125rem; font-variant-numeric: tabular-nums }
.ticks span { position: absolute; top: 0.375rem; translate: -50% 0; white-space: nowrap }
@media (max-width: 40rem) { .ticks span:nth-child(even) { display: none } }
figcaption { margin-top: 0.5rem; font-size: 0.875rem }
.dot.replacement { border-radius: 0 }
