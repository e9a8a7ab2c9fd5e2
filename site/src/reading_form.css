/* The part that's in the machine is drawn as the tag that hangs from it. */
.in-machine { padding: 1rem 1rem 0.75rem 2.75rem; border-radius: var(--radius); background: radial-gradient(circle at 1.5rem 50%, var(--card) 0.4rem, #f6dfa4 0.45rem); clip-path: polygon(1.5rem 0, 100% 0, 100% 100%, 1.5rem 100%, 0 70%, 0 30%); color: #33270a; text-align: center }
.in-machine > * { margin: 0; color: inherit }
.in-machine .code { font-size: 2.75rem; line-height: 1.2 }
form :global(.reading) { height: 3rem; padding-inline: 0.75rem; font-size: 1.5rem; font-variant-numeric: tabular-nums }
.broken { margin: 0; font-size: 0.875rem }

/* While the form waits for an answer to its question, the look gives its button a spinner already. */
form[aria-busy] .spinner { display: none }
