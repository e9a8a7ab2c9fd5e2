.waiting-parts li { flex-wrap: wrap; column-gap: 1.5rem; overflow-wrap: anywhere }
.waiting-parts li > div { flex: 1 1 8rem }
.waiting-parts :global(label) { flex: none; display: flex; align-items: center; gap: 0.75rem; cursor: pointer }
.waiting-parts :global(.code) { font-size: 1.125rem }
strong { font-weight: 600 }
small { display: block; color: var(--muted-foreground) }
