.batch { display: flex; flex-direction: column; gap: 0.75rem }
.batch hgroup p { min-height: 1lh; font-size: 0.875rem }
.batch ul { display: grid; gap: 0.125rem; margin: auto 0 0; padding: 0; list-style: none }
.batch ul li { display: flex; flex-wrap: wrap; align-items: center; justify-content: space-between; margin: 0; padding-block: 0.25rem }
.batch label { display: flex; align-items: center; gap: 0.75rem; cursor: pointer }
.batch .code { font-size: 1.125rem }
.batch label:has(:checked) .code { color: var(--muted-foreground) }
.batch .replaces { flex-basis: 100% }
