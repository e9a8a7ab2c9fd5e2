.key-access > * + * { margin-top: 0.75rem }
.key-access li { flex-wrap: wrap; align-items: start; overflow-wrap: anywhere }
.key-access li > div { flex: 1 1 18rem }
.access:empty { display: none }
.access p { margin: 0; font-size: 0.875rem }
strong { font-weight: 600 }
small { display: block; color: var(--muted-foreground) }
