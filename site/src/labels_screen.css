.labels { display: grid; grid-template-columns: repeat(auto-fill, 40mm); gap: 2mm; padding: 0; list-style: none }
.labels li { display: grid; place-content: center; height: 20mm; margin: 0; border: 1px dashed var(--muted-foreground); text-align: center; break-inside: avoid }
.labels .code { font-size: 16pt }
.labels small { color: var(--muted-foreground); font-size: 8pt }
