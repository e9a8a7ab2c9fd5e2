.bench { display: grid; gap: 2rem; align-items: start }
@media screen and (min-width: 56rem) {
  .bench { grid-template-columns: 24rem 1fr }
  .panel { position: sticky; top: 5rem }
}
@media print { .panel { display: none } }

.in-machine { padding: 1rem; border-radius: var(--radius); background: color-mix(in oklab, var(--primary) 9%, transparent); text-align: center }
.in-machine .code { font-size: 2.75rem; line-height: 1.2 }
.reading { font-size: 1.5rem; font-variant-numeric: tabular-nums }
