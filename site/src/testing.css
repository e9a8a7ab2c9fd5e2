.bench { display: grid; gap: 2rem; align-items: start }
@media screen and (min-width: 56rem) {
  .bench { grid-template-columns: 24rem 1fr }
  .panel { position: sticky; top: 5rem }
}
@media print { .panel { display: none } }
