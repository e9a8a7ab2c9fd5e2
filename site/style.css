@import "stet/look";

@palette { color: #1f5fa8; gray: cool }

.short-form { max-width: 28rem }

.entrance { max-width: 32rem; margin-inline: auto; padding: min(12vh, 6rem) 1rem }
.sign-in { width: 100%; max-width: 24rem; margin-inline: auto }
.sign-in h1 { display: flex; align-items: center; gap: 0.5rem }
.sign-in h1 svg { color: var(--primary-text) }
.signed-out { visibility: hidden }
.sign-in-again { width: 26rem; border: 0; background: none; box-shadow: none }
.sign-in-again[open] { display: grid; gap: 1rem }
.sign-in-again > .row { order: -1 }
.sign-in-again::backdrop { background: var(--background) }

.me { display: flex; align-items: center; gap: 0.5rem; color: inherit; text-decoration: none; line-height: 1.2 }
.me small { display: block; color: var(--muted-foreground); text-transform: capitalize }

/* ## What several screens share */

.flow > section, .flow .columns > section { border-top: 1px solid var(--border); padding-top: 1.25rem }
h1, h2, h3, .card, .tiles li, .note { overflow-wrap: anywhere }
.note { max-width: none; white-space: pre-line }
.tiles { display: grid; grid-template-columns: repeat(auto-fill, minmax(min(15rem, 100%), 1fr)); gap: 1rem; padding: 0; list-style: none }
.tiles > li { margin: 0 }
.progress { display: flex; align-items: center; gap: 0.75rem; font-size: 0.875rem; color: var(--muted-foreground); white-space: nowrap }
.progress progress { flex: 1; min-width: 4rem }
.delivery { margin-top: 1.5rem; display: flex; flex-wrap: wrap; align-items: center; gap: 1rem 2rem }
.delivery .progress { flex: 1 1 16rem }
.kind-symbol { flex: none; width: 2.75rem; height: 2.75rem; padding: 0.375rem; border-radius: var(--radius); background: color-mix(in oklab, var(--primary) 10%, transparent); color: var(--primary-text) }
.needed-by { font-size: 0.875rem; font-weight: 500 }
.code { font-family: ui-monospace, "SF Mono", Menlo, Consolas, "DejaVu Sans Mono", monospace; font-weight: 600; letter-spacing: 0.04em; white-space: nowrap }
@media print { .screen-only, .shell > header { display: none } }
