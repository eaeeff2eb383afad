.week { --minute: 0.1rem; display: grid; gap: 1rem }
.hours { display: none }
.day, .track { display: grid; gap: 0.35rem; min-width: 0 }
.day-title { display: flex; align-items: center; gap: 0.25rem; min-height: 2.25rem }
.day-title h2 { color: var(--muted-foreground); font: 500 0.85rem var(--font-sans) }
.day-title b { display: inline-grid; place-items: center; width: 1.9rem; height: 1.9rem; border-radius: 50%; color: var(--foreground); font: 600 1.15rem var(--font-heading) }
.day-title [aria-current] b { background: var(--primary); color: var(--primary-foreground) }
.time-off { padding: 0.5rem; color: var(--muted-foreground); font-style: italic }
.absences { display: flex; flex-wrap: wrap; align-content: start; gap: 0.25rem }
.absences button { padding: 0.2rem 0.55rem; border-radius: 1rem; font-size: 0.78rem }

.slot > * { display: flex; justify-content: space-between; align-items: baseline; gap: 0 0.4rem; width: 100%; height: 100%; min-height: 0; padding: 0.6rem 0.75rem; overflow: hidden; border-radius: 0.35rem; background: var(--tint); color: var(--ink); font-size: 0.9rem; line-height: 1.2; white-space: nowrap }
.slot b { max-width: 100%; overflow: hidden; font-weight: 600; text-overflow: ellipsis }
.slot small { color: inherit; font-size: 0.75rem }
.slot > :is(.is-open, .is-held) { border: 1px dashed; text-decoration: none }
.slot > :is(button, a):hover, .absences button:hover { filter: brightness(0.95) }

@media (min-width: 52rem) {
  .week { grid-template: auto auto auto / auto; grid-auto-columns: minmax(0, 1fr); grid-auto-flow: column; gap: 0.35rem 0 }
  .hours { display: grid; grid-area: 2 / 1; grid-auto-rows: calc(60 * var(--minute)); padding-inline-end: 0.6rem; color: var(--muted-foreground); font-size: 0.75rem; text-align: end }
  .hours .after-gap { border-top: 3px double var(--muted-foreground) }
  .day { grid-row: 1 / 4; grid-template: subgrid / minmax(0, 1fr) }
  .day-title, .absences { padding-inline: 0.3rem }
  .track { position: relative; height: calc(var(--hours) * 60 * var(--minute)); min-height: 2.5rem; border-inline-start: 1px solid var(--border); border-bottom: 1px solid var(--border); background: linear-gradient(var(--border) 1px, transparent 0) 0 0 / 100% calc(60 * var(--minute)) }
  .slot { position: absolute; inset-inline: 0; top: calc(var(--from) * var(--minute)); height: calc(var(--minutes) * var(--minute)); padding: 2px 4px 1px }
  .slot > * { flex-direction: column; justify-content: start; padding: 0.3rem 0.5rem; font-size: 0.85rem }
  .brief > * { flex-direction: row; align-items: center; padding-block: 0 }
  .slot b { flex: none }
  .brief small { overflow: hidden; text-overflow: ellipsis }
}
