@import "stet/look";

/* The build works out the page's colors from this one, a deeper shade of the flag's blue. */
@palette { color: #0b6aa2 }

.sign-in { width: 100%; max-width: 24rem; margin-inline: auto }
.sample-week { display: grid; grid-template-columns: repeat(5, 1fr); gap: 4px; line-height: 2.25rem; text-align: center }
.signed-out { visibility: hidden }
.sign-in-again { width: 26rem; border: 0; background: none; box-shadow: none }
.sign-in-again[open] { display: grid; gap: 1rem }
.sign-in-again > .row { order: -1 }
.sign-in-again::backdrop { background: var(--background) }
fieldset[name=code] { display: contents }
.doorway { max-width: 26rem; margin-inline: auto; padding: 12vh 1rem 2rem }
.short-form { max-width: 28rem }

/* Four months side by side need a wider page than the look's. */
.shell > main { max-width: 88rem }
@media (min-width: 56rem) {
  .shell > header { padding-inline: max(2.5rem, 50% - 41.5rem) }
}

.alert { max-width: none }
.own-account { display: flex; align-items: center; gap: 0.5rem; color: inherit; text-decoration: none }
.year-switch { display: flex; align-items: center; gap: 0.25rem; font-size: 1.125rem }
.limits form, .limits form > div { flex: none }
.limits input { width: 6rem }
.people > li { align-items: center; gap: 0.75rem }
.people small { white-space: normal; overflow-wrap: anywhere }

/* A status's colors: `fill` behind text in `ink`, and `strong` for a line or a bar. */
[class*="tone-"] {
  --fill: light-dark(oklch(0.89 var(--chroma) var(--hue)), oklch(0.42 var(--chroma) var(--hue)));
  --ink: light-dark(oklch(0.3 var(--chroma) var(--hue)), oklch(0.96 0.02 var(--hue)));
  --strong: oklch(0.66 calc(var(--chroma) * 1.6) var(--hue));
  print-color-adjust: exact;
}

.tone-luxembourg { --hue: 235; --chroma: 0.07; --fill: light-dark(oklch(0.94 0.03 235), oklch(0.32 0.04 235)) }
.tone-belgium { --hue: 90; --chroma: 0.11 }
.tone-france { --hue: 300; --chroma: 0.09; --fill: light-dark(oklch(0.85 0.09 300), oklch(0.44 0.12 300)) }
.tone-germany { --hue: 50; --chroma: 0.1; --fill: light-dark(oklch(0.84 0.1 50), oklch(0.45 0.11 50)) }
.tone-abroad { --hue: 195; --chroma: 0.08; --fill: light-dark(oklch(0.82 0.1 195), oklch(0.46 0.08 195)) }
.tone-leave { --hue: 140; --chroma: 0.09 }
.tone-sick { --hue: 355; --chroma: 0.06 }
.tone-off { --hue: 250; --chroma: 0; --fill: light-dark(oklch(0.89 0 0), oklch(0.38 0 0)) }
.tone-none { --fill: transparent; --ink: var(--muted-foreground); --strong: var(--border) }

.chip { padding: 0.125rem 0.5rem; border-radius: 5px; background: var(--fill); color: var(--ink); font-size: 0.8125rem; font-weight: 600; white-space: nowrap }

.year { display: grid; gap: 1rem; align-items: start }
.year .card { margin: 0; padding: 1rem }
.year .card > header { display: flex; align-items: center; justify-content: space-between; gap: 0.5rem }
.year .card > * { margin-block: 0 }
.year aside .card { --gap: 0.625rem }
.year h2 { margin: 0; font-size: 1rem }

@media screen and (min-width: 56rem) {
  .year { grid-template-columns: 18rem minmax(0, 1fr) }
}

/* A day's tip lies over other days. If it caught the pointer, a drag would end there. */
.tip { pointer-events: none }

.date-range { display: grid; grid-template-columns: 1fr 1fr; gap: 0.75rem }
.weekday-fields { display: grid; gap: 0.375rem }
.weekday-fields label { display: flex; align-items: center; justify-content: space-between }
.weekday-fields select { width: 68% }
.status-select:not(.tone-none) { background-color: var(--fill); color: var(--ink) }
.status-select :is(optgroup, option) { background: var(--background); color: var(--foreground) }

.status-picker { display: grid; grid-template-columns: repeat(4, 1fr); gap: 0.375rem }
.status-picker p { grid-column: 1 / -1; margin: 0; font-weight: 500 }
.status-picker select { grid-column: span 2 }
.status-picker button { min-height: 2.5rem; padding: 0 0.25rem; border-radius: 6px; background: var(--fill); color: var(--ink); font-size: 0.875rem; font-weight: 600; text-align: center }
.status-picker [aria-pressed="true"] { box-shadow: inset 0 0 0 2px var(--ink) }
form footer .remove { margin-inline-end: auto }

.day-dialog { width: 32rem }
.day-dialog h2 { margin: 0 }
.sources { display: grid; gap: 0.5rem; margin: 0; padding: 0.75rem; border-radius: var(--radius); background: var(--muted) }
.sources:empty { display: none }
.sources > div { display: grid; grid-template-columns: 7.5rem 1fr; align-items: baseline; font-size: 0.875rem }
.sources dt { margin: 0; color: var(--muted-foreground) }
.sources dd { display: flex; flex-wrap: wrap; align-items: baseline; gap: 0.5rem; margin: 0; overflow-wrap: anywhere }
.beaten .chip { text-decoration: line-through }

.year .list li { min-height: 0; padding-block: 0.375rem; overflow-wrap: anywhere }
.both-sides { display: grid; grid-template-columns: repeat(auto-fit, minmax(17rem, 1fr)); gap: 1rem; align-items: start }

/* A printed year is a statement to file, so it has the employee's name and nothing to press. */
@media screen {
  .print-only { display: none }
}

@media print {
  .hint, .year-switch a, .shell > header > .row, main button:not(.day, .link) { display: none }
}

@media (max-width: 30rem) {
  .status-picker { grid-template-columns: repeat(2, 1fr) }
}
