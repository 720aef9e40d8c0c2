@import "stet/look";

@palette { color: #b5372f; gray: warm }

/* The room is dark, and everything that can be read is on paper. Each view has a sheet of its own. */
:root {
  --font-heading: "Iowan Old Style", "Palatino Linotype", Palatino, Georgia, "Liberation Serif", serif;
  --font-receipt: ui-monospace, "SF Mono", Menlo, Consolas, "Liberation Mono", monospace;
  --room: #21151a;
  --paper: #fdf7ea;
  --paper-shade: #f3e7cf;
  --rule: #dcccae;
  --ink: #33231f;
  --faded-ink: #6f5c50;
  --candle: #f3c875;
  --good: #2f7040;
  --uneasy: #8f5d00;
  --bad: #b5302a;
}

h2, h3 { font-family: var(--font-heading) }

body { background: var(--room) }

.restaurant {
  min-height: 100dvh;
  color: var(--ink);
  background: radial-gradient(ellipse 60% 70% at 48% 50%, #5a3027, #33201f 60%, var(--room));
}

.lost-save { width: fit-content; max-width: calc(100% - 1rem); margin: 0 auto 0.75rem }

.dinner {
  display: grid;
  grid-template: "receipt table notebook" auto "receipt legend notebook" 1fr / 18rem minmax(0, 1fr) 22rem;
  align-items: start;
  gap: 0.5rem 1rem;
  max-width: 100rem;
  margin-inline: auto;
  padding: 0 1.25rem 1rem;
}

@media (width < 75rem) {
  .dinner { grid-template: "table notebook" auto "legend notebook" auto "receipt notebook" 1fr / minmax(0, 1fr) 22rem }
}

@media (width < 50rem) {
  .dinner { grid-template: "table" "legend" "notebook" "receipt" / minmax(0, 36rem); justify-content: center; padding-inline: 0.5rem }
}

.mood-waiting, .mood-away { --mood: #8a7a6e }
.mood-treated, .mood-content { --mood: var(--good) }
.mood-grumbling { --mood: var(--uneasy) }
.mood-fed_up, .mood-broke, .mood-gone_fed_up, .mood-gone_broke { --mood: var(--bad) }

/* The outline that all the drawings share. */
.ink { fill: none; stroke: #33231f; stroke-width: 2; stroke-linecap: round; stroke-linejoin: round }
.scene { display: block; width: 100%; height: auto }
.lettering { stroke: none; font-family: "Trebuchet MS", var(--font-sans); font-weight: 700; text-anchor: middle }
.portrait { display: block; flex: none; width: 3rem; height: auto; border-radius: 50% }
.away .portrait { filter: grayscale(1) contrast(0.6) brightness(1.25) }

/* Wherever a toast goes it may cover a seat or a button, so presses pass through it. */
.toasts { --toasts-inset: 0.25rem 0 auto 0; margin-inline: auto }
.toasts, .toasts * { pointer-events: none }
.toasts button { display: none }

dialog { background: var(--paper); color: var(--ink) }
dialog::backdrop { background: #160c0fc0 }

.eyebrow {
  margin: 0;
  color: var(--bad);
  font-size: 0.75rem;
  font-weight: 700;
  letter-spacing: 0.1em;
  text-transform: uppercase;
}

.good-news { color: var(--good); font-weight: 600 }
.bad-news { color: var(--bad); font-weight: 600 }

.note { margin: 0; color: var(--faded-ink); font-size: 0.85rem }

/* The check and the list of dinners are printed straight on their paper, with no data table's box. */
.bare-table :is(div, table, tr, th, td) { background: none; box-shadow: none; font-size: inherit }
.bare-table div:has(> table) { border: 0; border-radius: 0 }
.bare-table :is(th, td) { height: auto; padding: 0.3rem 0 }

/* The lists of favors and of circles. */
.entries { display: grid; margin: 0.4rem 0 0; padding: 0; list-style: none }
.entries li { margin: 0; border-top: 1px solid var(--rule) }
.entry { display: flex; align-items: center; gap: 0.7rem; width: 100%; padding: 0.45rem 0.25rem; text-align: left }
.entry > svg { flex: none; width: 1.3rem; height: 1.3rem }
.entry > span { display: grid; flex: 1; line-height: 1.3 }
.entry small, .entry em { color: var(--faded-ink); font-size: 0.8rem }
.entry.is-spent b { color: var(--faded-ink); font-weight: 400; text-decoration: line-through }
