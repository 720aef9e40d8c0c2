.ending {
  display: grid;
  grid-template: "table letter" / minmax(0, 1fr) 33rem;
  align-items: center;
  gap: 1.5rem;
  outline: none;
  scroll-margin-top: 5rem;
  max-width: 84rem;
  margin-inline: auto;
  padding: 0 1.25rem 1rem;
}

.letter { grid-area: letter; padding: 1.25rem 1.5rem; border-radius: 0.75rem; background: var(--paper); box-shadow: 0 0.5rem 2rem #0006 }

h2 { margin: 0.1rem 0; font-size: 2rem }
.moral { margin: 0; font: 1.1rem/1.35 var(--font-heading) }

ul { display: grid; gap: 0.55rem; margin: 0.9rem 0; padding: 0; list-style: none }
li { display: flex; align-items: center; gap: 0.7rem; margin: 0 }
li :global(.portrait) { width: 2.6rem }
li p { display: grid; margin: 0; font-size: 0.9rem; line-height: 1.3 }
li small { color: var(--faded-ink); font-size: 0.82rem }
li b { color: var(--good) }
.absent b { color: var(--bad) }
.absent :global(.portrait) { filter: grayscale(1); opacity: 0.6 }

footer { margin-top: 0.75rem }

/* On a laptop the letter tightens to leave room for each year's check. If that isn't enough, the
   page scrolls, and the buttons stay at the bottom. */
@media (width >= 62rem) and (height < 56rem) {
  .ending { grid-template-columns: minmax(0, 1fr) 36rem }
  .letter { padding-block: 1rem 0.25rem }
  ul { gap: 0.35rem; margin-block: 0.7rem 0.5rem }
  li :global(.portrait) { width: 2.25rem }
  footer { position: sticky; bottom: 0; margin-top: 0; padding-block: 0.6rem; background: var(--paper) }
}

@media (width < 62rem) {
  .ending { grid-template: "table" "letter" / minmax(0, 40rem); justify-content: center; gap: 0.5rem; padding-inline: 0.5rem }
  .letter { padding: 1rem }
}
