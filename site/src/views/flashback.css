.flashback { width: min(62rem, 100vw - 1rem); max-width: none; padding: 1.5rem }

.spread { display: grid; grid-template-columns: minmax(0, 1.3fr) minmax(0, 1fr); gap: 1.25rem 2rem }
.then, .now { display: grid; align-content: start; gap: 0.7rem }

h2 { margin: -0.6rem 0 0; outline: none; font-size: 2rem }
h3 { margin: 0; font-size: 1.2rem }
.story { margin: 0; font: 1.15rem/1.45 var(--font-heading) }

/* The drawing is a snapshot, which develops as the dialog opens. */
figure { margin: 0 0 0.3rem; padding: 0.6rem 0.6rem 0.4rem; background: #fff; box-shadow: 0 0.2rem 0.8rem #0004; rotate: -1deg }
figcaption { margin-top: 0.35rem; color: var(--faded-ink); font: italic 1rem var(--font-heading); text-align: center }

@media (prefers-reduced-motion: no-preference) {
  figure :global(.scene) { animation: develop 0.9s ease-out }
}

@keyframes develop {
  from { opacity: 0.2; filter: sepia(1) blur(4px) }
}

.opinion { display: flex; align-items: center; gap: 0.7rem }
.opinion p { display: grid; flex: 1; margin: 0; font-size: 0.8rem; line-height: 1.25 }
.opinion q { font: italic 1rem/1.2 var(--font-heading) }
.opinion strong { font: 700 1.6rem var(--font-heading) }

/* On a phone the drawing shrinks to leave room. If that isn't enough, the story scrolls, and the
   choices stay at the bottom. */
@media (width < 50rem), (orientation: landscape) and (height < 32rem) {
  .flashback { max-height: none; padding: 0 }
  .spread { display: flex; flex-direction: column; gap: 0.5rem; max-height: calc(100dvh - 1rem); padding: 0.75rem 1rem 0; overflow-y: auto }
  .then, .now { display: contents }
  h2 { font-size: 1.6rem }
  h3 { font-size: 1.1rem }
  .story { font-size: 1rem; line-height: 1.35 }
  figure { display: flex; flex-direction: column; align-items: center; min-height: 9.5rem }
  figure :global(.scene) { width: auto; height: calc((100vw - 4.5rem) / 1.6); min-height: 0; aspect-ratio: 1.6 }
  .now :global(.choices) { position: sticky; bottom: 0; gap: 0.35rem; margin: 0 -1rem; padding: 0.5rem; border-top: 1px solid var(--rule); background: var(--paper-shade) }
  .now :global(.choice) { padding-block: 0.4rem }
}

/* Held sideways, there's no room for anything above the choices, so they stay beside the story. If
   the screen is too low for them all, they scroll too. */
@media (orientation: landscape) and (height < 32rem) {
  .spread { display: grid; grid-template-columns: minmax(0, 1fr) min(62%, 29rem); gap: 0.5rem 0.75rem; padding: 0 0 0 0.75rem }
  .then { display: grid; gap: 0.5rem; padding-top: 0.75rem }
  .opinion:nth-of-type(2) { margin-bottom: 0.75rem }
  figure { justify-self: center; width: min(100%, 21rem, (100dvh - 6rem) * 1.6); min-height: 0 }
  figure :global(.scene) { width: 100%; height: auto }
  .now :global(.choices) { top: 0; grid-area: 1 / 2 / span 4; grid-auto-rows: max-content; align-content: safe center; gap: 0.25rem; height: calc(100dvh - 1rem); margin: 0; padding: 0.35rem; border: 0; overflow-y: auto }
  .now :global(.choice) { gap: 0.45rem; padding: 0.25rem 0.5rem }
  .now :global(.choice b) { font-size: 0.9rem; line-height: 1.3 }
  .now :global(.choice small) { font-size: 0.75rem; line-height: 1.25 }
}
