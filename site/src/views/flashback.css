.flashback { width: min(62rem, 100vw - 1rem); max-width: none; padding: 1.5rem }

.spread { display: grid; grid-template-columns: minmax(0, 1.3fr) minmax(0, 1fr); gap: 1.25rem 2rem }
.then, .now { display: grid; align-content: start; gap: 0.7rem }

h2 { margin: -0.6rem 0 0; outline: none; font-size: 2rem }
h3 { margin: 0; font-size: 1.2rem }
.story { margin: 0; font: 1.15rem/1.45 var(--font-heading) }

.opinion { display: flex; align-items: center; gap: 0.7rem }
.opinion p { display: grid; flex: 1; margin: 0; font-size: 0.8rem; line-height: 1.25 }
.opinion q { font: italic 1rem/1.2 var(--font-heading) }
.opinion strong { font: 700 1.6rem var(--font-heading) }

@media (width < 50rem) {
  .flashback { padding: 1rem }
  .spread { grid-template-columns: minmax(0, 1fr) }
  h2 { font-size: 1.6rem }
}
