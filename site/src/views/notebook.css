.notebook {
  grid-area: notebook;
  padding: 0.4rem 1rem 1rem;
  border-radius: 0.75rem;
  outline: none;
  background: var(--paper);
  box-shadow: 0 0.5rem 2rem #0006;
}

.leaf { margin: 0; padding: 0.9rem 0 0 }

.briefing { display: grid; gap: 0.8rem }
.briefing h2 { margin: 0; font-size: 1.8rem }
.briefing p { margin: 0; font: 1.08rem/1.45 var(--font-heading) }
