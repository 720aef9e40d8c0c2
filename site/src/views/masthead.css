.masthead {
  display: flex;
  align-items: center;
  justify-content: space-between;
  gap: 0.25rem 1rem;
  max-width: 100rem;
  margin-inline: auto;
  padding: 0.75rem 1.25rem;
  color: var(--paper);
}

hgroup { display: flex; flex-wrap: wrap; align-items: baseline; gap: 0 1rem; margin: 0 }
p { margin: 0; color: #d5c3b4; font: italic 1rem var(--font-heading) }
h1 { margin: 0; font-size: 1.7rem; font-weight: 600 }
em { color: var(--candle); font-weight: 400 }

.tools { display: flex; gap: 0.25rem }
button { color: var(--paper) }
button:hover { background: #fff2; color: var(--paper) }

@media (width < 30rem) {
  .masthead { gap: 0; padding: 0.5rem 0.25rem 0.5rem 0.75rem }
  h1 { font-size: 1.3rem }
  p { font-size: 0.85rem }
  .tools { gap: 0 }
  button { padding-inline: 0.65rem }
}
