.friend-card { display: grid; gap: 0.7rem }

header { display: flex; align-items: center; gap: 0.8rem }
header :global(.portrait) { width: 3.75rem; box-shadow: 0 0 0 3px var(--mood) }
header h2 { display: flex; align-items: center; gap: 0.6rem; margin: 0; font-size: 1.5rem }
header p { margin: 0; color: var(--faded-ink); font-size: 0.85rem }

.friend-card > p { margin: 0 }

.mood {
  padding: 0.1rem 0.55rem;
  border-radius: 1rem;
  background: var(--mood);
  color: #fff;
  font: 600 0.72rem/1.5 var(--font-sans);
  letter-spacing: 0;
}

blockquote { margin: 0; padding: 0; border: 0; color: var(--ink); font: italic 1.1rem/1.3 var(--font-heading) }

.reckoning { display: grid; gap: 0.2rem; margin: 0; font-size: 0.875rem }
.reckoning div { display: flex; align-items: baseline; justify-content: space-between; gap: 1rem }
dt, dd { margin: 0; color: inherit; font-weight: inherit }
dd { font-variant-numeric: tabular-nums; white-space: nowrap }
.fair { padding-top: 0.25rem; border-top: 1px solid var(--ink); font-weight: 700 }
.agreed { color: var(--mood); font-weight: 700 }
.link { color: inherit; font: inherit; text-decoration: underline dotted }
