.ask { display: grid; gap: 0.55rem; padding: 0.75rem; border-radius: 0.6rem; background: var(--paper-shade) }

label { display: flex; align-items: center; justify-content: space-between; font-weight: 600 }
label .input { width: 8.5rem; padding-left: 0.6rem; font-size: 1.1rem }
input { font-size: 1.1rem; font-weight: 700; text-align: right }

.suggestions { display: flex; gap: 0.35rem }

.suggestions button {
  display: grid;
  flex: 1;
  gap: 0;
  height: auto;
  padding: 0.3rem 0.2rem;
  font-size: 0.78rem;
  line-height: 1.25;
  border-color: var(--rule);
  background: var(--paper);
}

.suggestions [aria-pressed="true"] { border-color: var(--ink); background: #fff; box-shadow: 0 0 0 1px var(--ink) }

.forecast { min-height: 2.7em; margin: 0; color: var(--faded-ink); font-size: 0.82rem; line-height: 1.35 }
.forecast b, .forecast[role="alert"] { color: var(--mood) }
.ask > button { width: 100% }
