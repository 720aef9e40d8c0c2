.choices { display: grid; gap: 0.45rem; margin-top: 0.2rem; outline: none }

.choice {
  display: flex;
  align-items: start;
  justify-content: start;
  gap: 0.65rem;
  width: 100%;
  padding: 0.55rem 0.75rem;
  border: 1px solid var(--rule);
  border-radius: 0.6rem;
  background: #fff;
  text-align: left;
}

.choice:hover { border-color: var(--ink); background: #fff }
.choice :global(svg) { flex: none; margin-top: 0.2rem; color: var(--bad) }
.choice b { display: block }
.choice small { display: block; color: var(--faded-ink); font-size: 0.82rem; line-height: 1.35 }

/* A choice that's refused isn't faded, since it has a reason to be read. */
.choice:disabled { border: 1px dashed var(--rule); background: none; color: var(--faded-ink); opacity: 1 }
.choice:disabled :global(svg) { color: inherit }

.spent, .missing { margin: 0; padding: 0.75rem; border-radius: 0.6rem; background: var(--paper-shade) }
