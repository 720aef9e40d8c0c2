/* The bottom edge is torn. */
.receipt {
  grid-area: receipt;
  width: min(100%, 26rem);
  margin-inline: auto;
  padding: 1.1rem 1rem 1.6rem;
  background: #fffdf7;
  font: 0.85rem var(--font-receipt);
  mask: conic-gradient(from -45deg at bottom, #0000, #000 1deg 89deg, #0000 90deg) 50% / 1rem calc(100% + 1px) repeat-x;
}

header { padding-bottom: 0.6rem; border-bottom: 1px dashed var(--faded-ink); text-align: center }
header h2 { margin: 0; font-size: 1.5rem; font-style: italic; font-weight: 500 }
header p { margin: 0.1rem 0 0; color: var(--faded-ink); font-size: 0.75rem }

.receipt :global(:is(th, td)) { border: 0 }
.receipt :global(th button) { margin: 0; padding: 0; font-size: inherit }

.had { color: var(--faded-ink) }

/* The last column is the player's own pencil work. */
.pays { color: #24509c; font-weight: 700 }

dl { display: grid; gap: 0.3rem; margin: 0.4rem 0 0; padding-top: 0.6rem; border-top: 1px dashed var(--faded-ink) }
dl div { display: flex; align-items: baseline; justify-content: space-between }
dt, dd { margin: 0; color: inherit; font-weight: inherit }
dl .total { font-size: 1.05rem; font-weight: 700 }

footer { display: grid; gap: 0.7rem; margin-top: 0.7rem; padding-top: 0.8rem; border-top: 1px dashed var(--faded-ink); font-family: var(--font-sans) }
ul { display: grid; gap: 0.4rem; margin: 0; padding: 0; list-style: none }
li { display: flex; gap: 0.5rem; margin: 0; line-height: 1.35 }
li :global(svg) { flex: none; width: 1.1rem; height: 1.1rem }
.asleep, .caution { margin: 0; line-height: 1.35 }

/* These are side by side. Sharing it out shortens the lines above, and would otherwise slide the
   button that pays under the pointer. */
.buttons { display: grid; grid-template-columns: 1fr 1fr; gap: 0.5rem }
