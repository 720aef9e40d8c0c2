.circle-vote { width: min(50rem, 100vw - 1rem); max-width: none; padding: 1.5rem }

h2 { margin: 0.1rem 0 0.75rem; outline: none; font-size: 1.8rem }

.spread { display: grid; grid-template-columns: 1fr 1.1fr; align-items: start; gap: 1rem 2rem }
.ballot { display: grid; gap: 0.6rem }

.vote { display: flex; align-items: center; gap: 0.5rem; padding-top: 0.5rem; border-top: 1px solid var(--rule); outline: none }
.vote p { display: grid; flex: 1; margin: 0; font-size: 0.875rem; line-height: 1.35 }
.vote b { font-size: 1rem }
.vote p > span { display: flex; justify-content: space-between }

.ring { --portrait: 23cqw; --debt: 12cqw; container-type: inline-size; position: relative; width: 100%; aspect-ratio: 1 }
.ring.crowded { --portrait: 16cqw }
.ring.crowded .debt { display: none }
.ring > svg { width: 100%; height: 100% }

/* Each of these is swung out from the middle, and then turned upright again. */
.on-ring {
  position: absolute;
  inset: 50% auto auto 50%;
  display: grid;
  place-items: center;
  translate: -50% -50%;
  transform: rotate(var(--turn)) translateY(-36cqw) rotate(calc(-1 * var(--turn)));
}

.on-ring :global(.portrait) { width: var(--portrait); box-shadow: 0 0 0 3px var(--paper) }
.on-ring b { position: absolute; top: 84%; padding: 0 0.4rem; border-radius: 0.3rem; background: var(--paper); font-size: 0.8rem }

.debt { width: var(--debt); height: var(--debt); border: 2px solid; border-radius: 50%; background: #fff }
.debt :global(svg) { width: 60%; height: 60% }

@media (width < 44rem) {
  .circle-vote { padding: 1rem }
  .spread { grid-template-columns: 1fr }
  .ring { max-width: 16rem; margin-inline: auto }
}
