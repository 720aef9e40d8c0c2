.threads { position: absolute; inset: 0; width: 100%; height: 100% }

.strand { fill: none; stroke-width: 4; stroke-linecap: round }
.strand.heavy { stroke-width: 8 }
.strand.secret { stroke-dasharray: 2 3; opacity: 0.7 }
.strand.treat { stroke: #d9a021; stroke-width: 8; stroke-dasharray: 0 16 }
.arrowhead.treat { fill: #d9a021 }

.token {
  position: absolute;
  display: grid;
  place-items: center;
  width: 5.8cqw;
  min-width: 0;
  height: 5.8cqw;
  min-height: 0;
  padding: 0;
  border: 0.35cqw solid currentColor;
  border-radius: 50%;
  background: #fff;
  box-shadow: 0 0.3cqw 0.7cqw #0004;
  translate: -50% -50%;
  transition: scale 0.15s;
}

.token:hover { background: #fff; scale: 1.2 }
.token.secret { border-style: dashed; background: var(--paper-shade) }
.token :global(svg) { width: 3.3cqw; height: 3.3cqw }

.strand.dim, .arrowhead.dim { opacity: 0.14 }
.token.dim:not(:hover, :focus-visible) { box-shadow: none; opacity: 0.35 }

.legend {
  grid-area: legend;
  display: flex;
  flex-wrap: wrap;
  justify-content: center;
  gap: 0.1rem 1rem;
  margin: 0;
  padding: 0;
  color: #d5c3b4;
  font-size: 0.78rem;
  list-style: none;
}

.legend li { display: flex; align-items: center; gap: 0.3rem; margin: 0 }
.legend svg { width: 1.7rem }
.sample { stroke: currentColor; stroke-width: 4 }
.sample.heavy { stroke-width: 10 }
.sample.secret { stroke-dasharray: 10 7 }
.sample.treat { stroke: #d9a021; stroke-width: 8; stroke-dasharray: 0 13; stroke-linecap: round }

@media (prefers-reduced-motion: no-preference) {
  .strand.open { animation: unwind 0.8s ease-out }
  .token { animation: land 0.5s ease-out }
}

@keyframes unwind {
  from { stroke-dasharray: 0 100 }
  to { stroke-dasharray: 100 0 }
}

@keyframes land {
  from { opacity: 0; scale: 2 }
}
