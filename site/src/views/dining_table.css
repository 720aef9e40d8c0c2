/* Everything on the table is sized in hundredths of its width, so that it scales as one picture. */
.dining-table {
  grid-area: table;
  container-type: inline-size;
  position: relative;
  width: min(100%, max(30rem, 100dvh - 6.5rem));
  aspect-ratio: 1;
  margin-inline: auto;
  outline: none;
}

.seat {
  position: absolute;
  display: grid;
  justify-items: center;
  width: 17cqw;
  padding: 0;
  background: none;
  translate: -50% -50%;
}

.seat :global(.portrait) {
  width: 13cqw;
  box-shadow: 0 0 0 0.6cqw var(--mood), 0 0.8cqw 2cqw #0008;
  transition: scale 0.15s, box-shadow 0.3s;
}

button.seat:hover :global(.portrait) { scale: 1.06 }

.place-card {
  position: relative;
  display: grid;
  min-width: 12cqw;
  margin-top: -1.2cqw;
  padding: 0.3cqw 1cqw;
  border-radius: 0.8cqw;
  background: var(--paper);
  color: var(--ink);
  font-size: max(0.65rem, 2.1cqw);
  line-height: 1.15;
  text-align: center;
  white-space: nowrap;
  box-shadow: 0 0.3cqw 1cqw #0006;
}

.place-card b { font-family: var(--font-heading); font-size: 1.15em }
.place-card .amount { color: var(--mood); font-weight: 600; font-variant-numeric: tabular-nums }

.seat[aria-pressed="true"] { background: none }

.seat[aria-pressed="true"] :global(.portrait) {
  box-shadow: 0 0 0 0.6cqw var(--mood), 0 0 0 1.1cqw var(--candle), 0 0 4cqw 1cqw #f3c87588;
}

.tag {
  position: absolute;
  top: -0.5cqw;
  padding: 0 1cqw;
  border-radius: 2cqw;
  background: var(--bad);
  color: #fff;
  white-space: nowrap;
  font: italic 600 max(0.6rem, 2cqw) / 1.35 var(--font-heading);
}

.tag.adrift { background: #cfe0ee; color: #1f3d57 }

.vacant .place-card { background: #4b3835; color: #d5c3b4; box-shadow: none }
.vacant[aria-pressed="true"] .place-card { box-shadow: 0 0 0 0.4cqw var(--candle) }
