.project-name {
  padding-right: 0.9em;
  overflow: hidden;
  color: var(--hmi-dim);
  text-overflow: ellipsis;
}

.widget { border-radius: calc(var(--cell) * 0.6); outline: none; cursor: grab }
.widget:hover { box-shadow: inset 0 0 0 1.5px var(--hmi-track) }
.widget.selected { z-index: 2; box-shadow: inset 0 0 0 2px var(--hmi-ink) }

.hidden-mark {
  position: absolute;
  inset: auto auto calc(var(--cell) * 0.18) calc(var(--cell) * 0.18);
  padding: 0 0.5em;
  border-radius: 0 0.5em;
  background: var(--hmi-track);
  font-size: calc(var(--cell) * 0.72);
  font-weight: 700;
}

.cost {
  position: absolute;
  inset: -5px auto auto 50%;
  translate: -50%;
  z-index: 1;
  padding: 0 6px;
  border-radius: 9px;
  background: #ff9d5c;
  color: #2a1200;
  font-size: clamp(8px, var(--cell) * 0.72, 12px);
  font-weight: 700;
}

.grid {
  display: grid;
  grid-area: 1 / 1 / -1 / -1;
  place-items: center;
  background: radial-gradient(var(--hmi-track) 0.8px, transparent 1.2px) calc(var(--cell) / 2) calc(var(--cell) / 2) / var(--cell) var(--cell);
  color: var(--hmi-dim);
}

.grip {
  position: absolute;
  inset: auto 0 0 auto;
  width: 20px;
  height: 20px;
  cursor: nwse-resize;
  touch-action: none;
}
.grip::after {
  content: "";
  position: absolute;
  inset: 9px 0 0 9px;
  border-radius: 3px;
  background: var(--hmi-ink);
}

.landing {
  z-index: 3;
  border: 2px dashed var(--hmi-ink);
  border-radius: calc(var(--cell) * 0.6);
  background: #38bdf826;
}
