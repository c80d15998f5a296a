.head { --state: var(--hmi-dim); display: flex; flex: none; gap: 0.7em; align-items: center }
.head.running { --state: var(--hmi-green) }
.head.fault { --state: var(--hmi-red) }
.head svg {
  flex: none;
  width: 3em;
  fill: none;
  stroke: var(--state);
  stroke-width: 1.6;
  stroke-linejoin: round;
}
.running .rotor {
  stroke-dasharray: 3.2 0.8;
  animation: turn 2.4s linear infinite var(--motion, paused);
}
@keyframes turn { to { rotate: 360deg } }
@media (prefers-reduced-motion: reduce) { .running .rotor { animation: none } }

.titles { display: grid; gap: 0.15em; min-width: 0 }
.motor-name {
  overflow: hidden;
  font-size: 1.12em;
  font-weight: 600;
  text-overflow: ellipsis;
  white-space: nowrap;
}
.bits { display: flex; flex-wrap: wrap; gap: 0.1em 0.9em; font-size: 0.88em }
.bit { --light: var(--hmi-green); color: var(--hmi-dim); white-space: nowrap }
.bit.alarm { --light: var(--hmi-red) }
.bit::before {
  content: "";
  display: inline-block;
  width: 0.7em;
  height: 0.7em;
  margin-right: 0.35em;
  border-radius: 50%;
  background: var(--hmi-track);
}
.bit.on { color: var(--light) }
.bit.on::before { background: var(--light); box-shadow: 0 0 0.5em var(--light) }

/* As a motor narrows, the bars give way to the numbers, then the names, and then the gaps. */
.lines {
  --gap: clamp(0em, (100cqw - 5em) / 2, 0.6em);
  display: grid;
  flex: 1;
  grid-template-columns: minmax(0, 5.2em) 1fr max-content;
  gap: 0 var(--gap);
  align-content: space-evenly;
  align-items: center;
  margin-top: 0.3em;
}
.line { display: contents }
.part { overflow: hidden; color: var(--hmi-dim); text-overflow: ellipsis; white-space: nowrap }
.bar { height: 0.35em; border-radius: 1em; background: var(--hmi-track) }
.bar span { display: block; height: 100%; border-radius: inherit; background: var(--hmi-ink) }
.amount {
  /* It has the room that faces.css gives any number, less the gaps between the three columns. */
  --room: calc(100cqw + var(--overrun) - 2 * var(--gap));
  min-width: min(5em, 100cqw);
  max-width: calc(100cqw - 2 * var(--gap));
  font-variant-numeric: tabular-nums;
  text-align: end;
  white-space: nowrap;
}
.amount small { color: var(--hmi-dim); font-size: 0.85em }
