/* Sizes are in the panel's grid cells, so that a face scales with the panel. As a length, a cell
   is worked out where it's set, and not again inside each container here. */
@property --cell { syntax: "<length>"; inherits: true; initial-value: 0px }

.face {
  --side-padding: calc(var(--cell) * 0.65);
  /* A number may run on through that padding, to a tenth of a cell from the face's edge. */
  --overrun: calc(var(--side-padding) - var(--cell) * 0.1);
  container-type: inline-size;
  position: absolute;
  inset: calc(var(--cell) * 0.18);
  display: flex;
  flex-direction: column;
  padding: calc(var(--cell) * 0.5) var(--side-padding);
  overflow: hidden;
  border-radius: calc(var(--cell) * 0.45);
  background: var(--hmi-tile);
  color: var(--hmi-text);
  font-size: calc(var(--cell) * 0.86);
  line-height: 1.25;
  text-align: start;
}

/* A number has the width between the paddings, and overruns one of them. */
.face > :global(*) { --room: calc(100cqw + var(--overrun)) }

.name {
  flex: none;
  overflow: hidden;
  color: var(--hmi-dim);
  text-overflow: ellipsis;
  white-space: nowrap;
}
.figure {
  font-size: 1.55em;
  font-weight: 600;
  font-variant-numeric: tabular-nums;
  white-space: nowrap;
}
.figure small { color: var(--hmi-dim); font-size: 0.6em; font-weight: 400 }
.readout { margin-block: auto; font-size: 1.25em; text-align: end }

.gauge { container-type: size; position: relative; flex: 1; min-height: 0 }
.gauge svg { display: block; width: 100%; height: 100% }
.track, .swept { fill: none; stroke: var(--hmi-track); stroke-width: 6 }
.swept { stroke: var(--hmi-ink); transition: stroke-dasharray 0.2s }
.tick { stroke: var(--hmi-dim); stroke-width: 0.7 }
.needle { fill: var(--hmi-text); transition: rotate 0.2s }
.hub { fill: var(--hmi-text) }
/* The scale's two numbers are centered under the ends of the arc. So each has room until it nears
   the other, or until it has overrun the padding, whichever comes first. */
.ends {
  /* One unit of the dial's drawing, whose viewBox in faces.stet is 104 by 86. */
  --unit: min(100cqw / 104, 100cqh / 86);
  /* The arc ends about 36 units to either side of the hub. */
  --ends-apart: calc(var(--unit) * 72);
  --least-gap: calc(var(--unit) * 4);
  --room: min(var(--ends-apart) - var(--least-gap), 100cqw + 2 * var(--overrun) - var(--ends-apart));
  position: absolute;
  inset: calc(50% + var(--unit) * 33.6) 0 auto;
  display: grid;
  grid-template-columns: repeat(2, var(--ends-apart));
  justify-content: center;
  justify-items: center;
  color: var(--hmi-dim);
  font-size: calc(var(--unit) * 8);
  text-rendering: geometricPrecision;
}
.under-dial { margin-top: -0.5em; text-align: center }

.vessel {
  position: relative;
  flex: 1;
  width: 72%;
  margin: 0.6em auto;
  overflow: hidden;
  border: calc(var(--cell) * 0.12) solid var(--hmi-track);
  border-radius: calc(var(--cell) * 1.1);
  background: linear-gradient(to top, var(--hmi-dim) 1px, transparent 1px) right bottom / 14% 10% repeat-y;
}
.liquid {
  position: absolute;
  inset: auto 0 0;
  border-top: 2px solid var(--hmi-ink);
  background: linear-gradient(#38bdf899, #2563eb66);
  transition: height 0.3s;
}
.under-tank { font-size: 0.9em; text-align: center }

.corner {
  position: absolute;
  top: 0.4em;
  right: 0.75em;
  max-width: var(--room);
  background: inherit;
  box-shadow: -0.5em 0 var(--hmi-tile);
  font-size: 0.85em;
}
.plot { display: flex; flex: 1; gap: 0.5em; min-height: 0; margin-top: 0.8em }
.axis {
  display: flex;
  flex-direction: column;
  justify-content: space-between;
  color: var(--hmi-dim);
  font-size: 0.8em;
  text-align: end;
}
.plot svg { flex: 1; min-width: 0; height: 100% }
.rules, .plot polyline { fill: none; vector-effect: non-scaling-stroke }
.rules { stroke: var(--hmi-track) }
.plot polyline { stroke: var(--hmi-ink); stroke-width: 2; stroke-linejoin: round }

.lamp { display: flex; flex: 1; gap: 0.6em; align-items: center; min-height: 0 }
.lamp-name { overflow: hidden; text-overflow: ellipsis }
.bulb {
  flex: none;
  width: 1.5em;
  height: 1.5em;
  border-radius: 50%;
  background: color-mix(in srgb, var(--light) 20%, #0b1016);
}
.bulb.on {
  background: radial-gradient(circle at 35% 30%, #fffc, var(--light) 50%);
  box-shadow: 0 0 0.8em var(--light);
}
.bulb[data-color="green"] { --light: var(--hmi-green) }
.bulb[data-color="amber"] { --light: var(--hmi-amber) }
.bulb[data-color="red"] { --light: var(--hmi-red) }
.bulb[data-color="blue"] { --light: var(--hmi-ink) }

.dimmed { opacity: 0.55 }
.dimmed .axis { margin-bottom: calc(var(--cell) * 0.6) } /* Clear of the Hidden mark. */
.dimmed .needle, .dimmed .liquid { display: none }

.stale { --hmi-ink: #7b8794; --hmi-text: #9aa6b2; box-shadow: inset 0 0 0 1.5px var(--hmi-amber) }
.stale .corner { padding-top: 0.85em } /* Clear of the mark. */
.stale-mark {
  position: absolute;
  inset: 0 0 auto auto;
  padding: 0.1em 0.5em;
  border-bottom-left-radius: 0.4em;
  background: var(--hmi-amber);
  color: #1b1300;
  font-size: 0.8em;
  font-weight: 700;
}
