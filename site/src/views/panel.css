.bezel {
  container-type: inline-size;
  padding: 12px 12px 0;
  border-radius: 14px;
  background: linear-gradient(#3a424d, #252b33);
  box-shadow: inset 0 1px #ffffff30, 0 10px 24px -10px #0f172a80;
}
.maker {
  display: block;
  color: #98a2ae;
  font-size: 9px;
  font-weight: 700;
  letter-spacing: 0.3em;
  line-height: 20px;
  text-align: center;
}

.display {
  --cell: calc(100cqw / 48);
  overflow: hidden;
  border-radius: 4px;
  background: var(--hmi-screen);
  color: var(--hmi-text);
  user-select: none;
}
.title-bar, nav {
  display: flex;
  height: calc(var(--cell) * 2);
  font-size: calc(var(--cell) * 0.88);
  white-space: nowrap;
}
.title-bar { gap: 1em; align-items: center; justify-content: space-between; padding-left: 0.9em }
.title-bar b { overflow: hidden; font-size: 1.1em; text-overflow: ellipsis }

.field {
  display: grid;
  grid-template: repeat(26, var(--cell)) / repeat(48, var(--cell));
  isolation: isolate;
}
.placed { position: relative; min-width: 0; min-height: 0 }

nav button {
  flex: 1;
  min-width: 0;
  min-height: 0;
  padding: 0 0.5em;
  overflow: hidden;
  border-radius: 0;
  color: var(--hmi-dim);
  font-size: inherit;
  text-align: center;
  text-overflow: ellipsis;
  outline-offset: -2px;
}
nav button:hover { background: var(--hmi-tile) }
nav button[aria-current="true"] {
  box-shadow: inset 0 -2px var(--hmi-ink);
  color: var(--hmi-text);
  font-weight: 600;
}
