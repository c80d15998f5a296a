.speeds { display: grid; grid-template-columns: repeat(auto-fit, minmax(112px, 1fr)); gap: 8px }
.speed {
  display: grid;
  grid-template-columns: 1fr;
  gap: 6px;
  padding: 10px;
  border: 1px solid var(--border);
  border-radius: var(--radius);
  text-align: start;
  white-space: nowrap;
}
.speed:hover { background: var(--muted) }
.speed[aria-pressed="true"] {
  border-color: var(--primary-text);
  box-shadow: 0 0 0 1px var(--primary-text);
}
.trial { color: var(--muted-foreground); font-size: 12px }

.limits {
  display: grid;
  grid-template-columns: repeat(2, minmax(0, 200px));
  gap: 12px;
  align-items: end;
  margin-top: 8px;
}
.new-zone {
  display: grid;
  grid-template-columns: 84px 84px minmax(0, 1fr) auto;
  gap: 8px;
  align-items: end;
  max-width: none;
  margin-top: 4px;
}
.new-zone button { align-self: end }
