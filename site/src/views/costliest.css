ol { display: grid; gap: 11px; margin: 10px 0; padding: 0; list-style: none }
.share { display: grid; grid-template-columns: minmax(0, 1fr) auto; gap: 3px 8px; margin: 0 }
.share-name {
  justify-self: start;
  max-width: 100%;
  overflow: hidden;
  text-overflow: ellipsis;
  white-space: nowrap;
}
.share-load { font-weight: 600; font-variant-numeric: tabular-nums }
.share-bar {
  grid-column: 1 / -1;
  min-width: 2px;
  height: 5px;
  border-radius: 5px;
  background: var(--primary-text);
  transition: width 0.3s;
}
.alarms .share-bar { background: var(--muted-foreground) }
.share-name:hover, .chosen { color: var(--primary-text) }
.relief { grid-column: 1 / -1; justify-self: start; font-size: 0.9em }
