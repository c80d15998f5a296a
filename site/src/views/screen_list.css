.screen {
  display: grid;
  grid-template-columns: minmax(0, 1fr) auto;
  gap: 4px 8px;
  flex: 1;
  min-width: 0;
  padding: 7px 9px 9px;
  border-radius: var(--radius);
  text-align: start;
}
.screen:hover { background: var(--muted) }
.screen[aria-current="true"] { background: var(--accent); font-weight: 600 }
.screen > :global(:last-child) { grid-column: 1 / -1 }
.screen-name { overflow: hidden; text-overflow: ellipsis; white-space: nowrap }
.screen-load { font-variant-numeric: tabular-nums }

.screens { gap: 2px; margin: 4px -6px 0 -12px }
.screens > :global(li) { gap: 0; padding: 0; border: 0; background: none; box-shadow: none }
