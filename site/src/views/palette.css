.parts { display: flex; flex-wrap: wrap; gap: 5px }
.parts > :global(button) {
  gap: 5px;
  padding-inline: 9px;
  background: var(--card);
  box-shadow: inset 0 0 0 1px var(--border);
}
.parts > :global(button:hover) { box-shadow: inset 0 0 0 1px var(--muted-foreground) }
