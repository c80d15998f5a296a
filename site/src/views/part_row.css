.part {
  display: grid;
  flex: 1;
  grid-template-columns: minmax(0, 1fr) 42px 112px 280px auto;
  gap: 5px;
  align-items: end;
  min-width: 0;
}
.part :global(label) { gap: 1px; color: var(--muted-foreground); font-size: 11px }
.part :global(input), .part :global(select) {
  padding-left: 6px;
  color: var(--foreground);
  font-size: 13px;
}
.part :global(input) { padding-right: 4px }
.details { display: grid; grid-template-columns: 120px minmax(0, 1fr); gap: 5px }
.details > :global(div) { grid-column: 2; gap: 5px }
.bit { width: 42px }

@media (max-width: 700px), (1120px < width < 1240px) {
  .part { grid-template-columns: minmax(0, 1fr) 42px 112px auto }
  .details { grid-area: 2 / 1 / 3 / 4 }
}
