.words, .rate { font-variant-numeric: tabular-nums; white-space: nowrap }
.rate::before {
  content: "";
  display: inline-block;
  width: 8px;
  height: 8px;
  margin-right: 6px;
  border-radius: 50%;
  background: var(--rate);
}
.serves { color: var(--muted-foreground); font-size: 0.92em; white-space: normal }

@media (min-width: 700px) {
  .requests :global(th), .requests :global(td) { padding-inline: 8px }
}
