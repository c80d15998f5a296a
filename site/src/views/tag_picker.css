.tag-picker { display: flex; gap: 4px; align-items: center }
.tag-picker :global(input) { flex: 1; width: 100% }
