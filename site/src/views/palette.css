.parts { display: flex; flex-wrap: wrap; gap: 5px }
.parts > :global(button) { gap: 5px; padding-inline: 9px }
