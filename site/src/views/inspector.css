.inspector p { margin: 0 }
.settings { display: grid; grid-template-columns: minmax(0, 2fr) minmax(0, 3fr); gap: 10px 6px; margin-top: 10px }
.whole { grid-column: 1 / -1 }
