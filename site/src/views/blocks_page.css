.choices { display: flex; flex-wrap: wrap; gap: 6px }
.choices button[aria-pressed="true"] {
  background: var(--primary);
  color: var(--primary-foreground);
}

.overview { grid-template-columns: repeat(auto-fit, minmax(min(100%, 272px), 1fr)); gap: 16px }
.faceplate {
  --cell: 16px;
  position: relative;
  height: calc(var(--cell) * var(--rows));
  border-radius: 10px;
  background: var(--hmi-screen);
}
.about { display: grid; gap: 10px; align-content: start }
.about button { justify-self: start }
