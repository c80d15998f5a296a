.rates { display: grid; grid-column: 1 / -1; grid-template-columns: repeat(3, 1fr); gap: 4px }
.rates > span { grid-column: 1 / -1; font-weight: 500 }
.rates button { gap: 5px; justify-content: start; padding-inline: 7px 0; white-space: nowrap }
.rates button::before {
  content: "";
  flex: none;
  width: 7px;
  height: 7px;
  border-radius: 50%;
  background: var(--rate);
}
.rates button[aria-pressed="true"] {
  border-color: var(--rate);
  background: var(--rate);
  color: white;
}
.rates button[aria-pressed="true"]::before { background: white }

.range {
  display: grid;
  grid-column: 1 / -1;
  grid-template-columns: repeat(3, minmax(0, 1fr));
  gap: 6px;
}
