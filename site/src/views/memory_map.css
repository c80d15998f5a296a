.stretches {
  display: flex;
  flex-wrap: wrap;
  gap: 10px 28px;
  align-items: start;
  padding-inline: 6px;
}
.stretch {
  display: grid;
  grid-template-columns: repeat(var(--words), minmax(0, 1fr));
  width: calc(var(--words) * 12px);
  max-width: 100%;
}

.addresses {
  display: flex;
  grid-area: 1 / 1 / 2 / -1;
  justify-content: space-between;
  color: var(--muted-foreground);
  font-size: 11px;
  font-variant-numeric: tabular-nums;
}
.cells {
  grid-area: 2 / 1 / 3 / -1;
  height: 20px;
  background: linear-gradient(to right, transparent 1px, var(--border) 1px calc(100% - 1px), transparent 0) 0 0 / calc(100% / var(--words)) 100%;
}

.word, .zone { margin-inline: 1px; border-radius: 2px }
.word {
  display: grid;
  place-items: center;
  background: var(--rate);
  color: white;
  font-size: 11px;
  font-weight: 700;
  line-height: 1;
  cursor: pointer;
}
.word.alarm::before { content: "!" }
.stretches:has(.chosen) .word:not(.chosen) { opacity: 0.4 }
.zone { background: repeating-linear-gradient(135deg, var(--bad) 0 1.5px, var(--card) 1.5px 5px) }

.request { display: flex; flex-direction: column; align-items: center; margin: 4px 1px 0 }
.bracket {
  align-self: stretch;
  height: 6px;
  border: 2px solid var(--rate);
  border-top: 0;
  border-radius: 0 0 3px 3px;
}
.every {
  color: color-mix(in srgb, var(--rate) 75%, var(--foreground));
  font-size: 11px;
  font-weight: 600;
  line-height: 14px;
  white-space: nowrap;
}

.legend {
  display: flex;
  flex-wrap: wrap;
  gap: 2px 12px;
  margin: 0;
  padding: 0;
  color: var(--muted-foreground);
  font-size: 12px;
}
.legend li { display: flex; gap: 4px; align-items: center; margin: 0 }
.legend span { align-self: center; width: 12px; cursor: auto }
.legend .word, .legend .zone { height: 12px; font-size: 9px }
