header {
  display: flex;
  grid-column: 1 / -1;
  gap: 8px 24px;
  align-items: center;
  min-height: 50px;
  padding: 0 16px;
  border-bottom: 1px solid var(--border);
  background: var(--card);
}
h1 {
  display: flex;
  min-width: 242px;
  gap: 8px;
  align-items: center;
  margin: 0;
  font-size: 1.15rem;
  letter-spacing: -0.01em;
}
h1 :global(svg) { color: var(--primary-text) }
.tools { display: flex; gap: 4px; align-items: center; margin-left: auto }
.sections { align-self: stretch; margin: 0; border: 0; gap: 22px; box-shadow: none }

@media (max-width: 1120px) { h1 { min-width: 0 } }

@media (max-width: 980px) {
  header { flex-wrap: wrap; gap: 0; padding: 6px 10px 0 }
  .sections { order: 1; gap: 12px; width: 100%; overflow-x: auto }
  .tools { gap: 0 }
}

@media (max-width: 480px) { .wordmark { position: absolute; clip-path: inset(50%) } }
