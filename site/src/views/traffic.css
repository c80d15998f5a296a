.wire {
  position: relative;
  height: 36px;
  overflow: hidden;
  background: linear-gradient(var(--border), var(--border)) 0 14px / 100% 2px no-repeat;
}
.tape { position: absolute; inset: 0 }
.exchange {
  position: absolute;
  top: 0;
  height: 30px;
  min-width: 2px;
  border-right: 1px solid var(--card);
  border-radius: 3px;
  background: var(--rate);
}
.late::after {
  content: "";
  position: absolute;
  inset: 32px 0 -6px;
  border-radius: 2px;
  background: var(--bad);
}
.late-key { color: var(--muted-foreground); font-size: 12px }
.late-key::before {
  content: "";
  display: inline-block;
  width: 14px;
  height: 4px;
  margin-right: 5px;
  border-radius: 2px;
  background: var(--bad);
  vertical-align: middle;
}

/* The preview ticks every 50 ms, and this smooths the steps. */
@media (prefers-reduced-motion: no-preference) { .tape { transition: translate 50ms linear } }
