.summary { display: grid; gap: 8px }
.summary p { margin: 0 }
.headline { display: flex; align-items: center; justify-content: space-between }
.load {
  font-size: 2.3rem;
  font-variant-numeric: tabular-nums;
  letter-spacing: -0.03em;
  line-height: 1;
}
.merging { font-size: 0.92em }

.load-bar {
  display: block;
  height: 5px;
  overflow: hidden;
  border-radius: 5px;
  background: var(--border);
}
.summary .load-bar { height: 9px }
.load-bar span { display: block; height: 100%; background: var(--bad); transition: width 0.3s }
.load-bar[data-verdict="fresh"] span { background: var(--good) }
.load-bar[data-verdict="tight"] span { background: var(--tight) }
