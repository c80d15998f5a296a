.running { --motion: running }

.banner {
  display: flex;
  gap: 0.5em;
  align-items: center;
  align-self: stretch;
  max-width: 75%;
  padding-inline: 0.9em;
  color: var(--hmi-dim);
}
.banner span { overflow: hidden; text-overflow: ellipsis }
.banner.lagging { color: var(--hmi-amber) }
.banner.raised { background: #d92626; color: white; font-weight: 700 }

.switches { display: flex; flex-wrap: wrap; gap: 4px 12px; align-items: center }
