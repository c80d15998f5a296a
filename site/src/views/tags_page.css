.new-tag { display: flex; flex-wrap: wrap; gap: 8px; align-items: end; max-width: none }
.new-tag button { align-self: end }
.grows { flex: 1 1 140px }
.short { width: 90px }
.filling { width: 100% }
.number { text-align: end }
.users { color: var(--muted-foreground); font-size: 12px; white-space: normal }
