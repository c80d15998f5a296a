.new-tag { display: flex; flex-wrap: wrap; gap: 8px; align-items: end; max-width: none }
.new-tag button { align-self: end }
.grows { flex: 1 1 140px }
.short { width: 90px }
.filling { width: 100% }
.tag-name { min-width: 120px }
.number { text-align: end }
.usage { display: grid; justify-items: start; font-size: 12px; line-height: 1.3; white-space: normal }
.users { color: var(--muted-foreground) }

/* The fields have their own padding, and need the room. */
.tags :global(:is(th, td)) { padding-inline: 3px }
