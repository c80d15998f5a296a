.app { display: grid; grid-template: auto minmax(0, 1fr) / 264px minmax(0, 1fr) 288px; height: 100dvh }

main { padding: 14px 18px; overflow: auto; background: var(--muted) }
.section { display: grid; grid-template-columns: minmax(0, 1fr); gap: 12px; max-width: 1080px; margin: 0 auto; padding: 0 }
aside { overflow: auto; background: var(--card) }
aside > :global(section) { padding: 14px 16px; border-bottom: 1px solid var(--border) }
aside > :global(section:last-child) { border-bottom: 0 }
aside :global(h2) { margin-block: 0; color: var(--muted-foreground); font-size: 0.78rem; font-weight: 600; letter-spacing: 0.05em; text-transform: uppercase }
.left { border-right: 1px solid var(--border) }
.right { border-left: 1px solid var(--border) }
