.app {
  display: grid;
  grid-template: auto minmax(0, 1fr) / 264px minmax(0, 1fr) 288px;
  height: 100dvh;
}

main { padding: 14px 18px; overflow: auto; background: var(--muted) }
.section {
  display: grid;
  grid-template-columns: minmax(0, 1fr);
  gap: 12px;
  max-width: 1080px;
  margin: 0 auto;
  padding: 0;
}
.unreadable {
  display: flex;
  flex-wrap: wrap;
  gap: 8px;
  align-items: center;
  justify-content: space-between;
}
aside { overflow: auto; background: var(--card) }
aside > :global(section) { padding: 14px 16px; border-bottom: 1px solid var(--border) }
aside > :global(section:last-child) { border-bottom: 0 }
aside :global(h2) {
  margin-block: 0;
  color: var(--muted-foreground);
  font-size: 0.78rem;
  font-weight: 600;
  letter-spacing: 0.05em;
  text-transform: uppercase;
}
.left { border-right: 1px solid var(--border) }
.right { border-left: 1px solid var(--border) }

/* On a tablet the side columns go under the middle one, and on a phone under each other. */
@media (max-width: 1120px) {
  .app {
    grid-template: none / repeat(2, minmax(0, 1fr));
    align-content: start;
    height: auto;
    min-height: 100dvh;
  }
  main { grid-area: 2 / 1 / 3 / -1; border-bottom: 1px solid var(--border) }
  .right { border-left: 0 }
}

@media (max-width: 600px) {
  .app { grid-template-columns: minmax(0, 1fr) }
  main { padding: 10px 8px }
  .left { border-right: 0; border-bottom: 1px solid var(--border) }
}
