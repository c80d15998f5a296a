@import "stet/look";

@palette { color: #1769c9; gray: cool; buttons: ink }

:root {
  --font-size: 14px;
  --spacing: 3.5px;
  --radius: 7px;
  --background: var(--card);

  --good: #1f9d55;
  --tight: #e09400;
  --bad: #dc3545;

  /* The panel is dark, whether the page is light or dark. */
  --hmi-screen: #0d131b;
  --hmi-tile: #1a2430;
  --hmi-track: #334254;
  --hmi-dim: #94a5b8;
  --hmi-text: #eef4fa;
  --hmi-ink: #38bdf8;
  --hmi-green: #3ddc84;
  --hmi-amber: #fbbf24;
  --hmi-red: #ff5c5c;
}

/* Each rate keeps its color everywhere, from hot for the fastest to gray for the slowest. */
[data-rate="ms100"] { --rate: #d1277c }
[data-rate="ms250"] { --rate: #9646d6 }
[data-rate="ms500"] { --rate: #4263eb }
[data-rate="s1"] { --rate: #0b7fae }
[data-rate="s2"] { --rate: #0d8570 }
[data-rate="s10"] { --rate: #6b7686 }

input, select { min-width: 0 }

/* Refusals appear beside the column of settings, and leave the loads in view. */
@media (min-width: 1121px) { .toasts { --toasts-inset: auto auto 1rem 280px } }

/* A heading with its buttons at the far end. */
.heading { display: flex; flex-wrap: wrap; gap: 4px; align-items: center }
.heading > :first-child { margin-right: auto }

/* A card in the middle column. */
.sheet {
  display: grid;
  grid-template-columns: minmax(0, 1fr);
  gap: 8px;
  padding: 12px 14px;
  border: 1px solid var(--border);
  border-radius: 10px;
  background: var(--card);
}
.sheet h2 { margin-block: 0; font-size: 1rem }
.sheet p { margin: 0 }
