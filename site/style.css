@import "stet/look";

@palette { color: #1769c9; gray: cool; buttons: ink }

:root {
  --font-size: 14px;
  --spacing: 3.5px;
  --radius: 7px;

  --good: #1f9d55;
  --tight: #e09400;
  --bad: #dc3545;

  /* The panel is dark, whether the page is light or dark. */
  --hmi-screen: #0d131b;
  --hmi-tile: #1a2430;
  --hmi-track: #334254;
  --hmi-dim: #94a5b8;
  --hmi-text: #eef4fa;
  --hmi-ink: #38bdf8;
  --hmi-green: #3ddc84;
  --hmi-amber: #fbbf24;
  --hmi-red: #ff5c5c;
}
