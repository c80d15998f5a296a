.link { justify-self: start; font-size: 12px }
.listing { columns: 18em; margin: 0; padding: 0; list-style: none; font-size: 12px }
.listing li { margin: 0 0 2px; break-inside: avoid }
