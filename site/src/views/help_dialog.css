.help { width: min(640px, 94vw); max-width: none }
.keys { display: grid; grid-template-columns: repeat(auto-fit, minmax(240px, 1fr)); gap: 0 32px }
footer { display: flex; justify-content: end; margin-top: 14px }
