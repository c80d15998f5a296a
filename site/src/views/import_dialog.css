.import { width: min(640px, 94vw); max-width: none }
.scrolling { max-height: 42vh; overflow: auto }
.faults { margin: 0; padding: 0; list-style: none; overflow-wrap: anywhere }
.faults li { margin: 0; padding-block: 2px }
footer { display: flex; gap: 8px; justify-content: end; margin-top: 14px }
.stats { grid-template-columns: repeat(auto-fit, minmax(116px, 1fr)); gap: 12px }
