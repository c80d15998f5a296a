.export { --code-max-height: 42vh; width: min(720px, 94vw); max-width: none }
footer { display: flex; gap: 8px; justify-content: end; margin-top: 14px }
