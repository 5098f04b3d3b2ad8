.help { width: min(860px, 100vw - 24px); max-width: none }
header { display: flex; align-items: center; justify-content: space-between }
h2 { margin: 0 }
h3 { margin: 12px 0 6px; font-size: 1.05rem }
ul, p { margin: 0 0 10px }
li + li { margin-top: 4px }

.parts { display: grid; gap: 0 36px }
@media (min-width: 760px) { .parts { grid-template-columns: 3fr 2fr } }
