.panel { width: min(38rem, 100vw - 1.5rem); max-width: none }
header { display: flex; align-items: center; justify-content: space-between }
h2 { font: 400 1.7rem/1.1 var(--serif); letter-spacing: 0 }
