.guide { width: min(38rem, 100vw - 2rem); max-width: none; }
.stack { --gap: 0.7rem; }
h2 { font-size: 1.3rem; outline: none; }
p { margin: 0; }
