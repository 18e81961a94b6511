.bin-sheet { width: min(36rem, 100vw); max-width: none; background: var(--panel); }
header { display: flex; align-items: center; gap: 0.8rem; }
header div { flex: 1; }
h2 { font-size: 1.25rem; }
h3, p { margin: 0; font-size: 0.92rem; }

dl { display: grid; grid-template-columns: repeat(4, 1fr); gap: 0.3rem; margin: 0; }
dt { font-size: 0.78rem; color: var(--muted-foreground); }
dd { margin: 0; font-size: 1.6rem; font-weight: 700; line-height: 1.2; }
.real { color: var(--real); }

section { --gap: 0.4rem; }
