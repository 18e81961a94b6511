.scoreboard { display: grid; align-content: center; gap: 0.6rem; }
h2 { font-size: 1.25rem; line-height: 1.2; }
p { margin: 0; font-size: 0.9rem; line-height: 1.4; }
b { color: var(--primary-text); }

dl { display: grid; grid-template-columns: repeat(auto-fit, minmax(8.5rem, 1fr)); gap: 1rem 0.5rem; margin: 0; }
dt { font-size: 0.85rem; font-weight: 600; color: var(--foreground); }
dd { margin: 0; }
dt + dd { font-size: 1.8rem; font-weight: 700; line-height: 1.15; letter-spacing: -0.02em; font-variant-numeric: tabular-nums; }
.saved { color: var(--saved); }
.lost { color: var(--lost); }
