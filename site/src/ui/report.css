#report { display: grid; grid-template-columns: repeat(auto-fit, minmax(min(19rem, 100%), 1fr)); gap: 1.5rem 3rem; padding: 1.5rem; outline: none; }

h2 { font-size: 2.2rem; line-height: 1.1; letter-spacing: -0.02em; }
h2 b { display: block; color: var(--saved); }
h3 { margin: 0 0 0.6rem; font-size: 1rem; }
#summary { margin-block: 0.8rem 1.2rem; }

dl { display: grid; gap: 0.4rem; margin: 0; font-size: 0.9rem; }
dl div, .name { display: flex; justify-content: space-between; gap: 1rem; }
dl div:last-child { padding-top: 0.4rem; border-top: 1px solid var(--foreground); font-weight: 700; }
dt { font: inherit; color: inherit; }
dd { margin: 0; font-variant-numeric: tabular-nums; white-space: nowrap; }

ol { display: grid; gap: 0.7rem; margin: 0; padding: 0; list-style: none; }
li { margin: 0; }
.name { margin: 0; font-size: 0.9rem; font-weight: 600; }
.bar { height: 0.6rem; min-width: 2px; margin-block: 0.15rem; border-radius: 3px; background: light-dark(#b5c2cf, #4b5c6f); }
.you .bar { background: var(--copper); }
