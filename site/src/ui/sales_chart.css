.weeks { display: grid; grid-template-columns: repeat(8, minmax(0, 1fr)); gap: 0.7rem; margin-block: 0.8rem 0.6rem; }
figure { margin: 0; }
figcaption { margin-top: 0.3rem; font-size: 0.72rem; color: var(--muted-foreground); }
figcaption b { color: var(--foreground); }

.days { display: flex; gap: 3px; }
.day { display: flex; flex: 1; flex-direction: column-reverse; gap: 2px; }

i { height: 9px; border-radius: 2px; background: light-dark(#f3efe7, #202a35); }
.sold { background: light-dark(#b5c2cf, #4b5c6f); }
.saved { background: light-dark(#2fb171, #52c98d); }
.lost { background: light-dark(#b3312a, #d9544a); }
.knock_on { box-shadow: inset 0 0 0 2px var(--lost); }

@media (width < 46rem) { .weeks { grid-template-columns: repeat(4, minmax(0, 1fr)); } figcaption b { display: block; } }
