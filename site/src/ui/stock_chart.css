figure { display: grid; grid-template-columns: auto minmax(0, 1fr); gap: 0.3rem 0.5rem; margin: 0; font-size: 0.72rem; line-height: 1; color: var(--muted-foreground); }
.units { display: flex; flex-direction: column; justify-content: space-between; margin-block: -0.35rem; text-align: end; }
.dates { grid-column: 2; display: flex; justify-content: space-around; }

svg { width: 100%; height: 10rem; overflow: visible; }
path { fill: none; stroke: currentcolor; stroke-linejoin: round; vector-effect: non-scaling-stroke; }
.axis { color: var(--border); }
.record { color: light-dark(#22405f, #dbe7f3); stroke-width: 2; }
.shelf { color: var(--real); stroke-width: 4; opacity: 0.6; }
.reorder { color: var(--copper); stroke-dasharray: 5 4; }
.silence { color: color-mix(in srgb, var(--amber) 25%, transparent); fill: currentcolor; }
.count { color: var(--saved); stroke-width: 10; stroke-linecap: round; }

i { border-top: 3px solid; }
i.reorder { border-top: 2px dashed; }
i.silence { border-top-width: 12px; }
.legend i.count { width: 0; border: 5px solid; border-radius: 50%; }
