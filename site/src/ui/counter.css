.panel.counter { display: grid; grid-template-columns: minmax(0, 1fr) 16.5rem; padding: 0; overflow: hidden; }
.scene { display: flex; flex-direction: column; }
#goods-in { height: 2.7rem; padding: 0.2rem 1rem; align-content: center; overflow-y: auto; }

#ticket { display: flex; flex-direction: column; min-height: 13rem; padding: 0.8rem 1rem; border-inline-start: 1px dashed var(--border); }
h2 { font-size: 0.95rem; }
ul { flex: 1; margin: 0.4rem 0; padding: 0; font-size: 0.85rem; }
li, .total { display: flex; justify-content: space-between; margin: 0; font-variant-numeric: tabular-nums; }
.essential { font-weight: 700; }
.total { padding-top: 0.35rem; border-top: 1px dashed var(--muted-foreground); font-weight: 700; }
.total.saved { color: var(--saved); }
.total:is(.lost, .knock_on) { color: var(--lost); }

@media (width < 46rem) {
  .panel.counter { grid-template-columns: minmax(0, 1fr); }
  #ticket { border-inline-start: 0; border-top: 1px dashed var(--border); }
}
