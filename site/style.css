@import "stet/look";

@palette { color: #b9581f; gray: warm }

:root {
  --navy: #172433;
  --copper: #c8692f;
  --amber: #f5b52e;
  --paper: light-dark(#f3eee5, #0e141b);
  --panel: light-dark(#fffdf9, #1a222c);
  --saved: light-dark(#18794a, #52c98d);
  --lost: light-dark(#c23a32, #f2796f);
  --real: light-dark(#7038c9, #bd9bf5);
  --panel-radius: 12px;
  --gutter: max(0.75rem, 1.6vw, (100vw - 86rem) / 2);
}

html, body { background: var(--paper); }
h2 { margin: 0; font-size: 1.05rem; }

main { display: grid; grid-template-columns: minmax(0, 1fr); gap: 0.9rem; padding: 0.9rem var(--gutter) 3rem; }

/* Whatever takes the focus is scrolled clear of the sticky top bar. */
main * { scroll-margin-top: 8rem; }

.panel { padding: 0.8rem 1rem; border: 1px solid var(--border); border-radius: var(--panel-radius); background: var(--panel); }
.panel > header { display: flex; flex-wrap: wrap; align-items: baseline; justify-content: space-between; gap: 0.2rem 1rem; }
.panel > header > p, .note { margin: 0; font-size: 0.82rem; line-height: 1.35; color: var(--muted-foreground); }

.thumbnail { flex: none; width: 2.8rem; height: 2.8rem; padding: 0.3rem; border-radius: 8px; background: #22405f; }

/* Tables and fields take their color from this. */
.panel, dialog { --background: var(--panel); }

[role="tabpanel"] { margin-top: 0.8rem; }
.peek { font-size: 0.85rem; }

.legend { display: flex; flex-wrap: wrap; gap: 0.2rem 1.2rem; margin: 0; padding: 0; font-size: 0.8rem; }
.legend li { display: flex; align-items: center; gap: 0.4rem; margin: 0; }
.legend i { width: 1.2rem; }

.workbench { display: grid; grid-template-columns: minmax(0, 1fr); gap: 0.9rem; }

@media (width >= 72rem) {
  .workbench { grid-template-columns: 24rem minmax(0, 1fr); }
}
