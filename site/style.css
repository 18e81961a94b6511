@import "stet/look";

@palette { color: #b9581f; gray: warm }

:root {
  --navy: #172433;
  --copper: #c8692f;
  --amber: #f5b52e;
  --paper: light-dark(#f3eee5, #0e141b);
  --panel: light-dark(#fffdf9, #1a222c);
  --saved: light-dark(#18794a, #52c98d);
  --lost: light-dark(#c23a32, #f2796f);
  --real: light-dark(#7038c9, #bd9bf5);
  --panel-radius: 12px;
  --gutter: max(0.75rem, 1.6vw, (100vw - 86rem) / 2);
}

html, body { background: var(--paper); }
h2 { margin: 0; font-size: 1.05rem; }

main { display: grid; grid-template-columns: minmax(0, 1fr); gap: 0.9rem; padding: 0.9rem var(--gutter) 3rem; }
