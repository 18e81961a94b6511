header {
  position: sticky;
  top: 0;
  z-index: 5;
  display: flex;
  flex-wrap: wrap;
  align-items: center;
  gap: 0.5rem min(2rem, 2vw);
  padding: 0.6rem var(--gutter);
  color: #f4efe7;
  background: var(--navy);
  border-bottom: 3px solid var(--copper);
}

hgroup { display: block; }
hgroup p { margin: 0; font-size: 0.68rem; letter-spacing: 0.16em; text-transform: uppercase; color: #eeb089; }
h1 { margin: 0; font-size: 1.3rem; line-height: 1.1; }

.today { flex: 1; max-width: 15rem; }
.today p { margin: 0 0 0.3rem; font-weight: 700; font-variant-numeric: tabular-nums; white-space: nowrap; }
.today span { font-weight: 400; color: #aebccb; }
.track { height: 4px; border-radius: 2px; background: #ffffff26; }
.track div { height: 100%; border-radius: inherit; background: #eeb089; }

.controls { display: flex; align-items: center; gap: 0.5rem; margin-inline-start: auto; }
.play { min-width: 5.8rem; }

@media (width < 40rem) {
  header { column-gap: 1rem; }
  h1 { font-size: 1.1rem; }
  .today { max-width: none; font-size: 0.8rem; }
  .controls { flex: 1 0 100%; gap: 0.3rem; }
  .play { flex: 1; min-width: 0; }
}
