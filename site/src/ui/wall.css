.wall { padding: 0.8rem 1rem 1rem; border-radius: var(--panel-radius); color: #f4efe7; background: var(--navy); }

header { display: flex; flex-wrap: wrap; align-items: baseline; gap: 0.2rem 0.75rem; }
header p { flex: 1 1 14rem; margin: 0; font-size: 0.82rem; color: #aebccb; }

/* The bottom border is the racking's beam. */
.aisle {
  display: grid;
  grid-template-columns: repeat(6, minmax(0, 1fr));
  gap: 0.5rem;
  padding: 0.55rem 0.3rem 0;
  border-bottom: 6px solid var(--copper);
}

.bin {
  --plastic: #2f6297;
  container-type: inline-size;
  position: relative;
  display: block;
  padding: 0;
  border-radius: 7px 7px 2px 2px;
  background: linear-gradient(#0f1822, #1d3652);
  box-shadow: inset 0 0 0 2px var(--plastic);
}
.bin:hover { --plastic: #5b9be0; }
.bin.flagged:hover { --plastic: #ffd87f; }
.bin.flagged { --plastic: var(--amber); }

.front {
  display: flex;
  flex-wrap: wrap;
  align-items: center;
  justify-content: space-between;
  padding: 0.15rem 0.35rem 0.05rem;
  border: 4px solid var(--plastic);
  color: #1b2531;
  background: #fbf8f1;
  line-height: 1.2;
}
.name { flex: 1 0 100%; font-size: min(0.78rem, 10.4cqi); font-weight: 600; text-align: start; white-space: normal; }
.code { font-size: 0.7rem; color: #5d6876; }
.recorded { font-size: 1.05rem; font-variant-numeric: tabular-nums; }

@container (width < 7.6rem) { .code:has(+ :global(.real)) { display: none; } }

.tags { position: absolute; inset: -0.25rem -0.15rem auto; z-index: 1; display: flex; }
.tag { display: flex; align-items: center; gap: 0.2rem; padding: 0 0.4rem; border-radius: 4px; font-size: 0.68rem; font-weight: 700; line-height: 1.6; white-space: nowrap; }
.concern { color: #ffe2a8; background: #5a4a26; }
.flagged .concern { color: #2b1d00; background: var(--amber); }
.points { position: absolute; top: 2.1rem; left: 0.2rem; z-index: 1; color: #ffe2a8; background: #0f1822d9; }
.coming { margin-inline-start: auto; color: #0d2b47; background: #bfe0ff; }
.coming :global(svg) { width: 0.8rem; height: 0.8rem; }

/* A narrow bin has to fit both of its tags. */
@container (width < 8rem) {
  .tag { padding-inline: 0.2rem; }
  .concern + .coming :global(svg) { display: none; }
}

.just-sold { position: absolute; top: 1.7rem; right: 0.3rem; padding: 0 0.35rem; border-radius: 1rem; font-size: 0.78rem; font-weight: 700; color: #1b2531; background: #fff; }

@media (prefers-reduced-motion: no-preference) { .just-sold { animation: lift 0.35s ease-out; } }
@keyframes lift { from { translate: 0 1rem; opacity: 0; } }

@media (width < 46rem) {
  .wall { padding-inline: 0.5rem; }
  .aisle { grid-template-columns: repeat(3, minmax(0, 1fr)); }
  .front { padding-inline: 0.2rem; }
}
