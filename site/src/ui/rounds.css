.rounds { display: flex; flex-direction: column; gap: 0.6rem; outline: none; }
header:not(:first-child) { padding-top: 0.7rem; border-top: 1px solid var(--border); }

ul { display: grid; gap: 0.8rem; margin: 0 0 0.2rem; padding: 0; list-style: none; }
li { display: flex; align-items: start; gap: 0.7rem; margin: 0; }
li > div { display: flex; flex: 1; flex-wrap: wrap; align-items: center; gap: 0.25rem 0.5rem; }
li .note { flex-basis: 100%; }
h3 { margin: 0; font-size: 0.95rem; }

/* A long list scrolls, so that it doesn't push the transfers off a phone. */
#suspects { gap: 0.4rem; max-height: 13rem; margin: -0.25rem; padding: 0.25rem; overflow-y: auto; }
#suspects li { align-items: center; gap: 0.5rem; }
#suspects li > div { gap: 0; }
#suspects h3 { font-size: 0.88rem; }

label {
  display: flex;
  align-items: center;
  justify-content: space-between;
  margin-top: auto;
  padding-top: 0.7rem;
  border-top: 1px solid var(--border);
  font-size: 0.85rem;
}
select { width: auto; }
