.pile { display: flex; justify-content: center; align-items: end; height: 3.3rem; padding-inline: 0.8rem; overflow: hidden; }
.piece { flex: 0 1 2.4rem; min-width: 0; width: 2.4rem; height: 2.4rem; margin: 0 -0.45rem -0.2rem; rotate: -8deg; transition: opacity 0.4s; }
.piece:nth-child(2n) { rotate: 14deg; translate: 0 -3px; }
.piece:nth-child(3n) { rotate: -20deg; }
.piece.phantom { opacity: 0.16; filter: grayscale(1); }

.real { padding: 0 0.25rem; border-radius: 3px; font-size: 0.7rem; color: #5d6876; }
.real.adrift { color: #5b2ea6; background: #e9defa; font-weight: 600; }
.real.bare { color: #fff; background: #c23a32; }
