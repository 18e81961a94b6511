svg { display: block; flex: 1 0 auto; width: 100%; min-height: 6.7rem; }
text { font-size: 11px; font-weight: 700; text-anchor: middle; fill: #fff; }

.sky { fill: light-dark(#cfe5f3, #22344a); }
.skyline { fill: light-dark(#b2cbdc, #1a2939); }
.back-wall { fill: light-dark(#ece1cd, #4a5666); }
.floor { fill: light-dark(#b9b2a5, #2a323d); }
.sign { letter-spacing: 0.12em; fill: #eeb089; }

.vehicle { translate: -140px 0; transition: translate var(--stride) ease-out; }
.vehicle.here { translate: 0 0; }

.plumber { transition: translate var(--stride) ease-in-out, opacity var(--stride) ease-in; }
@starting-style { .plumber { opacity: 0; } }
.leaving { opacity: 0; }
.leaving .body { scale: -1 1; }

.bubble path { fill: #172433; }
.bubble.saved path { fill: #18794a; }
.bubble:is(.lost, .knock_on) path { fill: #c23a32; }

@media (prefers-reduced-motion: reduce) { .vehicle, .plumber { transition: none; } }
