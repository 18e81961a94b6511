.finding {
  margin: 0;
  padding: 0.3rem 0.55rem;
  border-radius: 6px;
  font-size: 0.82rem;
  font-weight: 600;
  background: color-mix(in srgb, currentcolor 9%, transparent);
}
.finding.bare { color: var(--lost); }
