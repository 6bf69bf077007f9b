.gauge { display: grid; align-content: start; gap: 0.1rem; min-width: 0; margin: 0; }

dt {
  font-size: 0.7rem;
  letter-spacing: 0.08em;
  text-transform: uppercase;
  color: var(--dim);
}

dd { display: grid; gap: 0.25rem; margin: 0; }

b {
  font-size: 1.1rem;
  font-weight: 600;
  line-height: 1.25;
  font-variant-numeric: tabular-nums;
}

/* These change as the crawler drives, and a second line would move the map. */
:is(#straw-left, #shelter) b { white-space: nowrap; }

small { font-size: 0.78rem; font-weight: 400; color: var(--dim); }

.bar, .pips { display: flex; height: 5px; }
.bar, .pips span { border-radius: 3px; background: #ffffff20; }
.bar span { border-radius: inherit; background: var(--gold); }
.pips { gap: 3px; }
.pips span { flex: 1; }
.pips .lit { background: #7fe0d4; }
#road .bar span { background: #f08a5d; }
.over b { color: #ff9d80; }

#account {
  margin: 0;
  font-size: 0.78rem;
  font-variant-numeric: tabular-nums;
  color: var(--dim);
}

@media (max-width: 640px) {
  b { font-size: 1rem; }
  #account { font-size: 0.7rem; }
}
