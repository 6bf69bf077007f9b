.panel {
  display: grid;
  grid-template-columns: minmax(0, 1fr) auto;
  align-items: center;
  gap: 0.55rem 1.5rem;
  padding: 0.7rem 1.5rem 0.6rem;
}

.advice { margin: 0; font-size: 1rem; line-height: 1.25; }
.actions { display: flex; justify-content: end; gap: 0.5rem; }
.gauges, footer { grid-column: 1 / -1; }

.gauges {
  display: grid;
  grid-template-columns: 1.3fr 1fr 1.1fr 1fr 1.3fr;
  gap: 0.6rem 2rem;
}

.report { grid-template-columns: 1.6fr 1fr 0.8fr 1fr 1.3fr; }
