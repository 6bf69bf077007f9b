.lapse { grid-column: span 2; display: flex; align-items: center; gap: 0.8rem; }
.lapse button { flex: none; min-width: 8rem; }
.lapse input[type=range] { flex: 1; min-width: 4rem; }
.lapse label, #moment { flex: none; margin: 0; font-size: 0.9rem; white-space: nowrap; }

@media (max-width: 1000px) {
  .lapse { grid-column: 1 / -1; }
}

@media (max-width: 640px) {
  .lapse { flex-wrap: wrap; gap: 0.2rem 0.8rem; }
  .lapse input[type=range] { flex-basis: 50%; }
  #moment { flex: 1; }
}
