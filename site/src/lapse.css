.lapse { grid-column: span 2; display: flex; align-items: center; gap: 0.8rem; }
.lapse button { flex: none; min-width: 8rem; }
.lapse input[type=range] { flex: 1; min-width: 4rem; }
.lapse label, #moment { flex: none; margin: 0; font-size: 0.9rem; white-space: nowrap; }
