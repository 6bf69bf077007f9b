/* This has room for a job's two buttons, so that nothing wraps differently when they come. */
.patching { display: flex; justify-content: end; gap: 0.5rem; min-width: 14.5em; }

#preview {
  grid-column: 1 / -1;
  display: flex;
  flex-wrap: wrap;
  align-content: start;
  column-gap: 0.6rem;
  min-height: 1.3em;
  font-weight: 600;
  font-variant-numeric: tabular-nums;
  line-height: 1.3;
  color: var(--gold);
}

#preview p { margin: 0; }

@media (max-width: 1240px) {
  #preview { min-height: 2.6em; font-size: 0.9rem; }
}

@media (max-width: 640px) {
  .patching { flex: 1 0 100%; flex-wrap: wrap; }
  .patching > * { flex: auto; }
  #preview { min-height: 5.2em; font-size: 0.85rem; }
}

/* The sizes, Cancel and Go still share one line. */
@media (max-width: 400px) {
  .patching { gap: 0.25rem; }
  .patching button { flex: auto; padding-inline: 0.4rem; }
}

@media (pointer: coarse) and (min-width: 560px) and (max-height: 540px) {
  .patching { grid-column: 1 / -1; order: -1; flex-wrap: wrap; min-width: 0; gap: 0.35rem 0.5rem; }
  .patching > *, .segmented button { flex: auto; }
  .patching > button { padding-inline: 0.4rem; font-size: 0.9rem; }
  .patching .segmented { flex-basis: 100%; }
  #preview { min-height: 0; font-size: 0.85rem; }
}
