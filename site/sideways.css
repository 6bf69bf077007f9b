/* The whole layout of a sideways phone. The panel is a column beside the map, and the pad and the
   heading are in a strip under it. This sheet comes before the others, so each of its selectors
   begins with main.game to outrank theirs. */
@media (pointer: coarse) and (min-width: 560px) and (max-height: 540px) {
  main.game {
    --strip: 6rem;
    --panel-width: clamp(14.5rem, 30vw, 18rem);
    grid-template: minmax(0, 1fr) / minmax(0, 1fr) var(--panel-width);
  }

  /* The whole map always shows. */
  main.game .stage { box-sizing: border-box; padding-bottom: var(--strip); background-clip: content-box; }
  main.game .stage::after { bottom: var(--strip); }
  main.game .stage h2 { top: 0.2rem; }

  main.game .scene {
    --width: min(100cqw, 290cqh);
    bottom: var(--strip);
    left: calc(50cqw - var(--width) / 2);
    transition: none;
  }

  /* The strip has the pad, and then the heading. */
  main.game .pad { inset: auto auto 0.2rem 0.5rem; grid-template: var(--low-pad); }
  main.game .pad button { background: #523a30; }

  main.game > header {
    inset: auto var(--panel-width) 0 9.5rem;
    gap: 0.2rem;
    height: var(--strip);
    padding: 0;
    color: var(--cream);
  }

  main.game > header h1 { min-width: 0; font-size: min(5vw - 1.1rem, 1.2rem); }
  main.game > header .wide-only { display: none; }

  /* The panel's buttons and gauges share one grid, of two columns. */
  main.game .panel {
    grid-template-columns: 1fr 1.3fr;
    align-items: start;
    gap: 0.35rem 0.5rem;
    padding: 0.5rem;
  }

  main.game :is(.actions, .gauges) { display: contents; }
  main.game .panel > footer { display: block; }
  main.game :is(.advice, #preview) { min-height: 0; font-size: 0.85rem; }

  /* It begins with what the player can't do without. */
  main.game .panel:not(.marking) :is(#straw-left, #grip) { order: -2; }
  main.game .panel:not(.marking) .actions > button, main.game .patching { order: -1; }

  main.game :is(.actions, .patching) > button { padding-inline: 0.4rem; font-size: 0.9rem; }
  main.game .actions > button svg { display: none; }
  main.game .actions > button:last-child { grid-column: 1 / -1; }

  main.game .patching { grid-column: 1 / -1; flex-wrap: wrap; min-width: 0; gap: 0.35rem 0.5rem; }
  main.game .patching > *, main.game .segmented button { flex: auto; }
  main.game .patching .segmented { flex-basis: 100%; }

  main.game .gauge b { font-size: 1rem; }
  main.game .gauge:not(#straw-left, #grip) { grid-column: 1 / -1; }

  main.game .lapse { grid-column: 1 / -1; flex-wrap: wrap; gap: 0.2rem 0.8rem; }
  main.game .lapse input[type=range] { flex-basis: 0; }
  main.game #moment { flex: 1; }

  /* A late second tap on an answer mustn't call a storm, so a question stays off the panel. */
  main.game dialog.confirm {
    right: var(--panel-width);
    max-width: calc(100vw - var(--panel-width) - 2rem);
  }
}
