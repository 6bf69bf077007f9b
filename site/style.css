@import "stet/look";
@import "./sideways.css";

@palette { color: #f0bd55; gray: warm }

:root {
  --night: #2b1d1b;
  --cream: #fbeed8;
  --dim: #c4ab94;
  --gold: #f0bd55;
  --font-heading: "Iowan Old Style", "Palatino Linotype", Palatino, Georgia, serif;
  background: var(--night);
}

/* A swipe on the map drives, so the page never scrolls. The panel always shows, and does instead. */
.game {
  position: relative;
  display: grid;
  grid-template: minmax(min(19rem, 60dvh), 1fr) auto / minmax(0, 1fr);
  height: 100dvh;
  background: var(--night);
  color: var(--cream);
}

/* The heading lies over the sky. */
.game > header {
  position: absolute;
  z-index: 2;
  inset: 0 0 auto;
  display: flex;
  align-items: center;
  gap: 0.5rem;
  padding: 0.8rem 1.5rem;
  color: var(--night);
  pointer-events: none;
}

.game > header h1 { flex: 1; margin: 0; font-size: 1.7rem; font-weight: 600; }

.game > header button {
  border-color: #2b1d1b30;
  background: #fff6e4c0;
  pointer-events: auto;
  color: var(--night);
}

.game > header button:hover { background: #fff6e4; }

.game dialog { background: #35241f; color: var(--cream); }
.game dialog h2 { font-family: var(--font-heading); font-size: 1.5rem; }

.game :is(dialog, .lapse) button:not(.primary, .danger) { background: #523a30; }
.game :is(dialog, .lapse) button:not(.primary, .danger):hover { background: #66493c; }

/* A question's yes mustn't open under the press that asked it. The buttons that ask are to the right,
   except in a narrow screen's panel, which the question stays above. */
.game .confirm-buttons { flex-direction: row-reverse; justify-content: space-between; }

@media (max-width: 640px) {
  .game dialog.confirm { margin-top: 1rem; }
  .game > header { gap: 0.3rem; padding: 0.5rem 0.6rem 0.5rem 1rem; }
  .game > header h1 { font-size: 1.1rem; }
}
