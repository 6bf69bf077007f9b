.help { width: min(40rem, 100vw - 2rem); max-width: none; }
h3 { margin: 1rem 0 0.2rem; font-size: 1rem; color: var(--gold); }
p { margin: 0.3rem 0; }

/* The button has the focus, so it stays in view, or the help would open scrolled to its end. */
footer {
  position: sticky;
  bottom: -1.5rem;
  display: flex;
  justify-content: end;
  margin-block: 0.5rem -1.5rem;
  padding-block: 0.5rem 1.5rem;
  background: inherit;
}

.sizes {
  display: flex;
  justify-content: space-around;
  align-items: end;
  margin: 0.4rem 0 0.6rem;
  padding: 0;
  list-style: none;
}

.sizes li { display: grid; justify-items: center; line-height: 1.3; }
.sizes span { margin-bottom: 0.3rem; border: 2px solid #fff0a8; background: #4f8f6390; }
.steep { font-size: 0.8em; color: #f0913a; }
.sheer { color: #f0564e; }
