.pad { display: none; }

@media (pointer: coarse) {
  .pad {
    /* The stage and a sideways phone use this shape where there's less height. */
    --low-pad: "west north east" 2.8rem "west south east" 2.8rem / 2.8rem 2.8rem 2.8rem;
    position: absolute;
    right: 0.4rem;
    bottom: 0.4rem;
    display: grid;
    grid-template: ". north ." 2.8rem "west . east" 2.8rem ". south ." 2.8rem / 2.8rem 2.8rem 2.8rem;
    pointer-events: none;
  }
}

.pad button {
  align-self: center;
  height: 2.8rem;
  padding: 0;
  border-radius: 50%;
  background: #2b1d1b90;
  touch-action: none;
  user-select: none;
  pointer-events: auto;
}

.pad-north { grid-area: north; }
.pad-east { grid-area: east; rotate: 90deg; }
.pad-south { grid-area: south; rotate: 180deg; }
.pad-west { grid-area: west; rotate: 270deg; }
