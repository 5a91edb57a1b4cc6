.bulbs { display: grid; }
.bulbs, .axes { color: var(--muted-foreground); font-size: 0.8rem; line-height: 1; }
.axes { display: flex; justify-content: space-between; }

[role="row"] {
  display: grid;
  grid-template-columns: 1.9rem;
  grid-auto-columns: minmax(0, 1fr);
  grid-auto-flow: column;
  place-items: center;
}

[role="rowheader"] { justify-self: start; }
[role="columnheader"] { padding-top: 0.25rem; }

/* The whole cell takes a touch, however small its bulb is drawn. */
.bulb { display: grid; place-items: center; width: 100%; height: 1.55rem; border-radius: 0.3rem; }
.bulb.off { display: flex; gap: 0.6rem; padding-inline: 0.35rem; }
.bulb[aria-selected="true"] { background: var(--accent); box-shadow: inset 0 0 0 1px var(--input); }

.bulb::before {
  content: "";
  width: 1.05rem;
  height: 1.05rem;
  border-radius: 50%;
  background: #39405c;
  scale: 0.45;
  transition: background 0.5s, box-shadow 0.5s, scale 0.5s;
}

.runner-up::before { background: #6e5d3c; scale: 0.7; }
.leader::before { background: #ffc857; box-shadow: 0 0 0.6rem #ffc85770; scale: 1; }
.best::before { background: #fff3d1; outline: 2px solid #ffc857; outline-offset: 2px; }
