.bulbs { display: grid; gap: 0.5rem; }
.bulbs, .axes { color: var(--muted-foreground); font-size: 0.8rem; line-height: 1; }
.axes { display: flex; justify-content: space-between; }

[role="row"] {
  display: grid;
  grid-template-columns: 1.9rem;
  grid-auto-columns: minmax(0, 1fr);
  grid-auto-flow: column;
  place-items: center;
}

[role="rowheader"] { justify-self: start; }

.bulb {
  width: 1.05rem;
  height: 1.05rem;
  border-radius: 50%;
  background: #39405c;
  scale: 0.45;
  transition: background 0.5s, box-shadow 0.5s, scale 0.5s;
}

.runner-up { background: #6e5d3c; scale: 0.7; }
.leader { background: #ffc857; box-shadow: 0 0 0.6rem #ffc85770; scale: 1; }
.best { background: #fff3d1; outline: 2px solid #ffc857; outline-offset: 2px; }
