.chart {
  position: relative;
  --unknown: #a8586e;
  --night: #6478ff38;
  display: grid;
  grid-template-columns: 6rem minmax(0, 1fr);
  gap: 3px 0.5rem;
  align-items: center;
  margin: 0;
  color: var(--muted-foreground);
  font-size: 0.85rem;
}

svg { display: block; width: 100%; height: 1.5rem; border-radius: 4px; background: var(--well); }
svg * { vector-effect: non-scaling-stroke; }

.activity { color: #6fd3c3; }
.door { color: #c9a7ff; }
.elsewhere { color: #8590b5; }
.brightness { height: 2.4rem; color: #5f8fc9; }
.as-set { color: #b08f4a; }
.advised { color: #ffc857; }

/* The stroke keeps a burst of a few seconds from being too thin to see. */
.mark { fill: currentColor; stroke: currentColor; stroke-width: 2; }
.gap { fill: var(--unknown); stroke: var(--unknown); opacity: 0.5; }
.level { fill: currentColor; shape-rendering: crispEdges; }
.now { stroke: var(--foreground); }

.ticks { position: relative; grid-column: 2; height: 1.4rem; }
.ticks span { position: absolute; translate: -50% 0; }

/* The keys are above the lanes, where they can't be taken for the name of an axis. */
.keys { display: flex; flex-wrap: wrap; grid-column: 1 / -1; gap: 0 1rem; justify-content: end; margin: 0; }

.keys span::before {
  content: "";
  display: inline-block;
  width: 0.7rem;
  height: 0.7rem;
  margin-right: 0.35rem;
  border-radius: 2px;
}

.key-unknown::before { background: var(--unknown); opacity: 0.5; }
.key-night::before { background: var(--night); outline: 1px solid var(--night); }

.picker, .nights { position: absolute; inset: 0; grid-area: 2 / 2 / auto / 3; }
.picker { cursor: crosshair; }
.nights { bottom: calc(1.4rem + 3px); }
.nights svg { height: 100%; background: none; }
.night { fill: var(--night); }
