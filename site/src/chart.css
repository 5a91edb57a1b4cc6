.chart {
  position: relative;
  --unknown: #a8586e;
  display: grid;
  grid-template-columns: 6rem minmax(0, 1fr);
  gap: 3px 0.5rem;
  align-items: center;
  margin: 0;
  color: var(--muted-foreground);
  font-size: 0.85rem;
}

svg { display: block; width: 100%; height: 1.5rem; border-radius: 4px; background: var(--well); }
svg * { vector-effect: non-scaling-stroke; }

.activity { color: #6fd3c3; }
.door { color: #c9a7ff; }
.elsewhere { color: #8590b5; }
.brightness { height: 2.4rem; color: #5f8fc9; }
.as-set { color: #b08f4a; }
.advised { color: #ffc857; }

/* The stroke keeps a burst of a few seconds from being too thin to see. */
.mark { fill: currentColor; stroke: currentColor; stroke-width: 2; }
.gap { fill: var(--unknown); stroke: var(--unknown); opacity: 0.5; }
.level { fill: currentColor; shape-rendering: crispEdges; }
.now { stroke: var(--foreground); }

.ticks { position: relative; height: 1.4rem; }
.ticks span { position: absolute; translate: -50% 0; }

.legend::before {
  content: "";
  display: inline-block;
  width: 0.7rem;
  height: 0.7rem;
  margin-right: 0.35rem;
  border-radius: 2px;
  background: var(--unknown);
  opacity: 0.5;
}

.picker { position: absolute; inset: 0; grid-column: 2 / 3; cursor: crosshair; }
