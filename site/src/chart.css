.chart {
  position: relative;
  --unknown: #a8586e;
  --night: #6478ff38;
  display: grid;
  grid-template-columns: 6rem minmax(0, 1fr);
  gap: 3px 0.5rem;
  align-items: center;
  margin: 0;
  color: var(--muted-foreground);
  font-size: 0.85rem;
}

svg { display: block; width: 100%; height: 1.5rem; border-radius: 4px; background: var(--well); }
svg * { vector-effect: non-scaling-stroke; }

.activity { color: #6fd3c3; }
.door { color: #c9a7ff; }
.elsewhere { color: #8590b5; }
.brightness { height: 3.6rem; color: #5f8fc9; }
.as-set { color: #b08f4a; }
.advised { color: #ffc857; }

/* The stroke keeps a burst of a few seconds from being too thin to see. */
.mark { fill: currentColor; stroke: currentColor; stroke-width: 2; }
.gap { fill: var(--unknown); stroke: var(--unknown); opacity: 0.5; }
.level { fill: currentColor; shape-rendering: crispEdges; }
.threshold { stroke: var(--lamplight); stroke-dasharray: 5 4; }
.now { stroke: var(--foreground); }

.scaled {
  position: relative;
  display: grid;
  grid-column: 1 / -1;
  grid-template-columns: subgrid;
  align-items: center;
}

.scaled .lane-label { max-width: 4.5rem; line-height: 1.2; }
.scale { position: absolute; inset: 0; grid-column: 1 / 2; font-size: 0.7rem; line-height: 1; }
.scale span { position: absolute; right: -0.25rem; translate: 0 50%; }

.ticks { position: relative; grid-column: 2; height: 1.4rem; }
.ticks span { position: absolute; translate: -50% 0; }

/* A whole day's times would run together on a phone. */
@media (max-width: 30rem) {
  .ticks:has(:nth-child(5)) span:nth-child(even) { display: none; }
}

/* The keys are above the lanes, where they can't be taken for the name of an axis. */
.keys {
  display: flex;
  flex-wrap: wrap;
  grid-column: 1 / -1;
  gap: 0 1rem;
  justify-content: end;
  margin: 0;
}

.keys span::before {
  content: "";
  display: inline-block;
  width: 0.7rem;
  height: 0.7rem;
  margin-right: 0.35rem;
  border-radius: 2px;
}

.key-unknown::before { background: var(--unknown); opacity: 0.5; }
.key-night::before { background: var(--night); outline: 1px solid var(--night); }

.keys .key-threshold::before {
  width: 1rem;
  height: 0;
  border-top: 1px dashed var(--lamplight);
  vertical-align: middle;
}

.picker, .nights { position: absolute; inset: 0; grid-area: 2 / 2 / auto / 3; }
.picker { cursor: crosshair; }
.nights { bottom: calc(1.4rem + 3px); }
.nights svg { height: 100%; background: none; }
.night { fill: var(--night); }
