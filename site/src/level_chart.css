.chart {
  position: relative;
  height: 14rem;
  margin-block: 2.5rem 3rem;
  font-size: .75rem;
  color: var(--muted-foreground);
}
.tick { position: absolute; inset-inline: 0; border-bottom: 1px solid var(--border) }
.plot { position: absolute; inset: 0 1.25rem 0 3.5rem }
svg { display: block; width: 100%; height: 100%; overflow: visible }
.fill { fill: var(--water-deep); opacity: .45; shape-rendering: crispEdges }
line { stroke: var(--ring); stroke-width: 2; vector-effect: non-scaling-stroke }
.dot {
  position: absolute;
  width: .5rem;
  height: .5rem;
  border-radius: 50%;
  background: var(--ring);
  translate: -50% 50%;
}
.dot::after { content: ""; position: absolute; inset: -.5rem }
.date { position: absolute; top: calc(100% + .4rem); translate: -50%; white-space: nowrap }
