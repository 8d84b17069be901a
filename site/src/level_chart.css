.chart {
  position: relative;
  height: 14rem;
  margin-block: 2.5rem 3rem;
  font-size: .75rem;
  color: var(--muted-foreground);
}
.tick { position: absolute; inset-inline: 0; border-bottom: 1px solid var(--border) }
.plot { position: absolute; inset: 0 1.25rem 0 3.5rem }
svg { position: relative; display: block; width: 100%; height: 100%; overflow: visible }
.fill { fill: var(--water-deep); opacity: .45; shape-rendering: crispEdges }
line { stroke: var(--ring); stroke-width: 2; vector-effect: non-scaling-stroke }
.dot {
  position: absolute;
  width: .5rem;
  height: .5rem;
  border-radius: 50%;
  background: var(--ring);
  translate: -50% 50%;
}
.dot::after { content: ""; position: absolute; inset: -.5rem }
.date { position: absolute; top: calc(100% + .4rem); translate: -50%; white-space: nowrap }
.ahead {
  position: absolute;
  inset-block: 0;
  right: 0;
  border-left: 1px dashed var(--muted-foreground);
  background: color-mix(in srgb, var(--muted-foreground) 10%, transparent);
}
.ahead > span { position: absolute; inset: auto 0 calc(100% + .4rem); text-align: center }
line.forecast { stroke-dasharray: 4 4 }
.dot.forecast { border: 2px solid var(--ring); background: var(--background) }
.dot.lapsed { border: 1px solid var(--warning); border-radius: 0 }
