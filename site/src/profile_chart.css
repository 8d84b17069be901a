/* `--at` is how far a label is from the surface, as a share of the drawing's depth. */
.profile { --height: 15rem; --sky: 2rem; display: grid; gap: .5rem; margin: 0 0 1.5rem }
.drawing { display: flex; min-width: 0; isolation: isolate }
ol {
  display: flex;
  flex: 1;
  margin: 0;
  padding: var(--sky) 0 0;
  list-style: none;
  overflow-x: auto;
}
li { flex: 1 0 88px; min-width: 0 }
a {
  display: flex;
  flex-direction: column-reverse;
  color: inherit;
  text-decoration: none;
  outline-offset: -2px;
}
a:hover strong { text-decoration: underline }

.axis { position: relative; width: 3.25rem; height: var(--height); margin-top: var(--sky) }
.axis span {
  position: absolute;
  top: var(--at);
  translate: 0 -50%;
  font-size: .75rem;
  color: var(--muted-foreground);
}

.water {
  position: relative;
  height: var(--height);
  background: linear-gradient(var(--water), var(--water-deep));
}
.stretch { display: block; width: 100%; height: 100%; overflow: visible; clip-path: inset(0 -.5px) }
svg * { vector-effect: non-scaling-stroke }
.bed { fill: var(--sand); stroke: var(--sand-edge); stroke-width: 1.5 }
line.keel { stroke: var(--hull); stroke-width: 1.5; stroke-dasharray: 5 4 }
rect.margin-band { fill: var(--margin) }

/* The barge is longer than a spot is wide, so at either end of the river it's kept inside. */
.barge {
  position: absolute;
  z-index: 1;
  top: 0;
  left: calc(50% - 6.5rem);
  width: 13rem;
  max-width: none;
  height: 100%;
  overflow: visible;
  fill: var(--hull);
  pointer-events: none;
}
li:first-child .barge { left: max(0px, 50% - 6.5rem) }
li:last-child .barge { left: min(100% - 13rem, 50% - 6.5rem) }
.cargo { fill: var(--sand-edge) }
.window { fill: var(--water) }

.sounding {
  position: absolute;
  top: calc(var(--at) + .35rem);
  left: 50%;
  translate: -50%;
  padding: 0 .4rem;
  border-radius: 1rem;
  font-size: .85rem;
  font-weight: 600;
  white-space: nowrap;
}
.place {
  display: grid;
  padding: .4rem .25rem;
  font-size: .85rem;
  line-height: 1.25;
  text-align: center;
  overflow-wrap: anywhere;
}
.place strong { font-weight: 550 }
.place small { color: var(--muted-foreground) }

.sets-limit .sounding { background: var(--destructive-fill); color: var(--destructive-foreground) }
.sets-limit strong { color: var(--destructive); font-weight: 700 }
.off-trip .water { background: var(--secondary) }
.off-trip .bed { fill: var(--accent); stroke: var(--input) }
.off-trip :is(.sounding, strong) { color: var(--muted-foreground) }
.unknown .water {
  background: repeating-linear-gradient(135deg, var(--muted) 0 .5rem, var(--accent) 0 1rem);
}
.unknown .sounding { background: var(--warning-soft); color: var(--warning) }

figcaption {
  display: flex;
  flex-wrap: wrap;
  gap: .25rem 1.25rem;
  font-size: .85rem;
  color: var(--muted-foreground);
}
.key::before {
  content: "";
  display: inline-block;
  width: 1.5rem;
  margin-inline-end: .4rem;
  vertical-align: middle;
}
.key.keel::before { border-top: 2px dashed var(--hull) }
.key.margin-band::before {
  height: .6rem;
  border: 2px solid var(--water-deep);
  background: var(--margin);
}

/* On a phone the surface is at the left, and each spot is a row. */
@media (width < 48rem) {
  .profile { --sky: 0rem }
  .axis, .barge { display: none }
  ol { flex-direction: column }
  li { flex: none }
  a { display: grid; grid-template-columns: 6.75rem 1fr }
  .place { align-content: center; padding-inline: 0 .5rem; text-align: start }
  .water {
    height: auto;
    min-height: 3.25rem;
    background: linear-gradient(90deg, var(--water), var(--water-deep));
  }
  .stretch { position: absolute }
  .stretch > g { transform: matrix(0, 1, 1, 0, 0, 0) }
  .sounding { top: 50%; left: min(var(--at) + .2rem, 100% - 3.75rem); translate: 0 -50% }
}
