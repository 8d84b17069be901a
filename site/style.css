@import "stet/look";

/* The build works out the page's colors from this one. */
@palette { color: #0b6394; gray: cool }

/* The colors of a nautical chart: blue water over a sand-colored bed. */
:root {
  --deep: #0b3550;
  --water: light-dark(#d6ecf8, #12354c);
  --water-deep: light-dark(#8fc6e6, #0c2536);
  --hull: light-dark(#0b3550, #dbe9f2);
  --margin: light-dark(#eff8fd, #3d586a);
  --sand: light-dark(#e6d3a3, #6f6140);
  --sand-edge: light-dark(#b2934d, #a8925c);
}

/* The frame */
.me { display: flex; align-items: center; gap: .5rem; color: inherit; text-decoration: none }

form > p, dialog .row > h2 { margin-block: 0 }
td > button + button { margin-inline-start: .375rem }

/* A short form whose fields and button share a line where there's room. */
.field-row { display: flex; flex-flow: row wrap; align-items: start; gap: .75rem; max-width: none }
.field-row > div { flex: 1 1 9rem }
.field-row > button { margin-top: 1.6rem }
.field-row > .form-error { flex-basis: 100% }

/* Why no depths can be shown. */
.no-depths {
  display: flex;
  flex-wrap: wrap;
  align-items: center;
  justify-content: space-between;
  gap: .75rem 2rem;
  padding: 1rem 1.25rem;
  border-radius: var(--radius);
  background: var(--warning-soft);
}
.no-depths strong { color: var(--warning) }
.no-depths p { margin: 0 }

.row-link:has(+ .badge) { margin-inline-end: .5rem }

/* A second, quieter line in a table's cell. */
.aside { display: block; color: var(--muted-foreground) }
.aside.warning { color: var(--warning) }

.address { display: block; min-width: 10rem; overflow-wrap: anywhere }

/* A report's buttons stack in the table's narrow column, and share a line on a phone's card. */
.report-buttons {
  display: flex;
  flex-wrap: wrap;
  justify-content: end;
  gap: .375rem;
  padding-block: .25rem;
}

/* A warning stays, so it keeps clear of a phone's nav. It may name many spots, so its words scroll. */
@media (width < 48rem) {
  .toasts:has([data-kind=warning]) { --toasts-inset: auto 1rem 4.5rem auto }
}
.toast[data-kind=warning] { flex-wrap: wrap; justify-content: end }
.toast[data-kind=warning] > :first-child { flex: 1 0 100%; max-height: 30dvh; overflow-y: auto }

/* Forecasts */
.forecast-form { gap: .5rem }
.forecast-form > h2 { margin-block: 0 }
.forecast-form .line { display: flex; flex-wrap: wrap; align-items: center; gap: 0 .75rem }
.forecast-form .day { display: flex; align-items: center; white-space: nowrap }
.forecast-form .day > span { min-width: 3rem }
.forecast-form .day > input { width: 4.5rem }
.forecast-form .field-error { order: 1; flex-basis: 100% }

/* Planning a trip */
.reading { margin-inline-start: 1rem; color: inherit }
.reading strong { color: var(--foreground) }
.planner { display: grid; grid-template-columns: 3fr 2fr; gap: 1rem 2rem }
.trip-form {
  display: grid;
  grid-template-columns: 1fr auto 1fr;
  align-items: end;
  align-content: start;
  gap: 1rem .5rem;
}
.trip-form select { width: 100%; min-width: 0 }
.margin { grid-column: 1 / -1; display: flex; flex-wrap: wrap; align-items: end; gap: .5rem }
.margin > .ghost { margin-inline-start: auto }
.voyage-fields {
  grid-column: 1 / -1;
  display: grid;
  grid-template-columns: repeat(3, minmax(0, 1fr));
  align-items: end;
  gap: .75rem .5rem;
}
.voyage-fields input { width: 100% }
.voyage-fields > p { grid-column: span 2; margin: 0 0 .4rem }

.departures {
  display: grid;
  grid-template-columns: repeat(auto-fit, minmax(5.75rem, 1fr));
  gap: .375rem;
}
.departures h2 { grid-column: 1 / -1; margin: 0; font-size: .9rem; font-weight: 500 }
.departures button {
  display: grid;
  align-content: start;
  padding: .5rem .25rem;
  border: 1px solid var(--border);
  border-radius: var(--radius);
  background: var(--card);
  text-align: center;
}
.departures small { font-size: .75rem }
.departures [aria-pressed=true] { border-color: var(--ring); background: var(--selected) }

.saved-trips {
  display: grid;
  grid-template-columns: repeat(auto-fill, minmax(min(20rem, 100%), 1fr));
  gap: .5rem;
  padding: 0;
  list-style: none;
}
.saved-trips li {
  display: flex;
  align-items: center;
  margin: 0;
  padding-inline-end: .25rem;
  border: 1px solid var(--border);
  border-radius: var(--radius);
  background: var(--card);
}
.saved-trips li:has([aria-pressed=true]) { border-color: var(--ring); background: var(--selected) }
.saved-trips .plain {
  display: flex;
  flex: 1;
  align-items: center;
  justify-content: space-between;
  gap: .75rem;
  padding: .5rem .25rem .5rem .75rem;
  background: none;
  text-align: start;
}
.saved-trips .outcome { text-align: end; white-space: nowrap }
.saved-trips strong { font-size: 1.1rem; white-space: nowrap }

.answer { display: grid; gap: .5rem }
.fall { display: flex; gap: .75rem }
.fall svg { flex: none; margin-top: .2rem }
.fall p { margin: 0 }

.verdict {
  display: grid;
  align-content: center;
  gap: .25rem;
  padding: 1.25rem 1.5rem;
  border-radius: calc(var(--radius) * 1.5);
  background: var(--warning-soft);
}
.verdict.has-limit { background: var(--deep); color: white }
.verdict.impassable { background: var(--destructive-soft); color: var(--destructive) }
.verdict > * { margin: 0 }
.verdict h2 { font-size: .9rem; font-weight: 500; color: inherit }
.verdict .figure { font-size: 3.25rem; font-weight: 700; line-height: 1.1; letter-spacing: -.02em }
.verdict:not(.has-limit) .figure { font-size: 2.25rem }
.verdict .reason { font-size: 1.05rem }
.verdict .detail { opacity: .8 }
.verdict .when { display: inline-block }
.verdict .rise { font-size: 1.05rem; font-weight: 650; color: #ffd98a }
.verdict .todays { margin-top: .5rem; padding-top: .5rem; border-top: 1px solid }
.verdict a { color: inherit; font-weight: 600 }

@media (width < 48rem) {
  .reading { display: block; margin: 0 }
  .planner { grid-template-columns: 1fr }
  .trip-form { grid-template-columns: 1fr auto; row-gap: .75rem }
  .trip-form > label { grid-column: 1 }
  .voyage-fields { grid-template-columns: repeat(2, minmax(0, 1fr)) }
  .voyage-fields > p { grid-column: auto; margin: 0; font-size: .85rem }
  .trip-form > button {
    grid-area: 1 / 2 / 3;
    align-self: center;
    margin-top: 1.5rem;
    rotate: 90deg;
  }
}

/* One spot */
.spot-today { display: flex; flex-wrap: wrap; align-items: center; gap: 1rem 3rem }
.spot-today > * { flex: 1 1 18rem; max-width: 30rem }

/* Reporting a depth */
.report { margin-top: 1.5rem; display: flex; flex-wrap: wrap; align-items: start; gap: 1.5rem 3rem }
.report > form { flex: 3 1 22rem; max-width: 36rem }
.report > aside > p { margin: 0 }
.report > aside { flex: 2 1 16rem; max-width: 24rem }
.report .hint, .correction .hint { justify-self: start; align-self: start; margin-top: -.5rem }

/* A sum, set out as on paper. */
.working { display: grid; gap: .5rem; margin: 0 }
.working > div { display: flex; align-items: baseline; justify-content: space-between; gap: 1rem }
.working dt { color: inherit; font-size: inherit; font-weight: inherit }
.working dt small { display: block; color: var(--muted-foreground) }
.working dd { margin: 0; font-variant-numeric: tabular-nums; white-space: nowrap }
.working .total { padding-top: .5rem; border-top: 1px solid; font-weight: 650 }

/* Signing in */
.welcome {
  display: flex;
  flex-wrap: wrap;
  place-content: center;
  align-items: center;
  gap: 2rem 5rem;
  min-height: 100dvh;
  padding: 1.5rem;
  background: linear-gradient(#11699b, var(--deep));
}
.pitch { display: grid; gap: .75rem; max-width: 26rem; color: white }
.pitch > * { margin: 0 }
.pitch svg { width: 3rem; height: 3rem }
.pitch h1 { font-size: 2.25rem; line-height: 1.1 }
.pitch p { font-size: 1.125rem; color: #d6ecf8 }
.sign-in { width: 100%; max-width: 24rem }
.signed-out { visibility: hidden }
.sign-in-again { width: 26rem; border: 0; background: none; box-shadow: none }
.sign-in-again[open] { display: grid; gap: 1rem }
.sign-in-again > .row { order: -1 }
.sign-in-again::backdrop { background: var(--background) }
fieldset[name=code] { display: contents }
