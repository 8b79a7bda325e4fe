@import "stet/look";

@palette { color: #31569b; gray: warm; buttons: ink }

:root {
  --font-heading: "Iowan Old Style", Charter, "Palatino Linotype", Georgia, "Liberation Serif", serif;
  --font-size: 15px;
  --radius: 8px;
  --paper: light-dark(#f7f4ed, #161513);

  /* Each build and each verdict has one color, wherever it appears. */
  --old: light-dark(#2f6cb3, #7fb2ee);
  --new: light-dark(#8d3fae, #d49af0);
  --real: light-dark(#c13a26, #ff8b76);
  --negligible: light-dark(#13785f, #5ccfae);
  --unresolved: light-dark(#8c6508, #e2b955);
}

body { background: var(--paper) }
h1, h2 { font-family: var(--font-heading); font-weight: 600; letter-spacing: -0.01em }
h1 { font-size: 2.2rem; line-height: 1.1; overflow-wrap: anywhere }
h2 { font-size: 1.4rem; line-height: 1.2 }

/* The frame */
.frame { max-width: 74rem; margin-inline: auto; padding-inline: clamp(1rem, 3vw, 2rem) }
.frame > nav {
  display: flex;
  justify-content: space-between;
  align-items: center;
  min-height: 3.5rem;
  border-bottom: 1px solid var(--border);
}
.frame > main {
  display: grid;
  grid-template-columns: minmax(0, 1fr);
  gap: 1.5rem;
  padding-block: 1.75rem 3rem;
}
.frame > footer {
  padding-block: 1rem 2rem;
  border-top: 1px solid var(--border);
  color: var(--muted-foreground);
  font-size: 0.85rem;
}
.wordmark {
  display: flex;
  align-items: center;
  gap: 0.5rem;
  color: inherit;
  font-weight: 600;
  text-decoration: none;
}

.unread, .unsaved {
  display: flex;
  flex-wrap: wrap;
  justify-content: space-between;
  align-items: center;
  gap: 0.5rem 1rem;
}
:is(.unread, .unsaved) p { margin: 0 }

/* It stays in view, and whatever takes the focus is scrolled clear of it. */
.unsaved {
  position: sticky;
  top: 0;
  z-index: 10;
  margin-top: 0.75rem;
  padding: 0.6rem 0.75rem;
  border: 1px solid var(--real);
  border-radius: var(--radius);
  background: color-mix(in srgb, var(--real) 10%, var(--card));
  font-size: 0.9rem;
}
.unsaved p { flex: 1 1 24rem }
.unsaved b { color: var(--real) }
html:has(.unsaved) { scroll-padding-top: min(12rem, 50vh) }

.hero h1 { font-size: clamp(2.3rem, 6vw, 3.6rem) }
.hero em { color: var(--real) }
.hero p { max-width: 42rem; margin-top: 0.5rem; font-size: 1.1rem }

/* Parts that several screens use */
.card {
  display: flex;
  flex-direction: column;
  gap: 1rem;
  min-width: 0;
  max-width: none;
  padding: clamp(1rem, 3vw, 1.5rem);
}
.card > :where(:not(dialog)), .caution p { margin-block: 0 }
.two-up { display: grid; grid-template-columns: minmax(0, 2fr) minmax(0, 3fr); gap: 1.5rem }
.halves { display: grid; grid-template-columns: 1fr 1fr; gap: 1rem }
.eyebrow {
  color: var(--muted-foreground);
  font-size: 0.75rem;
  font-weight: 600;
  letter-spacing: 0.08em;
  text-transform: uppercase;
}
.question { font: 600 1.2rem var(--font-heading) }
:is(.plan, .interview > form) > .primary { width: 100%; min-height: 2.75rem; margin-top: auto }

/* A trial */
.heading {
  display: flex;
  flex-wrap: wrap;
  justify-content: space-between;
  align-items: end;
  gap: 0.75rem 2rem;
}
.terms {
  display: flex;
  flex-wrap: wrap;
  align-items: center;
  gap: 0.25rem 1rem;
  color: var(--muted-foreground);
}
.terms span { overflow-wrap: anywhere }
.terms b { color: var(--foreground) }

.old_build { --tone: var(--old) }
.new_build { --tone: var(--new) }

.interview hgroup h2 { margin-top: 0.35rem; font-size: 1.75rem }
.interview h2 span { color: var(--tone) }
.run input { height: 3rem; font-size: 1.4rem; font-variant-numeric: tabular-nums }
fieldset.run { display: grid; gap: 0.4rem; min-width: 0; margin: 0; padding: 0; border: 0 }
fieldset.run legend { margin-bottom: 0.5rem; padding: 0; color: var(--tone); font-weight: 600 }
fieldset.run label { grid-template-columns: repeat(2, minmax(0, 1fr)); align-items: center }
fieldset.run label > span { grid-column: auto }
fieldset.run label > small { grid-column: 1 / -1 }
fieldset.run label, .caution p, .last-pair dt { overflow-wrap: anywhere }
fieldset.run input { height: 2.5rem; font-size: 1.15rem }
.place {
  display: inline-grid;
  place-items: center;
  width: 1.4rem;
  height: 1.4rem;
  margin-inline-end: 0.5rem;
  border-radius: 50%;
  background: var(--tone);
  color: var(--card);
  font-size: 0.8rem;
}
.caution {
  display: grid;
  justify-items: start;
  gap: 0.5rem;
  padding: 0.75rem 1rem;
  border-radius: var(--radius);
  background: color-mix(in srgb, var(--unresolved) 13%, transparent);
}
dialog .caution { margin-top: 0.75rem; overflow-wrap: anywhere }

.real { --tone: var(--real) }
.negligible { --tone: var(--negligible) }
.unresolved, .asking { --tone: var(--unresolved) }

.verdict, .asking {
  border-color: color-mix(in srgb, var(--tone) 45%, transparent);
  background: color-mix(in srgb, var(--tone) 6%, var(--card));
  outline: none;
}
.verdict .exports { margin-top: auto }
.verdict p, .asking p, .standing p, .outlook p { overflow-wrap: anywhere }
.verdict h2 { margin-top: 0.35rem; color: var(--tone); font-size: 2.3rem; line-height: 1.05 }
.asking .eyebrow { display: flex; align-items: center; gap: 0.35rem; color: var(--tone) }
.answers { display: grid; gap: 0.5rem; margin-top: auto }
.answers button { min-height: 2.75rem; white-space: normal }

.interview form { display: flex; flex: 1; flex-direction: column; gap: 1rem; max-width: none }
.ways-out { display: flex; justify-content: space-between; margin-block: -0.5rem }

.ledger { outline: none }
.ledger td.wrap { min-width: 12rem; overflow-wrap: anywhere }
.disclosures { display: grid; gap: 0.35rem; margin: 0; padding-inline-start: 1.25rem }
.disclosures li { overflow-wrap: anywhere }
.excluded { color: var(--muted-foreground) }
.reading .excluded { text-decoration: line-through }

.by-measure table { width: 100%; min-width: 0; table-layout: fixed }
.by-measure table :is(th, td) {
  height: auto;
  padding-inline: 0.4rem;
  white-space: normal;
  overflow-wrap: anywhere;
}
.by-measure th:first-child { width: 34% }
.by-measure td { padding-block: 0.2rem; border: 0 }
.by-measure td.reading { font-variant-numeric: tabular-nums; text-align: end }
.by-measure .pair { break-after: avoid }
.by-measure .pair td { background: var(--muted) }
.by-measure .pair div {
  display: flex;
  flex-wrap: wrap;
  align-items: center;
  gap: 0 1rem;
  min-height: 1.9rem;
}
.by-measure .pair button { margin-inline-start: auto }

/* Figures and charts */
.figures {
  display: flex;
  flex-wrap: wrap;
  justify-content: space-between;
  gap: 0.75rem 1.5rem;
  margin: 0;
}
.figures div { display: block }
.figures dt { color: var(--muted-foreground); font-size: 0.85rem }
.figures dd { margin: 0; font-size: 1.35rem; font-weight: 600; font-variant-numeric: tabular-nums }

figure { display: flex; flex: 1; flex-direction: column; margin: 0 }
figcaption {
  display: flex;
  flex-wrap: wrap;
  justify-content: center;
  gap: 0.25rem 1.25rem;
  margin-top: 0.25rem;
  color: var(--muted-foreground);
  font-size: 0.85rem;
}
.key-dot::before, .key-area::before {
  content: "";
  display: inline-block;
  width: 0.65rem;
  height: 0.65rem;
  margin-inline-end: 0.4rem;
  background: var(--tone, currentColor);
}
.key-dot::before { border-radius: 50% }
.key-dot.hollow::before { border: 1.5px solid; background: none }
.funnel .key-area::before {
  background: linear-gradient(var(--real) 50%, var(--negligible) 50%);
  opacity: 0.5;
}

.plot { position: relative; flex: 1; min-height: 14rem; margin: 0.5rem 0.5rem 2.75rem 3.25rem }
.readings .plot { min-height: 10rem }
.plot > svg { position: absolute; width: 100%; height: 100%; overflow: visible }
.plot text { fill: var(--muted-foreground); font-size: 12px; font-variant-numeric: tabular-nums }
.plot .tag { fill: var(--tone, var(--foreground)); font-weight: 700 }
.plot .grid { stroke: var(--border) }
.plot .zone { fill: var(--tone); opacity: 0.06 }
.plot .zone.unresolved { opacity: 0.16 }
.plot .threshold { stroke: var(--foreground); stroke-width: 1.5; stroke-dasharray: 5 4 }
.plot stop { stop-color: var(--tone) }
.plot .band { fill-opacity: 0.26 }
.plot .range { stroke: var(--foreground); stroke-width: 4; stroke-linecap: butt }
.plot .dot {
  fill: var(--tone, var(--muted-foreground));
  stroke: var(--tone, var(--card));
  stroke-width: 1.5;
}
.plot .dot.hollow { fill: var(--card) }
.dense .dot { r: 1.5px; stroke-width: 0.75 }
.plot .trace {
  fill: none;
  stroke: var(--tone);
  stroke-width: 1.5;
  vector-effect: non-scaling-stroke;
}
.plot .trace.new_build { stroke-dasharray: 5 3 }

.ranges ul { display: grid; flex: 1; gap: 1rem; margin: 0; padding: 0; list-style: none }
.ranges li {
  display: grid;
  grid-template: auto auto minmax(1.75rem, 1fr) auto / minmax(0, 1fr) auto;
  align-items: baseline;
  gap: 0.15rem 1rem;
  margin: 0;
  break-inside: avoid;
}
.ranges h3 { margin: 0; font: 600 1.15rem var(--font-heading); overflow-wrap: anywhere }
.ranges .waiting { --tone: var(--muted-foreground) }
.ranges .side { color: var(--tone) }
.ranges dl { display: flex; flex-wrap: wrap; grid-column: 1 / -1; gap: 0 1rem; margin: 0 }
.ranges dl div { display: flex; align-items: baseline; gap: 0.35rem; font-size: 0.9rem }
.ranges dt { color: var(--muted-foreground) }
.ranges dd { margin: 0; font-weight: 600; font-variant-numeric: tabular-nums }
.ranges svg { grid-column: 1 / -1; align-self: stretch; width: 100% }
.ranges svg:not(.scale) { height: 0; min-height: 100% }
.ranges figcaption { margin-top: 0.75rem }
.ranges .scale { height: 1.1rem; overflow: visible }
.ranges text { fill: var(--muted-foreground); font-size: 12px }
.ranges .zone { fill: var(--tone); opacity: 0.1 }
.ranges .grid { stroke: var(--border) }
.ranges .zero { stroke: var(--muted-foreground) }
.ranges .range { stroke: var(--tone); stroke-width: 12 }
.ranges .threshold { stroke: var(--foreground); stroke-width: 2; stroke-dasharray: 4 2 }
.ranges .dot { fill: var(--card); stroke: var(--foreground); stroke-width: 1.5 }
.ranges .key-area::before { width: 1.25rem }
.key-line::before { content: ""; margin-inline-end: 0.4rem; border-inline-start: 2px dashed }

.charts h2 { overflow-wrap: anywhere }
.charts > div {
  display: grid;
  grid-template-columns: repeat(auto-fit, minmax(min(16rem, 100%), 1fr));
  gap: 1rem 1.5rem;
}
.charts .plot { min-height: 11rem }

/* The first screen */
.resume { justify-self: start; height: auto; white-space: normal; overflow-wrap: anywhere }
.trials { outline: none }
.trials li > div { flex: 1; overflow-wrap: anywhere }
.trials small { white-space: normal }
.outcome { color: var(--tone, var(--muted-foreground)); font-weight: 600; white-space: nowrap }

.plot .area { fill: color-mix(in srgb, var(--tone) 32%, var(--card)) }

.measures { display: grid; gap: 0.5rem; min-width: 0; margin: 0; padding: 0; border: 0 }
.measures legend { margin-bottom: 0.5rem; padding: 0 }
.measures > div { display: grid; grid-template-columns: minmax(0, 1fr) 5.5rem auto; gap: 0 0.5rem }
.measures > div small { margin-top: 0.25rem }
.measures > div > div { display: grid; grid-column: 1 / -1 }
.plan button.small { align-self: start; justify-self: start }

.noise {
  display: grid;
  grid-template-columns: 9.5rem 1fr;
  align-items: center;
  font-variant-numeric: tabular-nums;
}
.noise > * { grid-column: auto }
.prospects b { color: var(--tone); white-space: nowrap }

/* The method */
.method { margin-top: 1rem }
.method div { columns: 2 22rem; gap: 2.5rem; margin-top: 0.75rem; color: var(--muted-foreground) }
.method p { margin: 0 0 0.75rem; break-inside: avoid }

/* Practice */
.practice-menu { margin-top: 0.5rem }
.practice-menu > div {
  display: grid;
  grid-template-columns: repeat(auto-fit, minmax(14rem, 1fr));
  gap: 1rem;
  margin-top: 0.75rem;
}
.practice-menu button {
  align-items: stretch;
  justify-content: start;
  gap: 0.25rem;
  border: 1px solid var(--border);
  border-radius: 12px;
  background: var(--card);
  text-align: start;
  white-space: normal;
}
.practice-menu button:hover { border-color: var(--foreground) }
.practice-menu b { display: flex; justify-content: space-between; align-items: center }
.last-pair div { display: block }
.last-pair dd {
  margin: 0;
  color: var(--tone);
  font-size: 1.5rem;
  font-weight: 600;
  font-variant-numeric: tabular-nums;
}

@media (max-width: 56rem) {
  .two-up { grid-template-columns: minmax(0, 1fr) }
  .figures { column-gap: 0.75rem }
  .figures dd { font-size: 1rem }
}

@media (max-width: 74rem) {
  .ledger :is(th, td) { padding-inline: 0.3rem }
  .ledger td.wrap { min-width: 6rem }
}

/* On a phone, a pair's figures stay under their headings, and the rest of its row goes below. */
@media screen and (max-width: 60rem) {
  .by-pair table { display: grid; grid-template-columns: min-content repeat(4, auto); min-width: 0 }
  .by-pair :is(thead, tbody, tr) {
    display: grid;
    grid-column: 1 / -1;
    grid-template-columns: subgrid;
  }
  .by-pair tr {
    align-items: baseline;
    padding-block: 0.4rem;
    border-bottom: 1px solid var(--border);
  }
  .by-pair :is(th, td) {
    width: auto;
    height: auto;
    padding: 0.1rem 0.25rem;
    overflow: visible;
    border: 0;
    background: none;
    box-shadow: none;
    font-size: 0.9rem;
  }
  .by-pair :is(th, .reading) { white-space: normal }
  .by-pair .reading:has(+ .reading) { overflow-wrap: anywhere }
  .by-pair th:nth-child(n + 6) { position: absolute; clip-path: inset(50%) }
  .by-pair td:is(.date, .wrap) { grid-column: 2 / -1; min-width: 0 }
  .by-pair td.date { color: var(--muted-foreground) }
  .by-pair td.wrap:has(+ td button) { grid-column: 2 / 4 }
  .by-pair td.wrap + td { grid-column: 4 / -1; justify-self: end; padding: 0 }
}

@media screen and (max-width: 30rem) {
  .by-measure table :is(th, td) { padding-inline: 0.25rem; font-size: 0.85rem }
}

@media print {
  :root { color-scheme: light }
  html, body, .card { background: white }
  .place { background: none; color: var(--tone) }
  .exports, .terms a, .unread, .unsaved, .frame > nav, .frame > footer { display: none }
  :is(.interview, .ledger) button { display: none }
  /* This is the column of buttons. */
  .ledger tr > :nth-child(8) { display: none }
  .card:not(.ledger) { break-inside: avoid }
  /* Paper can't scroll, so the reasons have to fit beside timings that have all 17 digits. */
  .ledger, .ledger :has(> table) { margin: 0; padding: 0; border: 0; box-shadow: none }
  .ledger :is(th, td) { padding-inline: 0.25rem; font-size: 0.75rem }
  .ledger td:is(.order, .date) { white-space: nowrap }
  .ledger td.reading span {
    display: inline-block;
    max-width: 18ch;
    white-space: normal;
    overflow-wrap: break-word;
  }
  .ledger td.wrap { min-width: 0 }
  figcaption { print-color-adjust: exact }
}
