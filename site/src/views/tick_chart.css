/* calendar/paper.stet counts on a day needing only 8px besides its widest word. */

.chart { padding-top: 8px; outline: none; }
table { width: 100%; margin: 20px 0 0; border-collapse: separate; border-spacing: 0; table-layout: fixed; font: inherit; break-inside: avoid; }
thead, tr { break-inside: avoid; }
thead { break-after: avoid; }

th, td {
  height: auto;
  padding: 5px 0;
  border: solid var(--rule);
  border-width: 0 1px 1px 0;
  background: none;
  color: inherit;
  font: inherit;
  text-align: center;
  vertical-align: middle;
}

thead th { border-bottom: 3px solid var(--ink); }
.name { width: var(--name-width); padding-right: 8px; text-align: start; white-space: normal; }
.label { display: inline-block; }
.title { font-weight: bold; }
.title span, .when span { display: block; }
.when, .moved { white-space: nowrap; }
.when b { padding: 0 3px; border-radius: 5px; }

.square {
  display: block;
  width: 1.4rem;
  height: 1.4rem;
  min-height: 0;
  margin: 0 auto;
  padding: 0;
  border: 2px solid var(--ink);
  border-radius: 0;
  break-inside: avoid;
}

* + .square { margin-top: 6px; }
.square:hover { background: var(--door); }
.moved { break-before: avoid; }

/* On a narrow screen each name goes above its squares, and the days stay in sight as the title scrolls off. */
.stacked :is(table, thead, tbody) { display: block; }
.stacked thead { position: sticky; top: calc(-2.25rem - 14px); background: var(--paper); }
.stacked tr { display: grid; grid-template-columns: repeat(var(--days), minmax(0, 1fr)); }
.stacked .name { grid-column: 1 / -1; width: auto; padding: 10px 0 4px; border: 0; }
.stacked .square { scroll-margin-top: 3.5rem; }
.stacked :is(td, .when):last-child { border-right: 0; }

@media screen {
  .paper-only { display: none; }
  .today b { background: var(--ink); color: var(--paper); }
}

@media print {
  .chart { padding: 0; break-before: page; }
  table:first-child { margin: 0; }
}
