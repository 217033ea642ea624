/* The sizes in pixels here are the ones that calendar/paper.stet counts on. */

.month { scroll-margin-top: 16px; display: grid; grid-template-columns: minmax(0, 1fr); gap: 20px; }

.paper {
  position: relative;
  padding: 24px 16px 18px;
  border-radius: 4px;
  background: var(--paper);
  box-shadow: 0 1px 3px #0003, 0 12px 28px #0002;
  line-height: 1.125;
  font-kerning: none;
}

.calendar > header {
  display: flex;
  flex-wrap: wrap;
  align-items: center;
  justify-content: space-between;
  gap: 8px;
  padding-bottom: 6px;
}

h2 { font-size: 1.5rem; line-height: inherit; }
.key { display: flex; flex-wrap: wrap; gap: 12px; }

.weekdays, .week { display: grid; grid-template-columns: repeat(7, minmax(0, 1fr)); }
.weekdays { padding: 2px 0; border-bottom: 3px solid var(--ink); text-align: center; }
.week { border: solid var(--rule); border-width: 0 1px 1px 0; box-shadow: inset 1px 0 var(--rule); }

/* This is a least height, so a box would grow before it cut anything off. */
.day {
  grid-column: var(--column);
  min-height: calc(1.125rem + var(--room) + 4px);
  padding: 2px 1px;
  border-left: 1px solid var(--rule);
}

.day:last-child { box-shadow: 1px 0 var(--rule); }
.date { display: flex; align-items: center; gap: 2px; white-space: nowrap; }
.date b { padding: 0 3px; border-radius: 5px; }

.item, .more, .to-chart {
  display: block;
  height: auto;
  min-height: 0;
  border: 0;
  font: inherit;
  text-align: start;
}

.item {
  padding: 0 3px 0 4px;
  border-radius: 5px;
  background: var(--chore-tint);
  white-space: normal;
  overflow-wrap: anywhere;
}

.day .item, .see-list { width: 100%; margin-top: 3px; }
.key .item, .continued .item { padding-inline: 10px; }

/* The bar tells a visit from a chore on a printer that has no color. */
.item.visit { box-shadow: inset 3px 0 var(--visit); background: var(--visit-tint); }
.item.holiday { background: none; color: var(--holiday); font-style: italic; }
button.item:hover { text-decoration: underline; }
.more, .to-chart { width: auto; margin-left: auto; padding: 0 2px; color: var(--green); font-weight: bold; }
.calendar > footer { padding-top: 6px; }
.see-list { padding-left: 3px; font-style: italic; }
.in-list { display: none; }
.quiet { background: var(--quiet-tint); }
.quiet :global(svg) { color: var(--quiet); vertical-align: top; }
.leaf { display: flex; margin: 0 3px 0 auto; }

.continued { padding-top: 20px; }
.continued h3 { padding-bottom: 6px; border-bottom: 3px solid var(--ink); break-after: avoid; }

.continued-day {
  display: grid;
  grid-template-columns: 13.5rem minmax(0, 1fr);
  padding: 10px 0;
  border-bottom: 1px solid var(--rule);
  break-inside: avoid;
}

.continued-day h4 { line-height: inherit; }
.continued-day > div { display: grid; justify-items: start; gap: 8px; }

@media screen {
  .today .date b { background: var(--ink); color: var(--paper); }

  /* A magnet holds the sheet to the door. */
  .paper::before {
    content: "";
    position: absolute;
    top: -14px;
    left: calc(50% - 18px);
    width: 36px;
    height: 36px;
    border-radius: 50%;
    background: radial-gradient(circle at 35% 30%, #f0907a, #c23f2a 55%, #8f2817);
    box-shadow: 0 3px 5px #0005;
  }
}

@media screen and (min-width: 1000px) and (max-width: 1069px) {
  .paper { margin-inline: -12px; padding-inline: 6px; }
}

/* Seven columns wouldn't fit here without smaller letters, so the days become a list. */
@media screen and (max-width: 999px) {
  .weekdays, .in-grid, .continued { display: none; }
  .week, .in-list { display: block; }
  .week, .day:last-child { box-shadow: none; }
  .week { border: 0; }
  .day { min-height: 0; padding: 10px 4px; border: 0; border-top: 1px solid var(--rule); }
  .date { gap: 10px; }
  .day .item { margin-top: 8px; padding: 8px 10px; }
}

@media print {
  .month { display: block; }
  .paper { min-width: 990px; padding: 0; box-shadow: none; overflow-x: clip; }
  .second-sheet { break-before: page; }
  .week { break-inside: avoid; }
}
