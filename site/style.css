@import "stet/look";

@palette { color: #14524b }

:root {
  --font-sans: Arial, "Liberation Sans", Helvetica, sans-serif;
  --font-heading: var(--font-sans);
  --font-size: 1rem;
  --radius: 10px;

  --door: light-dark(#e2eee8, #101816);
  --paper: light-dark(#fff, #1d2725);
  --ink: light-dark(#14191a, #f4f3ec);
  --rule: light-dark(#66726f, #8d9b97);
  --green: light-dark(#14524b, #93dccf);
  --chore-tint: light-dark(#00000012, #ffffff1c);
  --visit: light-dark(#9a5b00, #f2c05c);
  --visit-tint: light-dark(#ffe39a, #574012);
  --quiet: light-dark(#41759e, #93c1e6);
  --quiet-tint: light-dark(#eaf4fd, #1b2e3d);
  --flag: light-dark(#a3320b, #ffab88);
  --flag-tint: light-dark(#fff0e8, #3d2318);
  --holiday: light-dark(#9b1c1c, #ffb1a6);
}

/* The whole page is measured from her letter size, and nothing on it is set below 1rem. */
:root:has([data-points="16"]) { font-size: 16pt; }
:root:has([data-points="18"]) { font-size: 18pt; }
:root:has([data-points="20"]) { font-size: 20pt; }
:root:has([data-points="24"]) { font-size: 24pt; }
:root:has([data-points="28"]) { font-size: 28pt; }

body { background: var(--door); color: var(--ink); font-size: 1rem; line-height: 1.35; overflow-wrap: anywhere; }
h1, h2, h3, h4, p { margin: 0; letter-spacing: 0; }
h1, h2, h3, h4 { font-weight: bold; line-height: 1.2; }
h1 { color: var(--green); font-size: 1.35rem; }
h2 { font-size: 1.25rem; }
h3 { font-size: 1.1rem; }
h4, label, legend, button, input, select, textarea { font-size: 1rem; }

button:where(:not(.plain)) {
  height: auto;
  min-height: 52px;
  max-width: 100%;
  padding: 6px 16px;
  gap: 8px;
  border: 2px solid var(--green);
  background: var(--paper);
  color: var(--green);
  font-weight: bold;
  line-height: 1.2;
  white-space: normal;
}

button:where(:not(.plain):enabled:hover) { background: var(--door); }
button.primary { background: var(--green); color: var(--paper); }
:focus-visible { outline: 4px solid light-dark(#1558d6, #8ab8ff); outline-offset: 2px; }
svg { flex: none; width: 1em; height: 1em; }
.row { gap: 12px; }

.page, main { display: grid; grid-template-columns: minmax(0, 1fr); gap: 24px; }
.page { max-width: 1120px; margin: 0 auto; padding: 20px 16px 80px; }

input, select, textarea { height: auto; min-height: 52px; border: 2px solid var(--rule); background-color: var(--paper); }
.tick { display: flex; align-items: center; gap: 12px; min-height: 48px; font-weight: normal; line-height: 1.2; }
.tick input { flex: none; width: 1.25rem; height: 1.25rem; min-height: 0; margin: 0; appearance: auto; accent-color: var(--green); }

.panel {
  display: grid;
  grid-template-columns: minmax(0, 1fr);
  gap: 14px;
  padding: 20px;
  border-radius: 14px;
  background: var(--paper);
  box-shadow: 0 1px 3px #0003;
}

.flag { padding: 14px 18px; border-left: 6px solid var(--flag); border-radius: 6px; background: var(--flag-tint); }
.flag svg { margin-right: 8px; color: var(--flag); vertical-align: -0.12em; }

dialog { width: 38rem; max-width: calc(100vw - 24px); padding: 24px; background: var(--paper); color: var(--ink); }
dialog h2 { font-size: 1.35rem; }
dialog section { display: grid; grid-template-columns: minmax(0, 1fr); gap: 12px; padding-top: 18px; border-top: 2px solid var(--door); }
.choice { display: flex; flex-wrap: wrap; align-items: center; gap: 6px 12px; font-weight: normal; line-height: 1.2; }
.choice > * { width: auto; max-width: 100%; }

.toasts { --toasts-inset: auto 16px 16px auto; width: max-content; max-width: calc(100vw - 32px); font-size: 1rem; }
.toast { flex-wrap: wrap; padding: 12px 16px; align-items: center; border: 2px solid var(--green); font-size: 1rem; }

/* However many dates it names, its Undo button stays in sight. */
.toast > :not(button, :empty) { max-height: 50vh; overflow-y: auto; }

/* The widget hints at its F8 key in small print. */
.toast kbd { display: none; }

@media (max-width: 600px) {
  .row > button, .row > .row { flex: 1 1 auto; }
  .toast > :not(button, :empty) { flex-basis: 100%; }
  .panel, dialog { padding: 14px; }
}

@page { size: landscape; margin: 8mm; }

@media print {
  :root { color-scheme: light; }
  * { transition: none !important; }
  .screen-only, .toasts { display: none !important; }
  body { background: none; print-color-adjust: exact; }
  .page, main { display: block; max-width: none; padding: 0; }
}
