.lines { display: grid; grid-template-columns: minmax(0, 1fr); gap: 20px; outline: none; }
h2 { margin-top: 16px; }
h3 { padding-bottom: 12px; border-bottom: 2px solid var(--door); color: var(--green); }
.example { color: var(--ink); font-weight: normal; }
.kind { margin-right: 12px; }
.on-chart { margin-right: auto; }
.line { scroll-margin-top: 20px; }
.found { outline: 6px solid var(--green); outline-offset: 0; }
