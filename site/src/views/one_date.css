.one-date, .changed { padding: 14px 18px; border-radius: 10px; background: var(--door); }
.one-date { display: flex; flex-wrap: wrap; align-items: center; gap: 14px; }
.one-date > .row { display: flex; flex-flow: row wrap; align-items: center; width: 100%; max-width: none; }
.which, .changed p { margin-right: auto; }
.row > label { flex: none; font-weight: normal; }
.row > input { flex: none; width: auto; max-width: 100%; }
