.notice p { flex: 1 1 12rem; }
.quiet-note { padding: 14px 18px; border-left: 6px solid var(--quiet); border-radius: 6px; background: var(--quiet-tint); }
