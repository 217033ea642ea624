form { display: block; max-width: none; }
label { margin-bottom: 10px; font-weight: bold; line-height: inherit; }
.field { align-items: start; }
.field :global(button) { min-width: 4.5rem; min-height: calc(1.35rem + 24px); }
textarea { flex: 1 1 14rem; width: auto; min-width: 0; padding: 10px 14px; line-height: 1.35; resize: none; }
.answer > :global(*) { margin-top: 14px; }
