.read-back {
  display: grid;
  grid-template-columns: repeat(auto-fit, minmax(min(100%, 16rem), 1fr));
  gap: 14px 40px;
}

.meaning p + p, .next li { padding-top: 4px; }
.next { margin: 0; padding: 0; list-style: none; }
.next li { margin: 0; }
.next i { color: var(--holiday); }
.flag { display: grid; grid-template-columns: minmax(0, 1fr); gap: 10px; }

mark {
  padding: 0 4px;
  border-radius: 4px;
  background: var(--flag);
  color: var(--paper);
  font-weight: bold;
}
