.holiday-names { display: grid; grid-template-columns: repeat(auto-fill, minmax(min(100%, 11rem), 1fr)); gap: 0 12px; }
form.row > * { align-self: end; margin: 0; }
