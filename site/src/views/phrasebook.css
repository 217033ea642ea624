.phrase { justify-content: start; border-width: 1px; color: var(--ink); font-weight: normal; text-align: start; }
