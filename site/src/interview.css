.cutting { display: grid; width: min(21rem, 86vw); grid-template-columns: 5rem 1fr; align-items: start; gap: 0.45rem 0.7rem }
h3 { font-size: 1.1rem }
.squash { color: var(--red); font: 700 0.9rem/1.4 var(--font-heading) }
blockquote { padding: 0; border: 0; color: inherit; font-size: 1.02rem; font-style: italic; line-height: 1.2 }
.particulars { grid-column: 1 / -1; padding-top: 0.3rem; border-top: 1px solid; font: 0.85rem var(--font-heading) }
.cutting > :global(button) { grid-column: 1 / -1 }
