.hindsight { display: flex }
.hindsight button { flex: auto; min-height: 2.25rem; padding-block: 0 }
.hindsight button[aria-pressed="true"] { background: var(--red); color: var(--fresh-paper) }
