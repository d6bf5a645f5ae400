.coupon { display: grid; gap: 0.6rem; padding: 0.8rem; border: 2px dashed var(--ink); background: var(--fresh-paper) }
h2, .objection { color: var(--red) }
h3 { padding-top: 0.6rem; border-top: 1px solid; font-size: 1.2rem }
form { display: grid; grid-template-columns: minmax(0, 1fr) auto; gap: 0.3rem }
label { grid-column: 1 / -1; margin: 0; font: 700 1rem var(--font-heading) }
form :global(input) { width: 100%; padding-inline: 0.4rem }
form button { padding-inline: 0.55rem }
.mugshot { display: grid; grid-template-columns: 5rem 1fr; align-items: center; gap: 0.7rem }
