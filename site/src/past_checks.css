.past-checks { grid-template-columns: minmax(0, 1fr); }
.past-checks :global(table) { width: 100%; table-layout: fixed; }
.past-checks :global(:is(col, th)) { width: auto !important; }
.past-checks :global(:is(th, td)) { padding-inline: 0.4rem; background: var(--panel); }
.past-checks :global(:is(th, th *, td, td *)) { white-space: normal; }
h3 { font-size: 1rem; }

.strengths { display: grid; grid-template-columns: repeat(auto-fit, minmax(5.5rem, 1fr)); gap: 0.75rem; margin: 0; }
.strengths dt::first-letter { text-transform: uppercase; }
.strengths dd { margin: 0; font-size: 1.125rem; font-weight: 600; }
