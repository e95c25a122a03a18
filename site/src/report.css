.report { display: grid; grid-template-columns: minmax(0, 1fr); gap: 0.75rem; }
#report { outline: none; }
#replay { scroll-margin-top: 0.25rem; }

.figures { display: grid; grid-template-columns: repeat(auto-fit, minmax(9rem, 1fr)); gap: 1rem; margin: 0; }
.figures dt { color: var(--foreground); font-size: 0.9375rem; font-weight: 600; }
.figures dd { margin: 0; }
.figures dt + dd { font-size: 1.5rem; font-weight: 600; line-height: 1.3; }

.lists { display: grid; grid-template-columns: repeat(auto-fit, minmax(min(22rem, 100%), 1fr)); gap: 0.75rem; }
.lists .panel { grid-template-columns: minmax(0, 1fr); --cell-padding: 0.5rem; }

/* A small phone has room for the marks only if their column and the cows' are narrow. */
.trim-list :global(:is(col, th):first-child) { width: 22% !important; }
.trim-list :global(:is(col, th):nth-child(4)) { width: 2rem !important; }
.trim-list :global(td:first-child) { padding-inline-end: 0; }
.trim-list :global(td:nth-child(4)) { padding: 0; }
.mark { display: grid; place-items: center; width: 1.6rem; height: 1.6rem; border-radius: 50%; background: var(--rule); }
.mark.correct { background: var(--primary); color: var(--primary-foreground); }

.herd { display: grid; grid-template-columns: repeat(auto-fill, minmax(2.75rem, 1fr)); gap: 0.4rem; }
.herd button { min-height: 2.75rem; padding: 0; font-size: 1rem; }
.herd button[aria-pressed="true"] { background: var(--foreground); color: var(--panel); }

footer { display: flex; flex-wrap: wrap; align-items: center; justify-content: space-between; gap: 0.5rem 1rem; }
