.record { display: grid; grid-template-columns: minmax(0, 1fr); gap: 0.75rem; }
.nothing-yet { justify-items: center; padding-block: 4rem; text-align: center; }

.totals { grid-template-columns: repeat(auto-fit, minmax(min(22rem, 100%), 1fr)); gap: 1rem 2rem; align-items: center; }
.stats { grid-template-columns: repeat(3, auto); margin: 0; gap: 1rem; }
.stats div { padding: 0; border: 0; }

.signs { display: grid; grid-template-columns: repeat(auto-fit, minmax(min(14rem, 100%), 1fr)); gap: 0.75rem; }
.sign { display: grid; gap: 0.5rem; align-content: start; padding: 0.875rem; border: 1px solid var(--rule); border-radius: var(--radius); }
.sign h3 { font-size: 1rem; }
.sign.leaned-on { background: var(--tint); }

footer { display: flex; align-items: center; justify-content: space-between; gap: 1rem; }
