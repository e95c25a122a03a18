.views { display: grid; grid-template-columns: 15rem 14rem minmax(0, 1fr); gap: 1rem 2rem; align-items: center; }

.wrong_side { --kind: light-dark(#2f6fb0, #79b2ec); }
.wrong_end { --kind: light-dark(#8a4fa8, #cd9be6); }
.diagonal { --kind: light-dark(#7c7361, #b0a894); }

svg[role="img"] { width: 100%; max-width: 17rem; justify-self: center; }
text { fill: var(--foreground); font-size: 13px; font-weight: 600; text-anchor: middle; dominant-baseline: central; }
.mix-up path { stroke: var(--kind); }
.mix-up.unused path { stroke: var(--rule); stroke-dasharray: 4 4; }
.mix-up circle { fill: var(--panel); stroke: var(--kind); stroke-width: 2; }
.foot { fill: var(--paper); stroke: var(--rule); }
.claws { fill: var(--foreground); opacity: 0.8; }

.kinds { display: grid; grid-template-columns: none; gap: 0; margin: 0; }
.kinds div { display: flex; align-items: center; gap: 0.5rem; padding-block: 0.55rem; border-bottom: 1px solid var(--rule); }
.kinds div::before { content: ""; width: 0.9rem; height: 0.3rem; background: var(--kind, transparent); }
.kinds dt { flex: 1; color: var(--foreground); font-size: 0.875rem; }
.kinds dd { margin: 0; font-weight: 700; font-variant-numeric: tabular-nums; }

.calls { display: grid; grid-template-columns: minmax(0, 1fr); gap: 0.4rem; --cell-padding: 0.25rem; }

/* Its columns aren't equal, so that each fits its longest word or count. */
.calls :global(table) { min-width: 0 !important; table-layout: auto; }
.calls :global(:is(col, th):not(:first-child)) { width: 14% !important; }
.correct { margin-inline: -0.25rem; padding: 0.15rem 0.25rem; border-radius: 1rem; background: var(--tint); color: var(--primary-text); font-weight: 700; }

@media (max-width: 70rem) {
  .views { grid-template-columns: repeat(auto-fit, minmax(14rem, 1fr)); }
  .calls { grid-column: 1 / -1; }
}
