/* style.css makes the chart smaller on a phone or in a middling window. */
.chart { grid-area: chart; gap: 0; padding-block: 0.75rem 0.5rem; font-size: 0.875rem; font-variant-numeric: tabular-nums; }

.line { display: grid; grid-template-columns: 7.25rem minmax(0, 1fr) 3.75rem 5rem; gap: 0 0.75rem; align-items: center; }
.headings { align-items: baseline; margin-bottom: 0.25rem; }
.headings span, .name small { color: var(--muted-foreground); font-size: 0.8125rem; font-weight: 400; }
.headings h2 { font-size: 1.1rem; }
.name { font-weight: 600; white-space: nowrap; }
.topline { grid-column: span 2; font-size: 0.8125rem; line-height: 1.3; }

svg { display: block; width: 100%; height: 1.75rem; }
.head svg { height: 3rem; }
svg * { vector-effect: non-scaling-stroke; }
.level { stroke: var(--rule); }
.trace { fill: none; stroke: var(--muted-foreground); stroke-width: 2; }
.trace.nodding { stroke: var(--sore); }
.playhead { stroke: var(--foreground); stroke-width: 1.5; }

.foot { --bar: light-dark(#8ba878, #66865a); }
.foot.marked { --bar: var(--sore); }
.stance { fill: var(--bar); opacity: 0.8; }
.planted .stance { opacity: 1; }
.if-sound { fill: none; stroke: var(--sore); stroke-dasharray: 3 3; }
.marked .name, .short { color: var(--sore-text); font-weight: 700; }
.step { line-height: 1.2; }
.ruler { display: block; height: 4px; border-radius: 2px; background: var(--muted-foreground); opacity: 0.5; }
.short .ruler { background: var(--sore); opacity: 1; }

/* The slider overhangs the bars by half of its thumb, which lines that up with the playhead. */
input { width: calc(100% + 16px); max-width: none; margin: 0 -8px; }
