.meter { display: inline-flex; align-items: end; gap: 0.4rem; font-size: 0.8125rem; font-weight: 400; line-height: 1; }
.bars { display: inline-flex; align-items: end; gap: 2px; height: 1rem; }
.bars span { width: 5px; border-radius: 1px; background: var(--rule); }
.bars .reached { background: var(--primary-text); }
.level { color: var(--muted-foreground); }
