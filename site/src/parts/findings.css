.findings { display: grid; grid-template-columns: none; gap: 0.5rem; margin: 0; }
.findings dt { color: var(--foreground); font-weight: 600; }
.findings dd { margin: 0; color: var(--muted-foreground); }
