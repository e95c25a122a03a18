.slider { gap: 0.125rem; }
.slider span { display: flex; justify-content: space-between; }
.slider output { color: var(--muted-foreground); font-weight: 400; }
.slider input { width: 100%; }
.slider .kept { color: var(--foreground); font-weight: 600; }
