.past-checks { grid-template-columns: minmax(0, 1fr); --cell-padding: 0.4rem; }
h3 { font-size: 1rem; }

.strengths { display: grid; grid-template-columns: repeat(auto-fit, minmax(5.5rem, 1fr)); gap: 0.75rem; margin: 0; }
.strengths dt::first-letter { text-transform: uppercase; }
.strengths dd { margin: 0; font-size: 1.125rem; font-weight: 600; }
