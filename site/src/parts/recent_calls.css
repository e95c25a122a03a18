.recent { display: grid; gap: 0.4rem; }
p { font-weight: 600; }
ol { display: grid; grid-template-columns: repeat(auto-fill, 1.6rem); gap: 0.3rem; margin: 0; padding: 0; list-style: none; }
li { display: grid; place-items: center; height: 1.6rem; margin: 0; border-radius: 50%; background: var(--rule); }
li.correct { background: var(--primary); color: var(--primary-foreground); }
