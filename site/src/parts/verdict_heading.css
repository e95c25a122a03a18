/* A report moves the focus here, though it isn't a control. */
hgroup { outline: none; }
strong { color: var(--sore-text); }
.correct h2 { color: var(--primary-text); }
