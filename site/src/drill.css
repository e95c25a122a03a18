.workbench { outline: none; scroll-margin-top: 0.25rem; }
.welcome { font-size: 1rem; }
.next { min-height: 2.75rem; font-size: 1rem; }

hgroup h2 { display: flex; align-items: center; gap: 0.4rem; }
hgroup p { font-size: 1rem; }
hgroup strong { color: var(--sore-text); }
hgroup.correct h2 { color: var(--primary-text); }

.scene { position: relative; }
.controls { min-height: 3rem; }
.controls progress { flex: 1; width: auto; }

.gone-in {
  position: absolute;
  top: 50%;
  left: 50%;
  translate: -50% -50%;
  display: grid;
  gap: 0.6rem;
  justify-items: center;
  width: min(21rem, 88%);
  padding: 1.25rem 1rem;
  border-radius: 14px;
  background: var(--panel);
  box-shadow: 0 8px 30px #0005;
  text-align: center;
  animation: fade-in 300ms;
}

.gone-in h2 { font-size: 1.5rem; }

/* It lies on the verge, so that it hides none of her and moves no answer from under a finger. */
.practice {
  position: absolute;
  bottom: 0.25rem;
  left: 50%;
  translate: -50%;
  width: max-content;
  max-width: 100%;
  padding: 0.125rem 0.625rem;
  border-radius: var(--radius);
  background: var(--panel);
  font-weight: 600;
}

@keyframes fade-in { from { opacity: 0; } }

.reminders { grid-area: chart; grid-template-columns: repeat(auto-fit, minmax(9rem, 1fr)); gap: 1rem; margin: 0; }
.reminders dt { display: grid; gap: 0.25rem; font-size: 0.9375rem; color: var(--foreground); font-weight: 600; }
.reminders dd { margin: 0.5rem 0 0; }

.correction { padding-inline-start: 0.75rem; border-inline-start: 3px solid var(--foreground); }
.findings { display: grid; grid-template-columns: none; gap: 0.5rem; margin: 0; }
.findings dt { color: var(--foreground); font-weight: 600; }
.findings dd { margin: 0; color: var(--muted-foreground); }
