.workbench { outline: none; }
.welcome { font-size: 1rem; }
.next { min-height: 2.75rem; font-size: 1rem; }

hgroup h2 { display: flex; align-items: center; gap: 0.4rem; }
hgroup p { font-size: 1rem; }
hgroup strong { color: var(--sore-text); }
hgroup.correct h2 { color: var(--primary-text); }

.scene { position: relative; }
.controls { min-height: 3rem; }
.controls progress { flex: 1; width: auto; }

.gone-in {
  position: absolute;
  inset: 0;
  display: grid;
  gap: 0.6rem;
  place-content: center;
  justify-items: center;
  background: #2b140cc7;
  color: white;
  text-align: center;
  animation: fade-in 300ms;
}

.gone-in h2 { font-size: 1.6rem; }
.gone-in button { background: #fffdf8; color: #2e2620; }

@keyframes fade-in { from { opacity: 0; } }

.reminders { grid-area: chart; grid-template-columns: repeat(auto-fit, minmax(9rem, 1fr)); gap: 1rem; margin: 0; }
.reminders dt { color: var(--foreground); font-weight: 600; }
.reminders dd { margin: 0.2rem 0 0; }
