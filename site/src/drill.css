.workbench { outline: none; scroll-margin-top: 0.25rem; }

/* It lies on the verge, so that it hides none of her and moves no answer from under a finger. */
.practice {
  position: absolute;
  bottom: 0.25rem;
  left: 50%;
  translate: -50%;
  width: max-content;
  max-width: 100%;
  padding: 0.125rem 0.625rem;
  border-radius: var(--radius);
  background: var(--panel);
  font-weight: 600;
}

.reminders { grid-area: chart; grid-template-columns: repeat(auto-fit, minmax(9rem, 1fr)); gap: 1rem; margin: 0; }
.reminders dt { display: grid; gap: 0.25rem; font-size: 0.9375rem; color: var(--foreground); font-weight: 600; }
.reminders dd { margin: 0.5rem 0 0; }

.correction { padding-inline-start: 0.75rem; border-inline-start: 3px solid var(--foreground); }
