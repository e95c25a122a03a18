.pad {
  display: grid;
  grid-template:
    "left-front cow right-front" 1fr
    "left-hind cow right-hind" 1fr
    "sound sound sound" auto / 1fr 4.75rem 1fr;
  gap: 0.5rem 0;
}

button {
  flex-direction: column;
  gap: 0.125rem;
  height: auto;
  min-height: 2.75rem;
  padding-inline: 0.25rem;
  font-size: 1rem;
  font-weight: 600;
}

.for-left_front { grid-area: left-front; }
.for-right_front { grid-area: right-front; }
.for-left_hind { grid-area: left-hind; }
.for-right_hind { grid-area: right-hind; }
.for-sound { grid-area: sound; flex-direction: row; gap: 0.5rem; }

button[aria-pressed="true"] { background: #c73f0e; border-color: #c73f0e; color: white; opacity: 1; }
button.for-sound[aria-pressed="true"], button.correct[aria-pressed="true"] { background: #3f6b35; border-color: #3f6b35; }

/* In a review, green means only that the call was right. */
button.for-sound.missed-answer[aria-pressed="true"] { background: var(--foreground); border-color: var(--foreground); color: var(--panel); }
button.mistake { border: 2px dashed var(--foreground); opacity: 1; }
small { display: inline-flex; align-items: center; gap: 0.2rem; font-weight: 400; }
small :global(svg) { stroke-width: 3; }

svg { grid-area: cow; width: 100%; stroke-linecap: round; }
.legs { stroke: light-dark(#2e2620, #b8b0a2); stroke-width: 6; }
.tail { fill: none; stroke: light-dark(#2e2620, #b8b0a2); stroke-width: 2.5; }
.hide { fill: #fbf8f1; stroke: #2e2620; stroke-width: 1.5; }
.patch { fill: #57514d; }
.muzzle { fill: #e7b1a5; stroke: #2e2620; stroke-width: 1.5; }

@media (max-width: 40rem) {
  .pad { grid-template-columns: 1fr 3.75rem 1fr; }
}
