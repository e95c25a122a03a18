#herd-check { outline: none; scroll-margin-top: 0.25rem; }
.give-up { justify-self: start; }
