@import "stet/look";

@palette { color: #3f6b35; gray: warm }

:root {
  --radius: 10px;
  --font-heading: "Iowan Old Style", "Palatino Linotype", Palatino, Georgia, serif;
  --paper: light-dark(#f7f2e6, #191a15);
  --panel: light-dark(#fffdf8, #23241e);
  --tint: light-dark(#e9f0dc, #2c3627);
  --rule: light-dark(#e2d9c4, #3a3b32);

  --lane-shape: 560 / 256;

  /* Orange marks the sore leg, so mistakes are shown in other colors. */
  --sore: #e8501a;
  --sore-text: light-dark(#b8380a, #ff9466);
}

html, body { background: var(--paper); }
h1, h2, h3, p { margin: 0; }
h1, h2 { font-family: var(--font-heading); }

.page { max-width: 76rem; margin: 0 auto; padding: 0.75rem 1.25rem 2rem; }

.page > header {
  display: flex;
  flex-wrap: wrap;
  align-items: center;
  justify-content: space-between;
  gap: 0.25rem 2rem;
  margin-bottom: 0.75rem;
}

h1 { font-size: 1.75rem; }
h1 em { color: var(--sore-text); }

/* A screen with a cow has a lane, a panel beside it, and a chart below it. */
.workbench {
  display: grid;
  grid-template: "stage aside" auto "chart aside" 1fr / minmax(0, 1fr) 22rem;
  gap: 0.75rem 1rem;
  align-items: start;
}

.stage, .panel { background: var(--panel); border: 1px solid var(--rule); border-radius: 14px; }
.stage { grid-area: stage; overflow: hidden; }
.panel { display: grid; gap: 0.75rem; align-content: start; padding: 1rem 1.25rem; }
.panel h2 { font-size: 1.35rem; }
.workbench > aside { grid-area: aside; }

.tip {
  display: grid;
  grid-template-columns: auto 1fr;
  gap: 0.6rem;
  align-items: center;
  padding: 0.6rem 0.75rem;
  border-radius: var(--radius);
  background: var(--tint);
}

/*
 * A data table in here fits the room that it has, in place of keeping its columns' own widths. Those
 * are set on its elements, so only !important can override them. Each table sets --cell-padding.
 */
.fitted table { width: 100%; table-layout: fixed; }
.fitted :is(col, th) { width: auto !important; }
.fitted :is(th, td) { padding-inline: var(--cell-padding); background: var(--panel); }
.fitted.wrapped :is(th, th *, td, td *) { white-space: normal; }

.key-hint kbd { background: none; border-color: currentColor; box-shadow: none; color: inherit; }
.key-hint { opacity: 0.65; font-weight: 400; }

@media (hover: none) and (pointer: coarse) {
  .key-hint { display: none; }
}

.controls { display: flex; flex-wrap: wrap; align-items: center; gap: 0.5rem; padding: 0.5rem 0.75rem; }
.controls p { margin-inline-start: auto; }
.controls .play { min-width: 5.75rem; }

/* The drill and the herd check share these. */
.welcome { font-size: 1rem; }
.next { min-height: 2.75rem; font-size: 1rem; }

hgroup h2 { display: flex; align-items: center; gap: 0.4rem; }
hgroup p { font-size: 1rem; }

.scene { position: relative; }
.scene + .controls { min-height: 3rem; }
.controls progress { flex: 1; width: auto; }

.lane-card {
  position: absolute;
  top: 50%;
  left: 50%;
  translate: -50% -50%;
  display: grid;
  gap: 0.6rem;
  justify-items: center;
  width: min(21rem, 88%);
  padding: 1.25rem 1rem;
  border-radius: 14px;
  background: var(--panel);
  box-shadow: 0 8px 30px #0005;
  text-align: center;
  animation: fade-in 300ms;
}

.lane-card h2 { font-size: 1.5rem; }

@keyframes fade-in { from { opacity: 0; } }

@media (max-width: 60rem) {
  .workbench { grid-template: "stage" "aside" "chart" / minmax(0, 1fr); }
}

/* In one column, the cow stays in view while her chart and her sliders scroll under her. */
@media (max-width: 60rem) and (min-height: 40rem) and (orientation: portrait) {
  .stage { position: sticky; top: 0; z-index: 1; }

  /* Whatever is scrolled into view has to clear the lane and its row of buttons. */
  .workbench .panel * { scroll-margin-top: calc(100vw / (var(--lane-shape)) + 3rem); }
}

/*
 * A window is middling if it's 640 to 960 wide and at least 300 high, unless it's upright and at
 * least 840 high, where one column fits and the lane stays put. CSS can't name a condition, so the
 * next two queries each spell that out, and they must agree. layout/together.tests checks that they
 * do. Any other rule for a middling window goes inside one of them.
 *
 * The first gives a phone's sizes to a phone and to a middling window.
 */
@media (max-width: 40rem), (640px <= width <= 960px) and (height >= 300px) and ((height < 840px) or (orientation: landscape)) {
  /* A phone sees less of the lane, so that the cow stays large. */
  :root { --lane-shape: 3 / 2; }

  .controls { gap: 0.3rem; padding-inline: 0.4rem; }
  .controls button { padding-inline: 0.5rem; font-size: 0.8125rem; }
  .controls .play { min-width: 4.75rem; }
  .page { padding-inline: 0.625rem; }
  .panel { padding: 0.875rem; }
  h1 { font-size: 1.4rem; }

  .chart .line { grid-template-columns: 4.6rem minmax(0, 1fr) 2.75rem 2.75rem; gap: 0 0.5rem; font-size: 0.8125rem; }
  .chart .name { line-height: 1.05; }
  .chart .name small { display: block; font-size: 0.7rem; }
  .chart .headings { align-items: end; }
  .chart :is(.headings span, .topline) { font-size: 0.7rem; line-height: 1.2; }
  .chart .headings h2 { font-size: 0.95rem; }
  .chart .foot svg { height: 2.1rem; }
}

/* The second lays out a middling window as a wide one is, with the lane beside the answers. */
@media (640px <= width <= 960px) and (height >= 300px) and ((height < 840px) or (orientation: landscape)) {
  .page { padding-top: 0.25rem; }
  .page > header { margin-bottom: 0.25rem; }

  .workbench {
    /* This leaves room for the page's header above the lane, and for its buttons below. */
    --lane-height: calc(100dvh - 7.5rem);

    /* The panel takes any width that would crop the top and bottom of the picture. */
    --panel-width: max(16rem, 34%, 100% - var(--lane-height) * 560 / 256);
    grid-template: "stage aside" auto "chart aside" 1fr / minmax(0, 1fr) var(--panel-width);
    gap: 0.5rem;
  }

  .stage { position: static; }
  .workbench .panel * { scroll-margin-top: 0; }
  .stage .lane { max-height: var(--lane-height); }
  .controls .wide-only { display: none; }

  .workbench > aside.panel { gap: 0.5rem; padding: 0.625rem; font-size: 0.875rem; }
  .workbench > aside.panel h2 { font-size: 1.125rem; }
  .workbench > aside.panel hgroup p { font-size: 0.8125rem; }
  .workbench > aside .pad { grid-template-columns: 1fr 3.25rem 1fr; }
  .workbench > aside .pad button { font-size: 0.9375rem; }

  /* Scrolling up to the verdict brings back the top of the lane too. */
  #verdict { scroll-margin-top: 1rem; }
}

/* A browser's bars leave it shorter still. Everything round the lane gives way, so that she needn't. */
@media (640px <= width <= 960px) and (300px <= height < 360px) {
  .page { padding-top: 0; }
  .page > header { margin-bottom: 0.125rem; }
  .page > header [role="tab"] { height: 1.875rem; min-height: 0; padding-block: 0; }
  h1 { font-size: 1.25rem; line-height: 1.875rem; }

  .workbench { --lane-height: calc(100dvh - 4.5rem); }
  .stage .controls { min-height: 2.25rem; padding-block: 0.125rem; }
  .controls button { height: 2rem; min-height: 0; }
  .workbench .unread { padding: 0.25rem 0.5rem; font-size: 0.8125rem; line-height: 1.2; }
}
