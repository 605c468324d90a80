@import "stet/look";

@palette { color: #f6c945; gray: cool }

/* The canvas is painted in these colors too. See src/tints.stet. */
:root { --background: light-dark(#fff, #0c0f14); --asphalt: #14181f; --dust: #98a2b3; --out: #f0776c; }

.page { max-width: 1560px; margin: 0 auto; padding: 0 clamp(10px, 2vw, 28px) 48px; background: none; }
.page main { display: grid; grid-template-columns: minmax(0, 1fr); gap: 16px; }

.masthead { display: flex; flex-wrap: wrap; align-items: center; gap: 8px; padding: 12px 0; }
.masthead h1 {
  display: flex; align-items: center; gap: 8px; margin: 0 auto 0 0;
  color: #f6c945; font-size: 1rem; font-style: italic; letter-spacing: 0.06em; text-transform: uppercase;
}

.heading { display: flex; flex-wrap: wrap; align-items: end; gap: 12px 28px; }
.heading hgroup { flex: 9 1 420px; min-width: 0; }
.heading h2 { font-size: clamp(1.5rem, 2.6vw, 2.1rem); line-height: 1.15; overflow-wrap: anywhere; }
#tally { color: #f3efe4; font-weight: 600; }
.gap { flex: 1 1 230px; max-width: 340px; font-weight: 400; }
.gap strong { color: #f6c945; font-variant-numeric: tabular-nums; }

figure { margin: 0; border: 1px solid #232a35; border-radius: 14px; background: var(--asphalt); overflow: hidden; }

/* A course with many checkpoints scrolls sideways. Under 640px the road is upright, as in src/geometry.stet. */
.course { container-type: inline-size; overflow-x: auto; }
canvas {
  display: block; width: 100%; min-width: min(160px + var(--legs) * 52px, 5000px);
  height: clamp(500px, 100vh - 230px, 820px);
}
@container (width < 640px) {
  canvas { min-width: 0; height: clamp(560px, 100px + var(--legs) * 140px, 5000px); }
}
canvas.pointing { cursor: pointer; }
canvas:focus-visible { outline-offset: -2px; border-radius: 13px 13px 0 0; }

.legend {
  display: flex; flex-wrap: wrap; gap: 6px 22px; margin: 0; padding: 10px 18px;
  border-top: 1px solid #232a35; color: var(--dust); font-size: 0.8rem;
}
.legend span { display: inline-flex; align-items: center; gap: 7px; }
.legend label { display: inline-flex; align-items: center; gap: 7px; color: inherit; font: inherit; }
.legend .hint { margin-inline-start: auto; color: #f3efe4; }
.key-width { width: 22px; height: 12px; background: #4f9dde; clip-path: polygon(0 0, 100% 38%, 100% 62%, 0 100%); }
.key-time { width: 22px; height: 14px; border-top: 2px solid #f6c945; border-bottom: 4px solid #4f9dde; }
.key-missing { width: 10px; height: 10px; border: 1.5px solid #c9d1de; border-radius: 50%; }
.key-out { color: var(--out); }

.search { flex: 1 1 150px; max-width: 210px; }
.search input { width: 100%; }
button.rider { font-weight: 600; color: #f3efe4; text-decoration: underline dotted var(--dust); text-underline-offset: 3px; }

#followed { padding: 8px 18px 12px; border-top: 1px solid #232a35; }
#followed header { display: flex; flex-wrap: wrap; align-items: baseline; column-gap: 10px; }
#followed h3 { margin: 0; }
#followed button { margin-inline-start: auto; }
#followed ol {
  display: grid; grid-template-columns: repeat(auto-fit, minmax(96px, 1fr)); gap: 10px;
  margin: 4px 0 0; padding: 0; list-style: none;
}
#followed li { display: grid; align-content: start; margin: 0; }
#followed li :is(small, span) { color: var(--dust); font-size: 0.78rem; }

.report h3, #riders h3 { margin: 0 0 10px; color: var(--dust); font-size: 0.78rem; letter-spacing: 0.08em; text-transform: uppercase; }

.report { display: grid; grid-template-columns: minmax(0, 2fr) minmax(0, 3fr); gap: 28px 48px; margin-top: 12px; }
.report :is(ul, ol) { max-height: 60rem; overflow-y: auto; margin: 0; padding: 0; list-style: none; }
.report li { display: grid; gap: 12px; margin: 0; padding: 10px 0; border-top: 1px solid #232a35; }
.report :is(p, h4) { margin: 0; font-size: inherit; }
.report small { color: var(--dust); font-weight: 400; }
#crossings li { grid-template-columns: auto 1fr; }
#crossings svg { margin-top: 3px; color: var(--dust); }
#crossings svg.forward { color: #f6c945; }
#crossings small { display: block; margin-top: 2px; }
#ledger li { grid-template-columns: minmax(0, 11em) minmax(0, 1fr); align-items: baseline; }
#ledger h4 { display: flex; flex-wrap: wrap; align-items: baseline; column-gap: 8px; }

#riders { margin-top: 16px; }
.untimed { color: var(--dust); font-style: italic; }

dialog.editor { width: min(1080px, 100vw - 20px); max-width: none; --code-min-height: 26vh; --code-max-height: 26vh; }

/* Only the middle scrolls, so the buttons stay in view and cover nothing. Its padding is room for focus rings. */
dialog.editor[open], dialog.editor form { display: flex; flex-direction: column; }
dialog.editor form { max-width: none; min-height: 0; gap: 0; }
dialog.editor .scroller {
  display: grid; grid-template-columns: minmax(0, 1fr); grid-auto-rows: max-content; gap: 12px;
  position: relative; margin-inline: -8px; padding: 12px 8px; overflow-y: auto; scroll-padding: 12px;
}
dialog.editor form > :is(h2, footer) { margin-block: 0; }
dialog.editor p { max-width: none; margin: 0; }
dialog.editor .sample { margin-inline-end: auto; }
#columns { display: grid; grid-template-columns: repeat(auto-fill, minmax(8.25rem, 1fr)); align-items: end; gap: 8px 10px; }
#columns label { min-width: 0; overflow-wrap: anywhere; }
#columns select { width: 100%; min-width: 0; }
#timing { display: flex; flex-wrap: wrap; align-items: center; gap: 4px 20px; }
#verdict { min-height: 1.5em; }

@media (width < 860px) {
  .report, #ledger li { grid-template-columns: minmax(0, 1fr); }
  #ledger li { gap: 2px; }
}

@media (width < 640px) {
  .masthead { gap: 8px 0; justify-content: space-between; }
  .masthead h1 { flex-basis: 100%; }
  .masthead button { padding-inline: 8px; }
  .gap, .search { max-width: none; }
  .legend .hint { margin: 0; }
}
