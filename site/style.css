@import "stet/look";

@palette { color: #8dffc8; gray: cool }

:root {
  --font-sans: "Iowan Old Style", "Palatino Linotype", Palatino, Georgia, "Liberation Serif", serif;
  --font-heading: var(--font-sans);
  --font-size: 17px;
  --night: #141020;
  --bone: #f7efd9;
  --faded: #c3bad6;
  --glow: #8dffc8;
}

body { margin: 0; background: var(--night); color: var(--bone); }

#stage { position: fixed; inset: 0; width: 100%; height: 100%; touch-action: manipulation; }

main { outline: none; color: var(--bone); }
em { color: var(--glow); }

button { min-height: 2.6rem; padding-inline: 1.1rem; border-radius: 2rem; font-size: 1rem; touch-action: manipulation; }
button:not(.primary, .link, .plain) { border: 1px solid #5b5180; background: #221c38; color: var(--bone); }
button:not(.primary, .link, .plain):hover { background: #322a50; }
button:not(.primary, .link, .plain)[aria-pressed="true"] { border-color: var(--glow); color: var(--glow); }
button.primary { padding-inline: 1.6rem; background: var(--glow); color: var(--night); font-weight: bold; }
button.primary:hover { background: #c4ffe2; }
button.primary kbd { border-color: #14102055; background: none; color: inherit; }
@media (hover: none) { button kbd { display: none; } }

button.mute { position: fixed; top: 0.7rem; right: 0.7rem; width: 2.6rem; padding: 0; }
.controls { display: flex; flex-wrap: wrap; justify-content: center; gap: 0.6rem; }

/* A press anywhere but on a button goes through to the canvas. */
.overlay {
  position: fixed;
  inset: 0;
  display: flex;
  flex-direction: column;
  justify-content: space-between;
  padding: min(1.2rem, 2vh) 1rem min(2.2rem, 4vh);
  text-align: center;
  pointer-events: none;
  user-select: none;
  -webkit-user-select: none;
}
.overlay button { pointer-events: auto; }
.overlay > header, .overlay > footer { display: grid; justify-items: center; gap: min(0.9rem, 1.6vh); }
.overlay p, .overlay dl { margin: 0; text-shadow: 0 1px 6px var(--night); }
.overlay p { font-size: clamp(1rem, 2.6vmin, 1.3rem); text-wrap: balance; }

.title { margin-top: 7vh; }
/* The heading keeps clear of the loudspeaker. */
.title h1 { margin: 0 2.5rem; font-size: min(clamp(1.75rem, 10vmin, 6rem), (100vw - 7rem) / 7); line-height: 1; text-shadow: 0 3px 14px var(--night); }
.title p { font-style: italic; }
/* The canvas keeps the skeleton and the moon inside this, where they hide no word. */
.crawl { flex: 1; margin-block: 0.2rem 0.4rem; }
@media (max-height: 36rem) { .title p, .title ~ footer p { line-height: 1.2; } }
@media (max-height: 36rem) and (orientation: portrait) { .title { margin-top: 0; } }

.gauges { display: flex; gap: 1rem; }
.gauges div { width: 7.2rem; }
.gauges dt { color: var(--bone); font-size: 0.72rem; letter-spacing: 0.1em; text-transform: uppercase; }
.gauges dd { margin: 0; font-size: 1.7rem; line-height: 1.1; font-variant-numeric: lining-nums tabular-nums; }
.song { color: var(--faded); font-style: italic; }
.offer { padding: 0.1rem 1rem; border-radius: 2rem; background: rgb(20 16 32 / 0.85); }
.verdict span { display: block; margin-top: 5vh; font-size: clamp(2rem, 8vmin, 4.5rem); font-weight: bold; animation: arrive 0.5s; }

.route { position: relative; width: min(34rem, 80vw); height: 1.6rem; border-bottom: 2px solid #5b5180; }
.route span { position: absolute; bottom: 0; display: flex; translate: -50%; font-size: 1.4rem; }
.route .stone { width: 0.6rem; height: 0.8rem; border-radius: 0.3rem 0.3rem 0 0; background: #7f7ba3; }
.route .house { left: 100%; color: #ffd98a; }
.route .haunt { color: #b4cdff; opacity: 0.8; }
.route .traveler svg { fill: var(--night); }

.plate-screen {
  position: fixed;
  inset: 0;
  display: flex;
  flex-wrap: wrap;
  align-items: center;
  justify-content: center;
  gap: 1.2rem 3rem;
  padding: 1rem;
  overflow-y: auto;
  outline: none;
  background: radial-gradient(circle at 38% 45%, #3d2b45, var(--night) 70%);
}
#plate { width: min(100%, max(24rem, 75dvh - 1.5rem)); box-shadow: 0 0.6rem 3rem #000; animation: arrive 0.6s; }
.plate-screen section { display: grid; gap: 0.9rem; width: min(100%, 23rem); }
.plate-screen h1 { font-size: 2rem; font-style: italic; font-weight: normal; line-height: 1.1; }
.plate-screen hgroup p { color: var(--glow); font-size: 1.05rem; }
.outcome { margin: 0; font-size: 1.2rem; }
.comparison { margin: 0; color: #b4cdff; font-size: 1.2rem; font-style: italic; }
.evidence { margin: 0; color: var(--faded); }
.actions { display: grid; grid-template-columns: 1fr 1fr; gap: 0.6rem; }
.actions button { padding-inline: 0.5rem; }
.actions .across { grid-column: 1 / -1; }

/* The canvas draws the table round wherever .cloth ends up, and the creature inside it. In a short
   window the footer shrinks, as far as one row of bones, and their names scroll. */
.table-screen { display: grid; grid-template: auto minmax(9rem, 1fr) minmax(7.8rem, auto) / minmax(0, 1fr); gap: 0; padding: 0.7rem 0.5rem; overflow-y: auto; outline: none; pointer-events: auto; }
.table-screen > header { gap: 0.2rem; }
.table-screen > footer { container-type: inline-size; grid-template-rows: minmax(0, auto) auto auto; gap: 0.45rem; align-content: end; justify-items: stretch; }
.table-screen .gauges div { width: auto; }
.table-screen .song { display: grid; align-content: center; min-height: 2.6em; color: var(--bone); font-size: 1rem; line-height: 1.2; }
.cloth { margin: 0.9rem 0.3rem 2.1rem; cursor: pointer; touch-action: manipulation; }
.names { display: flex; flex-wrap: wrap; justify-content: center; gap: 0.25rem; outline: none; }
.names button { flex: 0 1 calc(25cqw - 0.2rem); min-width: 0; min-height: 2.15rem; padding: 0 0.2rem; border-radius: 0.4rem; font-size: 0.78rem; line-height: 1; white-space: normal; }
/* It reaches past the footer, so that it clips no focus ring and a scroll bar narrows no name. */
#bones { margin: -0.25rem -0.5rem; padding-block: 0.25rem; overflow-y: auto; scrollbar-color: auto; }
/* A phone would hide its own scroll bar, and then nothing might show that there are more names. */
#bones::-webkit-scrollbar { width: 0.25rem; }
#bones::-webkit-scrollbar-thumb { border-radius: 0.25rem; background: var(--faded); }
.names button.lit, .names button.lit:hover { border-color: var(--glow); color: var(--glow); }
.names button.lit[aria-pressed="true"] { background: #1d5c48; color: #f4fff6; }
.names.joints { flex-wrap: nowrap; height: 2.15rem; }
.names.joints button { border-radius: 2rem; box-shadow: 0 0 0.6rem #8dffc866; font-style: italic; }
/* A phone on its side has no room for a second row, so a label wraps before the row does. */
.table-screen .controls { flex-wrap: nowrap; gap: 0.25rem; }
.table-screen .controls button { flex: auto; padding: 0 0.25rem; font-size: 0.85rem; line-height: 1; white-space: normal; }
@media (orientation: landscape) {
  .table-screen { grid-template: auto minmax(7.8rem, 1fr) / minmax(0, 1fr) min(21.5rem, 55vw); gap: 0.25rem 3vw; padding: 3vh 3vw 2vh; }
  .table-screen > header { grid-area: 1 / 2; }
  .table-screen > footer { grid-area: 2 / 2; }
  .cloth { grid-area: 1 / 1 / 3; margin: 7vh 1rem; }
}
@media (orientation: landscape) and (min-height: 36rem) {
  .table-screen { grid-template-rows: 1fr auto; row-gap: 0; padding-bottom: 3vh; }
  .table-screen > header { align-content: end; gap: 0.9rem; padding-bottom: 0.9rem; }
  .table-screen > footer { gap: 0.9rem; margin-bottom: calc(50vh - 16rem); }
  .table-screen .controls { display: grid; grid-template-columns: repeat(6, 1fr); gap: 0.6rem; }
  .table-screen .controls button { grid-column: span 2; font-size: 1rem; }
  .table-screen .controls button:nth-child(n + 4) { grid-column: span 3; }
}

dialog.cabinet { width: min(50rem, 100vw - 1.5rem); max-width: none; background: #1a152c; color: var(--bone); pointer-events: auto; }
.cabinet header { display: flex; align-items: center; justify-content: space-between; gap: 1rem; }
.cabinet h2 { font-size: 1.35rem; text-align: start; }
.cabinet ul { display: grid; grid-template-columns: repeat(auto-fill, minmax(8.5rem, 1fr)); gap: 0.7rem; padding: 0; list-style: none; }
.cabinet li { display: grid; margin: 0; }
.cabinet li button { display: grid; align-content: space-between; gap: 0.2rem; padding: 0.6rem; border-radius: 3px; background: #e6d6b0; color: #33261a; line-height: 1.15; text-align: center; }
.cabinet li button:hover { background: #f5ead0; }
.cabinet canvas { width: 100%; }
.cabinet small { color: #5e4d33; }
.cabinet small.home { color: #9c2f24; font-weight: bold; }

@keyframes arrive { from { opacity: 0; translate: 0 1rem; } }
@media (prefers-reduced-motion: reduce) { * { animation: none !important; } }
