@import "stet/look";

@palette { color: #c8402f; gray: warm }

:root {
  --font-heading: "Iowan Old Style", "Palatino Linotype", Palatino, Georgia, serif;
  --radius: 12px;
  --paper: #fffaee;
  --ink: #33302a;
  --lift: 0 2px 14px rgb(30 60 40 / 0.18);
}

main {
  display: grid;
  grid-template: minmax(16rem, 1fr) auto auto / minmax(0, 1fr);
  height: 100dvh;
  color: var(--ink);
  background: var(--paper);
}

.stage { position: relative; overflow: hidden }
.stage canvas { position: absolute; inset: 0; width: 100%; height: 100% }
.stage canvas.aiming { cursor: crosshair; touch-action: none }

/* Cards that float over the park. */
.panel {
  display: grid;
  gap: 0.35rem;
  padding: 0.8rem 1rem;
  border-radius: 14px;
  background: rgb(255 250 238 / 0.96);
  box-shadow: var(--lift);
}
.panel :is(h1, h2, p, ul) { margin: 0 }

.progress { position: absolute; top: 1rem; left: 1rem }
.progress h1 { font-size: 1.35rem; font-style: italic }
.goal { display: flex; gap: 0.75rem; justify-content: space-between; align-items: baseline }
.streak { display: flex; gap: 0.3rem; align-items: center }
.streak i { width: 1rem; height: 1rem; border: 2px solid var(--ink); border-radius: 50%; transition: background 0.4s }
.streak i:last-of-type { margin-right: 0.2rem }
.streak .made { background: #f9c732 }
.tally { display: flex; gap: 0.8rem; padding: 0.4rem 0 0; border-top: 1px solid #e4dac2; list-style: none; font-size: 0.85rem }
.tally li { margin: 0 }

.outcome::before {
  content: "";
  display: inline-block;
  width: 0.62em;
  height: 0.62em;
  margin-right: 0.35em;
  border-radius: 50%;
  background: var(--mark);
}
.caught { --mark: #f5b301 }
.cushioned { --mark: #2b7fc4 }
.toppled { --mark: #d9482f }

.park { color: var(--tint); font-weight: 600 }
.green { --tint: #35702c; --wash: #e3f0d0 }
.hillside { --tint: #96500f; --wash: #f6e8bd }
.valley { --tint: #17666a; --wash: #d3ece2 }

.report { position: absolute; bottom: 1rem; right: 1rem; width: min(21rem, 100% - 2rem); pointer-events: none }
.report h2 { font-size: 1.5rem }

.gauges { position: absolute; bottom: 1rem; left: 1rem; width: 19.5rem }
.reading { display: flex; justify-content: space-between; align-items: baseline }
.reading b { font-size: 1.25em; font-variant-numeric: tabular-nums }
.speedometer { fill: var(--ink); font-size: 11px; text-anchor: middle }
.chart line { stroke: #d9cdb0 }
.chart polyline { fill: none; stroke: currentColor; stroke-width: 2; stroke-linejoin: round }
.lean { color: #12766f }
.steer { color: #c8402f }

.tools { position: absolute; top: 1rem; right: 1rem; display: flex; gap: 0.4rem }
.tools button { color: var(--ink); background: var(--paper); box-shadow: var(--lift) }
.tools button:hover { background: white }
.tools button[aria-pressed="true"]:not(.icon) { color: var(--paper); background: var(--ink) }

.notices p { display: block; margin: 0; padding: 0.4rem 1rem; border: 0; border-radius: 0; text-align: center }

.controls {
  display: grid;
  grid-template-columns: repeat(3, minmax(0, 17rem)) 11rem;
  gap: 0.25rem 2rem;
  justify-content: center;
  align-items: center;
  padding: 0.9rem 1.5rem;
}
.slider { grid-template-columns: auto 1fr; gap: 0.25rem; align-items: center }
.slider span { grid-area: 1 / 1 }
.slider b { grid-area: 1 / -2; text-align: right; font-variant-numeric: tabular-nums; white-space: nowrap }
.slider input { grid-column: 1 / -1; width: 100%; height: 1.75rem }
.go { height: 3.25rem; font-size: 1.1rem }

h2 { font-family: var(--font-heading) }
dialog h2 { font-size: 1.4rem }
.help { width: min(38rem, 100vw - 1.5rem); max-width: none }
.help h2 { outline: none }
.help ul { padding-left: 1.2rem; list-style: disc }
.help li + li { margin-top: 0.35rem }
.help .shortcuts { display: grid; grid-template-columns: 1fr 1fr; column-gap: 2rem }
.parks > button { display: grid; gap: 0.15rem; width: 100%; margin-right: 0; padding: 0.7rem 1rem; border-radius: var(--radius); background: var(--wash); text-align: left }
.parks > button:hover { box-shadow: inset 0 0 0 2px var(--tint) }
.parks b { font-family: var(--font-heading); font-size: 1.15rem }
.diary { width: min(52rem, 100vw - 1.5rem); max-width: none }
.album { width: min(58rem, 100vw - 1.5rem); max-width: none }
.choices { display: flex; gap: 0.25rem }
.counts { display: flex; flex-wrap: wrap; gap: 0 0.8rem; white-space: nowrap }

/* The eight queries below fit the page to smaller screens. A screen gets each one that it matches,
   and a later one overrides an earlier. layout.tests and in_view.tests check the results.

     Screen                   Size         Gets
     the narrowest phone      320 by 568   compact, narrow, upright, narrowest
     a phone                  390 by 700   compact, narrow, upright
     the smallest, sideways   568 by 320   compact, chartless, short, narrow, sideways, shortest
     a small one, sideways    640 by 360   compact, chartless, short, narrow, sideways
     a large one, sideways    844 by 390   compact, chartless, short, sideways
     a small tablet           700 by 900   compact
     a wide small window      800 by 600   compact, sideways
     a low window             1024 by 520  chartless
     a laptop                 1280 by 800  none
*/

/* Compact: a phone either way up, or a small tablet. The panels shrink and the buttons lose their
   words, which leaves more park. */
@media (width <= 820px), (height <= 500px) {
  .panel { gap: 0.15rem; padding: 0.5rem 0.7rem; font-size: 0.8rem }
  .progress { top: 0.5rem; left: 0.5rem; max-width: calc(100% - 7.2rem) }
  .progress hgroup { display: flex; flex-wrap: wrap; gap: 0 0.4rem; justify-content: space-between; align-items: baseline }
  .progress h1 { font-size: 0.88rem }
  .progress .park { font-size: 0.75rem }
  .report h2 { font-size: 1.05rem }
  .goal, .tally { flex-wrap: wrap; gap: 0 0.5rem }
  .tally { padding-top: 0.2rem; font-size: 0.75rem }
  .tools { top: 0.5rem; right: 0.5rem; display: grid; grid-template-columns: auto auto }
  .tools button { width: 2.7rem; height: 2.7rem; padding: 0 }
  .tools span { position: absolute; width: 1px; overflow: hidden; clip-path: inset(50%) }
  .gauges { bottom: 0.5rem; left: 0.5rem; width: 14rem }
  .report { bottom: 0.5rem; right: 0.5rem; width: 16rem }
  .notices p { padding: 0.2rem 0.5rem; font-size: 0.8rem; line-height: 1.25 }
  .controls { column-gap: 1rem; padding: 0.6rem 1rem }
}

/* Chartless: with its chart, the gauges' panel would reach up to the goal's. They meet sooner where
   they aren't compact. */
@media (height <= 500px), (width > 820px) and (height <= 540px) {
  .chart, .gauges small { display: none }
}

/* Short: the buttons take two rows and not three, which keeps them above the report. */
@media (height <= 500px) {
  .tools { grid-template-columns: auto auto auto }
  .progress { max-width: calc(100% - 10.3rem) }
}

/* Narrow: the gauges give up their room to the report once a ride is over. The help leaves out its
   two columns of keys, since a screen this narrow is likely to be a phone's. */
@media (width <= 640px) {
  .gauges.stopped, .help .shortcuts { display: none }
}

/* Sideways: a small screen held that way. The controls have one row, which fits under the park at
   568 by 320. */
@media (width >= 568px) and (height <= 500px), (640px < width <= 820px) and (orientation: landscape) {
  .controls {
    grid-template-columns: repeat(3, minmax(0, 17rem)) 10em;
    column-gap: 1em;
    padding: 0.35rem 0.75em;
    font-size: min(1em, 2.2vw);
  }
  .slider { row-gap: 0; font-size: inherit }
  .go { height: 2.75rem; font-size: 1.1em }
}

/* Shortest: on the lowest of those, one row of buttons leaves room for a long report. */
@media (width >= 568px) and (height < 360px) {
  .tools { grid-template-columns: repeat(5, auto) }
  .progress { max-width: calc(100% - 16.6rem) }
}

/* Upright: there's no room for the controls side by side, so each has a row. The gauges and the
   report take the whole width. */
@media (width < 568px), (width <= 640px) and (height > 500px) {
  .gauges, .report { width: calc(100% - 1rem) }
  .gauges { grid-template-columns: 3fr 2fr; column-gap: 0.75rem }
  .gauges small { grid-column: 1 / -1 }
  .chart { grid-area: 1 / 2 / 3; align-self: center }
  .controls { grid-template-columns: minmax(0, 1fr) }
  .slider { grid-template-columns: 4rem minmax(0, 1fr) 5.5rem }
  .slider input { grid-area: 1 / 2; height: 2.1rem }
}

/* Narrowest: one column of buttons lets the goal's panel be shorter, which leaves more park. */
@media (width <= 350px) and (height >= 560px) {
  .progress { max-width: calc(100% - 4.1rem) }
  .tools { grid-template-columns: auto; gap: 0.1rem }
  .tools button { height: 2.25rem }
}

/* A high-contrast theme takes away backgrounds, and leaves an SVG's own colors as they are. */
@media (forced-colors: active) {
  .speedometer { fill: CanvasText }
  .speedometer circle { stroke: Canvas }
  .streak .made { background: CanvasText }
  .outcome::before { forced-color-adjust: none }
}
