@import "stet/look";
@palette { color: #b0244a; gray: warm }

:root {
  --font-size: 14px;
  --font-heading: Georgia, "Liberation Serif", serif;
  --linen: #f6eedb;
  --cream: #f8f0dc;
  --sheer-cream: #f8f0dce6;
  --ink: #372a35;
  --sheer-ink: #372a35e6;
  --red: #a3183f;
  --amber: #ffc36b;
}

html, body { margin: 0; height: 100%; background: var(--linen); }
main { display: grid; grid-template: "masthead masthead" auto "map score" auto "map blanket" minmax(0, 1fr) "status blanket" auto "desk blanket" auto / minmax(0, 1fr) clamp(280px, 25vw, 420px); height: 100%; color: var(--ink); background: var(--linen); }
canvas { position: absolute; inset: 0; width: 100%; height: 100%; touch-action: none; }

/* The top row. A second line would come out of the map, so the row stays on one, and cuts its title
   short if it must. The four queries after this make room, so that it doesn't have to. */
.masthead { grid-area: masthead; display: flex; align-items: center; gap: 8px; padding: 6px 16px; }
.masthead > * { flex-shrink: 0; }
.masthead h1 { flex-shrink: 1; margin: 0; overflow: hidden; white-space: nowrap; text-overflow: ellipsis; font: italic 700 22px/1.2 var(--font-heading); color: var(--red); }
:is(.masthead, .books) .segmented { background: #e7dbc0; }
.tools { margin-left: auto; }
.tools [aria-pressed="true"] { color: white; background: var(--red); }
.undo, .start-over { gap: 5px; padding-inline: 6px; }
.undo { margin-right: auto; }
.clock { display: flex; align-items: center; gap: 10px; font-weight: 600; font-variant-numeric: tabular-nums; }

/* Start over is the first to give way, and keeps just its icon. */
@media (940px <= width < 1280px) {
  .start-over span { display: none; }
}

/* Then the title and the buttons get smaller. */
@media (width < 1200px) {
  .masthead h1 { font-size: 18px; }
  .tools button { gap: 4px; padding-inline: 7px; font-size: 12.5px; }
  .undo { font-size: 12.5px; }
}

/* A touch screen's buttons are larger, so its title has to shrink sooner and further. */
@media (pointer: coarse) and (width < 1340px) {
  .masthead h1 { font-size: 17px; }
}

/* Last, the tools drop their icons. So they do on the smallest phone, whose screen they'd run off. */
@media (940px <= width < 1040px) and (height >= 520px), (width < 340px) {
  .tools svg { display: none; }
}

/* One line would run off a narrow window. But the page scrolls there, as it does in a short one, so
   more lines take nothing from the map, and the tools get one to themselves. */
@media (width < 940px), (height < 520px) {
  .masthead { flex-wrap: wrap; justify-content: space-between; gap: 6px 8px; padding: 8px 10px; }
  .masthead h1 { font-size: 17px; }
  .tools { order: 2; width: 100%; }
  .tools button { flex: 1; gap: 3px; padding-inline: 2px; font-size: 12px; }
  .undo, .start-over { font-size: 12px; }
  .clock { flex: 1; justify-content: end; gap: 6px; font-size: 11px; white-space: nowrap; }
  .clock button { width: 28px; min-width: 0; }
}

/* The rest no longer fits on one line either. Left to wrap, it would break at a different button in
   each window, so Undo goes under the title, beside the clock. */
@media (width < 620px) {
  .masthead h1 { flex-basis: calc(100% - 110px); }
  .masthead > :is(.undo, .clock) { order: 1; }
}

/* The map, and the words that lie over it. */
.map { grid-area: map; container-type: inline-size; position: relative; overflow: hidden; background: #213c5c; }
main > .alert { place-self: center; }
canvas.tool-heat_wave, canvas.tool-route { cursor: crosshair; }
canvas.tool-cold_room, canvas.tool-unpick, canvas.tool-follow { cursor: pointer; }

.label { position: absolute; translate: -50% -100%; white-space: nowrap; pointer-events: none; }
.in-the-way, .ring-low > :is(.zoomable-buttons, .keys) { visibility: hidden; }
.name {
  padding: 1px 6px;
  border-radius: 3px;
  font: italic 600 12px/1.25 var(--font-heading);
  color: var(--ink);
  background: var(--sheer-cream);
  box-shadow: 0 1px 2px #0005;
}
.name.depot { color: var(--cream); background: var(--sheer-ink); }

.note { padding: 0 7px; border-radius: 9px; font: 600 11px/18px var(--font-sans); color: white; background: var(--red); }
.note.traced { color: var(--ink); background: white; }
.note.flag { color: var(--ink); background: var(--amber); box-shadow: 0 1px 2px #0006; }

/* The keyboard's stand-in for the pointer, and the line that says how it's worked. */
canvas:focus-visible { outline: 3px solid var(--amber); outline-offset: -3px; }
.cross { position: absolute; width: 19px; height: 19px; translate: -50% -50%; pointer-events: none; filter: drop-shadow(0 0 1px black) drop-shadow(0 0 1px black); background: linear-gradient(white 0 0) center / 100% 3px no-repeat, linear-gradient(white 0 0) center / 3px 100% no-repeat; }
.note.keys { display: none; position: absolute; bottom: 8px; left: 8px; margin: 0; color: var(--ink); background: var(--amber); pointer-events: none; }
canvas:focus-visible ~ .note.keys { display: block; }

.status-line { grid-area: status; display: flex; flex-wrap: wrap; justify-content: space-between; gap: 0 16px; padding: 4px 16px; font-size: 13px; color: var(--cream); background: #1a2f49; }
.status-line p { margin: 0; }
.tally { color: #b4c3d4; }
.tally b { color: white; font-variant-numeric: tabular-nums; }
.tally .spoiled b { color: #ffab8f; }

/* It takes its room from the blanket, and none from the map. */
.score { grid-area: score; display: grid; grid-template-columns: minmax(0, 1fr) auto; align-content: center; align-items: center; gap: 0 8px; box-sizing: border-box; width: 100%; min-height: 46px; padding: 4px 12px; border-radius: 0; text-align: left; white-space: normal; color: var(--cream); background: #1a2f49; }
.score:hover { background: #27446a; }
.score:focus-visible { outline: 3px solid var(--amber); outline-offset: -3px; }
.score small { font-size: 11px; line-height: 16px; color: #b4c3d4; }
.score .opener { display: flex; align-items: center; gap: 4px; color: var(--amber); text-decoration: underline; }
.score strong { grid-column: span 2; font-size: 13.5px; line-height: 19px; font-variant-numeric: tabular-nums; color: white; }

.blanket { grid-area: blanket; display: grid; grid-template-rows: auto auto minmax(0, 1fr) auto; color: var(--cream); background: #2b2230; }
.verdict { min-height: 92px; padding: 10px 12px 0; font-size: 12.5px; line-height: 1.35; color: #d9cdd0; }
.verdict h2 { margin: 0 0 2px; font: italic 700 16px/1.3 var(--font-heading); color: var(--cream); }
.verdict h2 small { margin-left: 8px; font: 11px var(--font-sans); letter-spacing: 0; color: #b5a6ad; }
.verdict p { margin: 0; }
.verdict strong { color: var(--amber); }
/* These columns match the stitches in loom.stet. */
.stages { display: grid; grid-template-columns: repeat(6, 16%); padding-left: 3%; font: italic 12px var(--font-heading); text-align: center; white-space: nowrap; }
.knitting { position: relative; cursor: crosshair; }
.key { padding: 6px 10px 8px; font-size: 10.5px; text-align: center; color: #d9cdd0; }
.key p { margin: 0 0 2px; }
.key ul { display: flex; gap: 2px; margin: 0; padding: 0; list-style: none; }
.key li { display: grid; flex: 1; margin: 0; white-space: nowrap; }
.key .swatch { height: 8px; border-radius: 4px; }

.desk { grid-area: desk; display: flex; gap: 8px 24px; padding: 8px 16px 10px; font-size: 12.5px; }

/* Its words have no say in its size, so that the map doesn't jump. If they wrap, the bars get thinner. */
.twins { container-type: size; flex: 1; display: flex; flex-direction: column; gap: 3px; min-width: 0; }
.twins h2 { display: flex; flex-wrap: wrap; align-items: baseline; column-gap: 8px; margin: 0; font: italic 700 16px/1.5 var(--font-heading); }
.twins h2 small { font: 12.5px var(--font-sans); letter-spacing: 0; color: var(--muted-foreground); }
.record { --pin: #7b2fd0; flex: 0 1 62px; min-height: 0; display: grid; grid-template: auto minmax(0, 37px) / minmax(0, 1fr) minmax(46px, auto); align-content: end; align-items: center; }
.record.twin { --pin: #1c1620; }
.record p { grid-column: span 2; margin: 0 0 2px; line-height: 15px; }
.record b { margin-right: 6px; }
.record b::before { content: ""; display: inline-block; width: 10px; height: 10px; margin-right: 5px; border-radius: 50%; background: var(--pin); }
.record strong { font-size: 16px; text-align: right; font-variant-numeric: tabular-nums; color: var(--red); }
.bar { display: flex; height: 100%; overflow: hidden; border: 2px solid var(--ink); border-radius: 5px; }
.bar .swatch { flex: none; box-shadow: inset -1px 0 #0003; }
.bar .life {
  flex: 1;
  background:
    radial-gradient(circle at 4.3px 4.3px, #ffc9d2 0.8px, #0000 1.5px) 0 0 / 11px 11px,
    radial-gradient(circle, #c81e4b 3.7px, #0000 4.4px) 0 0 / 11px 11px,
    #fffaf0;
}

/* There's always room for the tabs, the headings and all six shops, so that the map doesn't jump. */
.dispatches { --line: 19px; position: relative; flex: 0 1 380px; min-width: 0; min-height: calc(28px + 7 * var(--line)); }
.dispatches [role="tablist"] { margin: 0; gap: 12px; }
.dispatches [role="tab"] { min-height: 0; height: 26px; padding: 0; font: italic 700 15px var(--font-heading); }
.dispatches [role="tabpanel"] { margin: 0; padding: 0; }
.dispatches .when { position: absolute; top: 5px; right: 0; margin: 0; font-size: min(11.5px, 3vw); color: var(--muted-foreground); }
.dispatches .trucks { --row-background: var(--linen); border: 0; border-radius: 0; background: none; }
.dispatches :is(th, td) { height: var(--line); padding: 0 3px; font-size: min(12px, 3vw); line-height: 1.3; background: var(--linen); }
.dispatches :is(th, td):last-child { padding-left: 12px; }

.help { width: 660px; max-width: calc(100vw - 24px); background: var(--linen); }
.help h2 { font: italic 700 22px var(--font-heading); color: var(--red); outline: none; }
.help p { margin: 8px 0; color: inherit; }
.help .shortcuts { display: block; columns: 2 200px; margin: 12px 0; font-size: 12.5px; }

/* Each country has one color throughout the books. */
.books { --mine: var(--red); --other: #2f5486; width: 1080px; max-width: calc(100vw - 16px); max-height: calc(100dvh - 16px); padding: 0 20px 20px; overscroll-behavior: contain; scroll-padding-top: 60px; font-size: 13px; color: var(--ink); background: var(--linen); }
.books > header { position: sticky; top: 0; z-index: 5; display: flex; flex-wrap: nowrap; align-items: center; gap: 8px; margin: 0; padding: 8px 0; border-bottom: 2px dashed #c9b892; background: var(--linen); }
.books h2 { flex: 1; margin: 0; font: italic 700 22px var(--font-heading); white-space: nowrap; color: var(--red); outline: none; }
.books h3 { margin: 0 0 6px; font: italic 700 17px/1.3 var(--font-heading); }
.books h3 small { margin-left: 8px; font: 11.5px var(--font-sans); letter-spacing: 0; color: var(--muted-foreground); }
.books .pages { display: grid; grid-template-columns: repeat(auto-fit, minmax(min(420px, 100%), 1fr)); gap: 0 28px; }
.books p { margin: 0; color: inherit; }
.books section { min-width: 0; margin: 16px 0 0; }
.books .mine { color: var(--mine); }
.books .other { color: var(--other); }
.books .terms { display: flex; flex-wrap: wrap; align-items: center; gap: 6px 16px; margin: 10px 0 0; }
.books .terms p { flex: 1 1 280px; }
.books .terms button { background: #e7dbc0; }

.figures { --row-background: transparent; border: 0; border-radius: 0; background: none; }
.figures :is(th, td) { height: 22px; padding: 0 4px; font-size: inherit; line-height: 1.25; white-space: normal; background: none; }
.figures th:nth-child(2) { color: var(--mine); }
.figures th:nth-child(3) { color: var(--other); }
.totals :is(th, td) { height: 30px; }
.totals :is(th, td):last-child { width: 66px; padding: 0 0 0 8px; }
.totals .badge { gap: 3px; padding-inline: 4px; font-size: inherit; }
.patches { display: grid; grid-template-columns: repeat(auto-fill, minmax(164px, 1fr)); gap: 6px; margin-top: 10px; }
.patch { position: relative; min-width: 0; padding: 2px 3px; border: 2px solid transparent; border-radius: 6px; font-size: 11.5px; background: #ede2c8; }
.patch :is(th, td) { height: 19px; padding: 0 2px; border: 0; }
.patch th:first-child { font: italic 700 12px var(--font-heading); color: var(--ink); }
.patch.differs { border: 2px dashed var(--red); background: #fffaf0; }
.patch tr:has(.differs) td { font-weight: 700; background: #ffe2ae; }
.unequal { position: absolute; top: -8px; left: -6px; z-index: 3; width: 15px; border-radius: 50%; font: 700 12px/15px var(--font-sans); text-align: center; color: white; background: var(--red); }

/* The chart is patchwork. The visitor's ribbons are plain felt, and the other country's are checked. */
.plot { display: grid; grid-template-columns: 42px minmax(0, 1fr); height: 230px; }
.scale { grid-column: 1; grid-row: 1; padding-right: 4px; font-size: 10.5px; line-height: 1.15; text-align: right; word-spacing: 42px; color: var(--muted-foreground); }
.scale + .scale { grid-row: 2; align-self: end; }
.chart { grid-area: 1 / 2 / 4; display: grid; grid-template-rows: subgrid; cursor: crosshair; touch-action: pan-y; user-select: none; }
.chart::before { content: ""; position: absolute; grid-area: 1 / 1 / 3 / -1; inset: 0; border-radius: 4px; background: #ede2c8; outline: 1.5px dashed #b9a67c; outline-offset: 1px; }
.chart, .day { position: relative; }
.day { grid-row: 1 / 4; display: grid; grid-template: subgrid / minmax(0, 1fr); }
.ribbons { display: flex; justify-content: center; gap: 1px; min-height: 0; padding-inline: 9%; }
.ribbons.sold { align-items: end; border-bottom: 2px dashed #8a5a36; }
.ribbons.spoiled { align-items: start; border-top: 2px solid transparent; }
.day:nth-child(even) .ribbons { background: #dfe3b8; }
.day.chosen .ribbons { background: #ffd98f; }
.ribbon { flex: 1; border-radius: 3px; box-shadow: 0 1px 1px #0004; }
.ribbon.mine { background: repeating-linear-gradient(#f8f0dcb0 0 3px, #0000 3px 6px) center / 1px 100% no-repeat, currentColor; }
.ribbon.other { background: repeating-linear-gradient(#fff6 0 3px, #0000 3px 6px), repeating-linear-gradient(90deg, #0000 0 3px, #fff6 3px 6px), currentColor; }
.crowded .ribbon.mine { background: currentColor; }
.date { display: grid; grid-template-rows: 13px 14px; place-content: center; justify-items: center; padding-top: 3px; font-size: 10.5px; line-height: 14px; color: var(--muted-foreground); }
.date::before, .pinned::before { content: ""; width: 9px; height: 9px; margin-top: 2px; }
.marked .date::before, .pinned::before { border-radius: 0 50% 50%; rotate: 45deg; background: #7b2fd0; }
.pinned::before { display: inline-block; margin: 0 5px -1px 4px; }
.reading { display: flex; align-items: center; gap: 4px; margin-top: 4px; font-variant-numeric: tabular-nums; }
.reading > div { flex: 1; min-height: 54px; }
.reading .pinned { font-size: 11.5px; }
.reading .ribbon { display: inline-block; width: 13px; height: 13px; margin-right: 6px; vertical-align: -2px; }

.both-blankets { display: grid; grid-template-columns: repeat(2, minmax(0, 1fr)); gap: 0 8px; }
.both-blankets h3 { grid-column: span 2; }
.both-blankets figure { container-type: inline-size; margin: 0; }
.both-blankets figcaption { margin: 0 0 2px; font-size: inherit; font-weight: 600; color: inherit; }
.both-blankets .stages { padding-top: 3px; border-radius: 6px 6px 0 0; font-size: clamp(8px, 4.4cqw, 12px); color: var(--cream); background: #2b2230; }
.both-blankets canvas { position: static; display: block; height: auto; border-radius: 0 0 6px 6px; background: #2b2230; touch-action: auto; }

/* Words don't scale with the map, so on a small one they'd hide too much of it. */
@container (width < 640px) {
  .name { padding: 0 3px; font-size: 9px; }
  .note { padding: 0 4px; font-size: 9px; line-height: 13px; }
}

/* The twins' words would wrap so far that they left no room for the bars. */
@container (width < 260px) {
  .record p { font-size: 11px; }
}

/* Words wrap here. These keep their height as theirs change, so that the map and the blanket don't jump. */
@media (width < 1200px) {
  .status-line { flex-direction: column; }
  .verdict { min-height: 104px; }
}

/* In a narrow or a short window, the panes can't stand side by side, so they're stacked and the page scrolls. */
@media (width < 940px), (height < 520px) {
  main { height: auto; grid-template: "masthead" "map" "status" "score" "blanket" "desk" / minmax(0, 1fr); }
  .map { height: min(82vw, 85dvh); }
  .score { padding-inline: 16px; }
  .desk { flex-wrap: wrap; }
  .twins, .dispatches { flex: 1 1 320px; }
  .twins { min-height: 161px; }
  .verdict { min-height: 86px; }
  .knitting { height: 300px; }
  .knitting canvas { touch-action: pan-y; }
}

/* The books' heading and its clock have to share one line on a phone. */
@media (width < 560px) {
  .books { padding-inline: 10px; font-size: 12px; }
  .books > header { gap: 4px; }
  .books h2 { font-size: min(18px, 5vw); }
}
