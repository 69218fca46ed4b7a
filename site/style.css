@import "stet/look";
@palette { color: #b0244a; gray: warm }

:root { --font-size: 14px; --font-heading: Georgia, "Liberation Serif", serif; --linen: #f6eedb; }
html, body { margin: 0; height: 100%; background: var(--linen); }
main { display: grid; grid-template: auto minmax(0, 1fr) auto / minmax(0, 1fr); height: 100%; color: #372a35; background: var(--linen); }
canvas { position: absolute; inset: 0; width: 100%; height: 100%; touch-action: none; }

.map { position: relative; overflow: hidden; background: #213c5c; }
main > .alert { place-self: center; }
canvas.tool-heat_wave, canvas.tool-route { cursor: crosshair; }
canvas.tool-cold_room, canvas.tool-unpick { cursor: pointer; }

.label { position: absolute; translate: -50% -100%; white-space: nowrap; pointer-events: none; }
.name {
  padding: 1px 6px;
  border-radius: 3px;
  font: italic 600 12px/1.25 var(--font-heading);
  color: #372a35;
  background: #f8f0dce6;
  box-shadow: 0 1px 2px #0005;
}
.name.depot { color: #f8f0dc; background: #372a35e6; }

.masthead { display: flex; flex-wrap: wrap; align-items: center; gap: 2px 24px; padding: 6px 16px; }
.masthead h1 { margin: 0; font: italic 700 22px/1.2 var(--font-heading); color: #a3183f; }
.masthead .segmented { background: #e7dbc0; }
.tools { margin-inline: auto; }
.tools [aria-pressed="true"] { color: white; background: #a3183f; }
.clock { display: flex; align-items: center; gap: 10px; font-weight: 600; font-variant-numeric: tabular-nums; }

.note { padding: 0 7px; border-radius: 9px; font: 600 11px/18px var(--font-sans); color: white; background: #a3183f; }

.status-line { display: flex; flex-wrap: wrap; justify-content: space-between; gap: 0 16px; padding: 4px 16px; font-size: 13px; color: #f8f0dc; background: #1a2f49; }
.status-line p { margin: 0; }
.tally { color: #b4c3d4; }
.tally b { color: white; font-variant-numeric: tabular-nums; }
.tally .spoiled b { color: #ffab8f; }
