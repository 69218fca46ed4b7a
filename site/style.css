@import "stet/look";
@palette { color: #b0244a; gray: warm }

html, body, main { margin: 0; height: 100%; }
canvas { position: absolute; inset: 0; width: 100%; height: 100%; touch-action: none; }

.map { position: relative; height: 100%; overflow: hidden; background: #213c5c; }
.map > .alert { position: absolute; inset: 40% 1rem auto; }

.label { position: absolute; translate: -50% -100%; white-space: nowrap; pointer-events: none; }
.name {
  padding: 1px 6px;
  border-radius: 3px;
  font: italic 600 12px/1.25 Georgia, "Liberation Serif", serif;
  color: #372a35;
  background: #f8f0dce6;
  box-shadow: 0 1px 2px #0005;
}
.name.depot { color: #f8f0dc; background: #372a35e6; }
