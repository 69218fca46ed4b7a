@import "stet/look";
@palette { color: #b0244a; gray: warm }

html, body, main { margin: 0; height: 100%; }
canvas { position: absolute; inset: 0; width: 100%; height: 100%; touch-action: none; }

.map { position: relative; height: 100%; overflow: hidden; background: #213c5c; }
.map > .alert { position: absolute; inset: 40% 1rem auto; }
