// A piece of yarn's color, in the page's markup.
import ../picture/yarn
import ../rules/bands { Band }

pub view Swatch(band: Band, ...span) {
  live hex = yarn.hex(band)

  <span
    class="swatch"
    style.background-color="rgb({@hex >> 16} {(@hex >> 8) & 255} {@hex & 255})"
    ...
  ></span>
}
