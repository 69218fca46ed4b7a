// The books' chart. Each day is a strip of quilt, with a ribbon for each country: what it sold
// stands above the seam, and what spoiled hangs below, to the same scale.
import icons { Icon }
import widgets/list_keys
import ../comparison { ComparedDay }
import ./session
import ./words

// Fewer days than this leave the rest of the chart bare.
const fewest_strips = 7

// With more days than this, only every fifth has its number.
const most_dated = 14

// The scale grows by this many crates at a time, so that it doesn't change with every sale.
const crates_a_step = 10

pub view ByDay() {
  // The day that's being read stays put as the clock runs. With none, it's whichever is today.
  var chosen: Int? = none

  live days = session.world.comparison.days()
  live last = @days.size - 1
  live at = @chosen.map(number => max(number - @days[0].number, 0)) else @last
  live strips = max(@days.size, fewest_strips)
  live above = room_for(@days.flat_map(day => [day.mine.sold, day.other.sold]))
  live below = room_for(@days.flat_map(day => [day.mine.spoiled, day.other.spoiled]))

  fn choose(position: Int) {
    @chosen = if position < @last { @days[max(position, 0)].number } else { none }
  }

  fn point(event: PointerEvent) {
    choose((event.x / max(event.width, 1.0) * F64(@strips)).floor().to_int_clamped())
  }

  fn hear(event: KeyEvent) {
    move = list_keys.move_for(event.key, :row) else return
    event.prevent_default()
    choose(list_keys.item_after(move, @at, @days.size, :stop, _ => true) else @at)
  }

  <section class="by-day">
    <h3>"By day"<small>"Point at a day to read it"</small></h3>
    <div class="plot" style.grid-template-rows="{@above}fr {@below}fr auto">
      <span class="scale">"{@above} sold"</span>
      <span class="scale">"{@below} spoiled"</span>
      <div
        class="chart"
        class.crowded={@days.size > most_dated}
        role="slider"
        tabindex="0"
        aria-label="Day"
        aria-valuemin={@days[0].number}
        aria-valuemax={@days[@last].number}
        aria-valuenow={@days[@at].number}
        aria-valuetext={words.day_in_full(@days[@at])}
        on.pointerdown={point(event)}
        on.pointermove={point(event)}
        on.keydown={hear(event)}
        style.grid-template-columns="repeat({@strips}, minmax(0, 1fr))"
      >
        for k, day in @days key day.number {
          <div class="day" class.chosen={k == @at} class.marked={day.is_marked}>
            <Ribbons mine={day.mine.sold} other={day.other.sold} most={@above} class="sold"/>
            <Ribbons
              mine={day.mine.spoiled}
              other={day.other.spoiled}
              most={@below}
              class="spoiled"
            />
            <span class="date">
              if @days.size <= most_dated or day.number % 5 == 0 { "{day.number}" }
            </span>
          </div>
        }
      </div>
    </div>
    <div class="reading">
      <button class="icon ghost" aria-label="Day before" on.click={choose(@at - 1)}>
        <Icon name={icons.chevron_left}/>
      </button>
      <Reading day={@days[@at]} is_today={@at == @last}/>
      <button class="icon ghost" aria-label="Day after" on.click={choose(@at + 1)}>
        <Icon name={icons.chevron_right}/>
      </button>
    </div>
  </section>
}

fn room_for(counts: [Int]) -> Int {
  max((counts.max() else 0).ceil_div(crates_a_step), 1) * crates_a_step
}

view Ribbons(mine: Int, other: Int, most: Int, ...div) {
  <div class="ribbons" ...>
    <span class="ribbon mine" style.height="{F64(mine) * 100.0 / F64(most)}%"></span>
    <span class="ribbon other" style.height="{F64(other) * 100.0 / F64(most)}%"></span>
  </div>
}

// This is the key to the ribbons and the pin too.
view Reading(day: ComparedDay, is_today: Bool) {
  <div>
    <p>
      <b>
        "Day {day.number}" if is_today { ", so far" }
      </b>
      if day.is_marked { " " <span class="pinned">{words.marked}</span> }
    </p>
    <p><span class="ribbon mine"></span>"Yours: {words.day_figures(day.mine)}"</p>
    <p><span class="ribbon other"></span>"Other: {words.day_figures(day.other)}"</p>
  </div>
}
