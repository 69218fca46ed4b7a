// The row of tools, the line that says what the one in hand does, and its reasons for refusing.
import icons { Icon }
import shading { Vec2 }
import widgets/toasts
import ../country/climate { most_cold_rooms }
import ../country/routes
import ../hand { Tool }
import ./labels
import ./session

pub table label(tool: Tool) -> Str {
  :heat_wave => "Heat wave"
  :route     => "Route"
  :cold_room => "Cold room"
  :unpick    => "Unpick"
  :follow    => "Follow"
}

pub view Toolbar() {
  <div class="segmented tools" role="group" aria-label="Tool">
    for tool in Tool.all {
      <button aria-pressed={session.hand.tool == tool} on.click={session.take_up(tool)}>
        match tool {
          :heat_wave => <Icon name={icons.flame}/>
          :route => <Icon name={icons.route}/>
          :cold_room => <Icon name={icons.snowflake}/>
          :unpick => <Icon name={icons.scissors}/>
          :follow => <Icon name={icons.pin}/>
        }
        {label(tool)}
      </button>
    }
  </div>
}

pub view Hint() {
  live spare = most_cold_rooms - session.world.trade.climate.cold_rooms.size

  <p class="hint">
    match session.hand.tool {
      :heat_wave => "Drag to sweep a heat wave over the country."
      :route => "Draw from a farm to a depot, or a depot to a shop. Hills are slow but cool."
      :cold_room => "Put one at a place, or by a road to give trucks fresh ice. You have {@spare} left."
      :unpick => "Click a route or a cold room to take it away."
      :follow => "Click a crate to follow it and its twin."
    }
  </p>
}

// These two work the tool in hand, and say why if it can't be used.
pub fn press(at: Vec2, is_finger: Bool = false) {
  session.press(at, labels.nameplates, is_finger) catch refusal {
    match refusal {
      hand.Miss(miss) => toasts.show(words_for_miss(miss))
      climate.Refusal(reason) => toasts.show(words_for_cold_room(reason))
    }
  }
}

pub fn lift(at: Vec2) {
  session.move(at)
  session.lift() catch refusal {
    match refusal {
      hand.Miss(miss) => toasts.show(words_for_miss(miss))
      routes.Refusal(reason) => toasts.show(words_for_route(reason))
    }
  }
}

table words_for_miss(miss: hand.Miss) -> Str {
  :no_start          => "Start a route at a farm, a depot or a shop."
  :no_end            => "Drag all the way to one of the ringed places."
  :nothing_to_unpick => "There's no route or cold room there."
}

table words_for_cold_room(refusal: climate.Refusal) -> Str {
  :none_left       => "All your cold rooms are in use. Click one to take it back."
  :at_sea          => "A cold room needs dry land."
  :already_chilled => "A cold room already reaches that spot."
}

table words_for_route(refusal: routes.Refusal) -> Str {
  :wrong_kinds => "A route joins a farm to a depot, or a depot to a shop."
  :too_long    => "No driver will take so long a route."
}
