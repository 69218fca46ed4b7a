// The row of tools, and the line that says what the one in hand does.
import icons { Icon }
import ../country/climate { most_cold_rooms }
import ../hand { Tool }
import ./session

pub table label(tool: Tool) -> Str {
  :heat_wave => "Heat wave"
  :route     => "Route"
  :cold_room => "Cold room"
  :unpick    => "Unpick"
  :follow    => "Follow"
}

pub view Toolbar() {
  <div class="segmented tools" role="group" aria-label="Tool">
    for tool in Tool.all {
      <button aria-pressed={session.hand.tool == tool} on.click={session.take_up(tool)}>
        match tool {
          :heat_wave => <Icon name={icons.flame}/>
          :route => <Icon name={icons.route}/>
          :cold_room => <Icon name={icons.snowflake}/>
          :unpick => <Icon name={icons.scissors}/>
          :follow => <Icon name={icons.pin}/>
        }
        {label(tool)}
      </button>
    }
  </div>
}

pub view Hint() {
  live spare = most_cold_rooms - session.world.trade.climate.cold_rooms.size

  <p class="hint">
    match session.hand.tool {
      :heat_wave => "Drag to sweep a heat wave over the country."
      :route => "Draw from a farm to a depot, or a depot to a shop. Hills are slow but cool."
      :cold_room => "Put one at a place, or by a road to give trucks fresh ice. You have {@spare} left."
      :unpick => "Click a route or a cold room to take it away."
      :follow => "Click a crate to follow it and its twin."
    }
  </p>
}
