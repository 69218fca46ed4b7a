// The map's canvas, which passes the pointer to the tool in hand. A drag that the tool has no use
// for moves the map, and so do two fingers and the wheel.
import browser
import shading { Vec2 }
import extra/gestures
import extra/zoomable/buttons
import widgets/toasts
import ../country/climate
import ../country/routes
import ../hand
import ./labels { Diagnosis, PlaceNames, RouteTime, Wants }
import ./session
import ./viewport

pub var canvas: HTMLCanvasElement? = none
var pointers = gestures.Pointers.new()

pub view MapPane() {
  <div class="map">
    <canvas
      role="img"
      aria-label="A quilted map of the country, with trucks carrying striped crates of berries"
      class="tool-{session.hand.tool.name}"
      on.mount={start_on(element)}
      on.pointerdown={touch_down(event)}
      on.pointermove={move(event)}
      on.pointerup={touch_up(event)}
      on.pointercancel={
        @pointers.cancel(event)
        session.withdraw()
      }
      on.wheel.prevent={viewport.follow(gestures.wheel(event, always_zooms: true))}
      on.pointerleave={session.withdraw()}
    ></canvas>
    <PlaceNames/>
    <Wants/>
    <Diagnosis/>
    <RouteTime/>
    <buttons.Buttons
      can_zoom_in={viewport.zoom.scale < viewport.closest}
      can_zoom_out={viewport.zoom.scale > 1.0}
      on.zoom={viewport.zoom_by(value)}
    />
  </div>
}

// The canvas is taken down while there's no GPU, so the last one may have missed a pointer lifting.
fn start_on(element: HTMLCanvasElement) {
  @canvas = element
  @pointers = gestures.Pointers.new()
  session.withdraw()
}

fn point_under(event: PointerEvent) -> Vec2 { viewport.in_country(event.x, event.y) }

fn touch_down(event: PointerEvent) {
  @pointers.press(event)
  if @pointers.count() > 1 { return session.withdraw() }
  if event.button == 0 and session.hand.would_drag(point_under(event)) { press(event) }
}

fn move(event: PointerEvent) {
  if @pointers.move(event) is some(motion) and session.hand.stroke is none {
    viewport.follow(motion)
  }

  session.move(point_under(event))
}

fn touch_up(event: PointerEvent) {
  is_click = @pointers.lift(event) and event.button == 0
  if session.hand.stroke is not none { return lift(event) }
  if is_click and not session.hand.would_drag(point_under(event)) { press(event) }
}

fn press(event: PointerEvent) {
  at = point_under(event)
  (if event.touch { session.touch(at) } else { session.press(at) }) catch refusal {
    match refusal {
      hand.Miss(miss) => toasts.show(words_for_miss(miss))
      climate.Refusal(reason) => toasts.show(words_for_cold_room(reason))
    }
  }
}

fn lift(event: PointerEvent) {
  session.move(point_under(event))
  session.lift() catch refusal {
    match refusal {
      hand.Miss(miss) => toasts.show(words_for_miss(miss))
      routes.Refusal(reason) => toasts.show(words_for_route(reason))
    }
  }
}

table words_for_miss(miss: hand.Miss) -> Str {
  :no_start          => "Start a route at a farm, a depot or a shop."
  :no_end            => "Drag all the way to one of the ringed places."
  :nothing_to_unpick => "There's no route or cold room there."
}

table words_for_cold_room(refusal: climate.Refusal) -> Str {
  :none_left       => "All your cold rooms are in use. Click one to take it back."
  :at_sea          => "A cold room needs dry land."
  :already_chilled => "A cold room already reaches that spot."
}

table words_for_route(refusal: routes.Refusal) -> Str {
  :wrong_kinds => "A route joins a farm to a depot, or a depot to a shop."
  :too_long    => "No driver will take so long a route."
}
