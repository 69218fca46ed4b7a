// The map's canvas, which passes the pointer to the tool in hand. A drag that the tool has no use
// for moves the map, and so do two fingers and the wheel.
import browser
import shading { Vec2 }
import extra/gestures
import extra/zoomable/buttons
import ./labels { Diagnosis, PlaceNames, RouteTime, Wants }
import ./map_keys { KeyCross }
import ./session
import ./tools
import ./viewport

pub var canvas: HTMLCanvasElement? = none
var pointers = gestures.Pointers.new()
var was_last_move_a_drag = false

// The press of the mouse or a pen, until it ends. The browser's menu may keep that from the page.
var mouse_press: PointerEvent? = none

// Whether a tool or the map itself is being dragged. A press that hasn't moved doesn't count, since
// the browser's own menu may have kept its end from the page.
pub live is_dragging =
  session.hand.stroke is not none or (@pointers.count() > 0 and @was_last_move_a_drag)

pub view MapPane() {
  <div class="map" class.ring-low={viewport.is_ring_low}>
    <canvas
      role="application"
      tabindex="0"
      aria-label="A quilted map of the country, with trucks carrying striped crates of berries"
      class="tool-{session.hand.tool.name}"
      on.mount={start_on(element)}
      on.pointerdown={touch_down(event)}
      on.pointermove={move(event)}
      on.pointerup={touch_up(event)}
      on.pointercancel={
        drop_press(event)
        @pointers.cancel(event)
        session.withdraw()
      }
      on.contextmenu={if @mouse_press is some(press) and not press.pen { drop_press(press) }}
      on.wheel.prevent={turn_wheel(event)}
      on.pointerleave={leave(event)}
      on.keydown={map_keys.hear(event)}
      on.blur={map_keys.put_away()}
    ></canvas>
    <PlaceNames/>
    <Wants/>
    <Diagnosis/>
    <RouteTime/>
    <KeyCross/>
    <buttons.Buttons
      can_zoom_in={viewport.zoom.scale < viewport.closest}
      can_zoom_out={viewport.zoom.scale > 1.0}
      on.zoom={viewport.zoom_by(value)}
    />
  </div>
}

// The canvas is taken down while there's no GPU, so the last one may have missed a pointer lifting.
fn start_on(element: HTMLCanvasElement) {
  @canvas = element
  (@pointers, @mouse_press) = (gestures.Pointers.new(), none)
  map_keys.put_away()
  session.withdraw()
}

fn point_under(event: PointerEvent) -> Vec2 { viewport.in_country(event.x, event.y) }

fn touch_down(event: PointerEvent) {
  map_keys.put_away()
  drop_press(event)
  if not event.touch { @mouse_press = event }
  @pointers.press(event)
  if @pointers.count() > 1 { return session.withdraw() }
  if event.button == 0 and session.hand.would_drag(point_under(event)) {
    tools.press(point_under(event), is_finger: event.touch)
  }
}

fn move(event: PointerEvent) {
  if is_hovering(event) { drop_press(event) }
  if is_bystander(event) { return }
  map_keys.put_away()
  dragged = @pointers.move(event)
  @was_last_move_a_drag = dragged is not none
  if dragged is some(motion) and session.hand.stroke is none { viewport.follow(motion) }

  session.move(point_under(event))
}

// The map may slide under the mouse as it zooms, and the tool's outline stays with the mouse.
fn turn_wheel(event: PointerEvent) {
  viewport.follow(gestures.wheel(event, always_zooms: true))
  if @pointers.count() == 0 and not map_keys.is_shown { session.move(point_under(event)) }
}

fn leave(event: PointerEvent) {
  if is_hovering(event) { drop_press(event) }
  if not is_bystander(event) { session.withdraw() }
}

// Whether it has no button down. Its pressure won't tell, since a pressed mouse may report none.
fn is_hovering(event: PointerEvent) -> Bool {
  not event.touch and browser.event_of(event.handle)?.as<MouseEvent>()?.buttons == 0
}

// A nudge of the mouse doesn't spoil what's being done with the keys or a finger.
fn is_bystander(event: PointerEvent) -> Bool {
  map_keys.is_dragging or (is_hovering(event) and @pointers.count() > 0)
}

// If this pointer's last press was never heard to end, what it began is given up.
fn drop_press(event: PointerEvent) {
  if @mouse_press?.id != event.id { return }
  @pointers.cancel(event)
  @mouse_press = none
  if not map_keys.is_dragging { session.withdraw() }
}

fn touch_up(event: PointerEvent) {
  if @mouse_press?.id == event.id { @mouse_press = none }
  is_click = @pointers.lift(event) and event.button == 0
  if session.hand.stroke is not none { return tools.lift(point_under(event)) }
  if is_click and not session.hand.would_drag(point_under(event)) {
    tools.press(point_under(event))
  }
}
