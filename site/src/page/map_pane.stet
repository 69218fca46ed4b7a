// The map's canvas, which passes the pointer to the tool in hand. A drag that the tool has no use
// for moves the map, and so do two fingers and the wheel. presses.stet says how a press begins and
// ends.
import browser
import shading { Vec2 }
import extra/gestures
import extra/zoomable/buttons
import ./labels { Diagnosis, PlaceNames, RouteTime, Wants }
import ./map_keys { KeyCross }
import ./presses { Presses, Signal, is_hovering }
import ./session
import ./tools
import ./viewport

pub var canvas: HTMLCanvasElement? = none
var held = Presses.new()

// What's being dragged, and by what. A tool's stroke belongs to the keys while their cross shows.
pub type Drag = tool_by_keys | tool_by_pointer | map

pub live drag: Drag? = if session.hand.stroke is not none {
  if map_keys.is_shown { :tool_by_keys } else { :tool_by_pointer }
} else {
  if @held.are_moving() { :map } else { none }
}

pub view MapPane() {
  <div class="map" class.ring-low={viewport.is_ring_low}>
    <canvas
      role="application"
      tabindex="0"
      aria-label="A quilted map of the country, with trucks carrying striped crates of berries"
      class="tool-{session.hand.tool.name}"
      on.mount={start_on(element)}
      on.pointerdown={hear(:down, event)}
      on.pointermove={hear(:move, event)}
      on.pointerup={hear(:up, event)}
      on.pointercancel={hear(:cancel, event)}
      on.pointerleave={hear(:leave, event)}
      on.contextmenu={hear(:menu, event)}
      on.wheel.prevent={turn_wheel(event)}
      on.keydown={map_keys.hear(event)}
      on.blur={map_keys.put_away()}
    ></canvas>
    <PlaceNames/>
    <Wants/>
    <Diagnosis/>
    <RouteTime/>
    <KeyCross/>
    <buttons.Buttons
      can_zoom_in={viewport.zoom.scale < viewport.closest}
      can_zoom_out={viewport.zoom.scale > 1.0}
      on.zoom={viewport.zoom_by(value)}
    />
  </div>
}

// The canvas is taken down while there's no GPU, so the last one may have missed a pointer lifting.
fn start_on(element: HTMLCanvasElement) {
  @canvas = element
  @held.drop_all()
  map_keys.put_away()
  session.withdraw()
}

fn point_under(event: PointerEvent) -> Vec2 { viewport.in_country(event.x, event.y) }

fn hear(signal: Signal, event: PointerEvent) {
  // What a lost press began is given up.
  if @held.lost(signal, event) is some(press) {
    @held.drop(press)
    if @drag != :tool_by_keys { session.withdraw() }
  }

  match signal {
    :down => begin_press(event)
    :move => if not is_bystander(event) { move(event) }
    :up => lift_press(event)
    :cancel => {
      @held.drop(event)
      session.withdraw()
    }
    :leave => if not is_bystander(event) { session.withdraw() }
    :menu => {}
  }
}

// A nudge of the mouse doesn't spoil what's being done with the keys or a finger.
fn is_bystander(event: PointerEvent) -> Bool {
  @drag == :tool_by_keys or (is_hovering(event) and @held.count() > 0)
}

// A tool that makes a stroke starts at once, and a second finger takes that away for a pinch.
fn begin_press(event: PointerEvent) {
  map_keys.put_away()
  @held.begin(event)
  if @held.count() > 1 { return session.withdraw() }
  if event.button == 0 and session.hand.would_drag(point_under(event)) {
    tools.press(point_under(event), is_finger: event.touch)
  }
}

fn move(event: PointerEvent) {
  map_keys.put_away()
  dragged = @held.move(event)
  if dragged is some(motion) and @drag == :map { viewport.follow(motion) }
  session.move(point_under(event))
}

// Any other tool has waited to see that the press was a click, and not a drag of the map.
fn lift_press(event: PointerEvent) {
  is_click = @held.lift(event)
  if session.hand.stroke is not none { return tools.lift(point_under(event)) }
  if is_click and not session.hand.would_drag(point_under(event)) {
    tools.press(point_under(event))
  }
}

// The map may slide under the mouse as it zooms, and the tool's outline stays with the mouse.
fn turn_wheel(event: PointerEvent) {
  viewport.follow(gestures.wheel(event, always_zooms: true))
  if @held.count() == 0 and not map_keys.is_shown { session.move(point_under(event)) }
}
