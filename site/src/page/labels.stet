// The words that lie over the map.
import browser
import shading { Vec2, vec2 }
import ../aim { Nameplate }
import ../country/land
import ../hand
import ../picture/area { Area }
import ../picture/buildings
import ../rules/places { Place }
import ./rects { Rect }
import ./session
import ./viewport
import ./words

// These are in pixels, and in the places' order.
var name_sizes = Place.all.map(_ => Vec2.zero())

// The part of the country that each name lies over.
pub live nameplates = Place.all.map(place => {
  box = name_box(place)
  top_left = viewport.in_country(F64(box.left), F64(box.top))
  bottom_right = viewport.in_country(F64(box.right), F64(box.bottom))
  Nameplate { place, area: Area { top_left, bottom_right } }
})

pub view PlaceNames() {
  for place in Place.all {
    <Name place={place}/>
  }
}

// A name makes way for the ring.
view Name(place: Place) {
  live foot = viewport.on_canvas(name_spot(place))
  live is_in_the_way = viewport.ring is some(ring) and ring.overlaps(name_box(place))

  <Label
    foot={@foot}
    on.measure={@name_sizes[Int(place)] = value}
    class="name {place.kind.name}"
    class.in-the-way={@is_in_the_way}
  >
    {place.title}
  </Label>
}

fn name_spot(place: Place) -> Vec2 { land.point_of(place) - vec2(0, 37) }

fn name_box(place: Place) -> Rect {
  standing_on(viewport.on_canvas(name_spot(place)), @name_sizes[Int(place)])
}

// A place that nothing reaches asks for a route.
pub view Wants() {
  live stranded = Place.all.filter(place => not session.world.trade.is_connected(place))

  for place in @stranded {
    <Note at={land.point_of(place) + vec2(0, 22)}>"needs a route"</Note>
  }
}

// How long the route that's being drawn would take, once it has reached a place where it may end.
pub view RouteTime() {
  some(:line(start, points)) = session.hand.stroke else return
  at = session.hand.at else return
  route = hand.route_along(start, points, at) catch _ { return }

  <Note at={name_spot(if route.from == start { route.to } else { route.from })}>
    {route.hours.with_noun("hour", "hours")}
  </Note>
}

// Says what the stitch that's pointed at stands for. Otherwise it flags the blanket's worst break.
pub view Diagnosis() {
  if session.is_pointing and session.world.study() is some(study) {
    k = study.stripe else return
    ringed = session.ringed else return
    stripe = study.crate.stripes[k]
    <Note at={ringed - vec2(0, 17)} is_kept_whole={true} class="traced">
      "{stripe.band.name}, {words.place(stripe.whereabouts)}"
    </Note>
  } else if session.verdict.worst_break is some(found) {
    // A line's hours may need the same spot.
    if session.hand.stroke is some(:line(_, _)) { return }
    is_on_road = found.worst.whereabouts is :haul(_) | :delivery(_)
    spot = vec2(F32(found.worst.x), F32(found.worst.y))
    <Note at={spot - vec2(0, if is_on_road { 6 } else { 37 })} class="flag">
      "chill broke here"
    </Note>
  }
}

// A note stands on a point of the country, or as near above or below it as the buildings and the
// ring allow. Most go off the map with their point, but one that's kept whole stops at the edge.
view Note(at: Vec2, is_kept_whole: Bool = false, children: view(), ...Label) {
  var size = Vec2.zero()

  live spot = viewport.on_canvas(at)
  live foot = if is_kept_whole { between_the_sides(@spot, @size.x) } else { @spot }
  live down = standing_on(@foot, @size).way_off(obstacles(@foot, @size.y, is_kept_whole))

  <Label foot={@foot + vec2(0, F32(@down))} on.measure={@size = value} class="note" ...>
    children()
  </Label>
}

fn between_the_sides(foot: Vec2, width: F32) -> Vec2 {
  vec2(max(min(foot.x, viewport.size.x - width / 2), width / 2), foot.y)
}

// What a note of this height has to keep off. A building takes in its name, which is no taller.
fn obstacles(foot: Vec2, height: F32, is_kept_whole: Bool) -> List<Rect> {
  var found = Place.all.map(
    place => Rect.around(
      viewport.on_canvas(land.point_of(place) + buildings.top_left) - vec2(0, height),
      viewport.on_canvas(land.point_of(place) + buildings.bottom_right),
    )
  )
  if viewport.ring is some(ring) { found.push(ring) }

  // A note that's on the map isn't pushed off the top of it.
  if foot.y > 0 or is_kept_whole {
    found.push(Rect.around(vec2(0, -viewport.size.y), vec2(viewport.size.x, 0)))
  }

  if is_kept_whole {
    lowest = viewport.size.y - (if viewport.is_ring_low { 0 } else { viewport.controls_height })
    found.push(Rect.around(vec2(0, lowest), viewport.size * vec2(1, 2)))
  }

  found
}

fn standing_on(foot: Vec2, size: Vec2) -> Rect {
  Rect.around(foot - vec2(size.x / 2, size.y), foot + vec2(size.x / 2, 0))
}

// Words that stand on a pixel of the canvas. They don't scale with the map, so they're measured.
view Label(foot: Vec2, on.measure: Vec2, children: view(), ...span) {
  fn watch(element: HTMLElement) {
    ResizeObserver(_ => {
      box = element.get_bounding_client_rect()
      on.measure(vec2(F32(box.width), F32(box.height)))
    }).observe(element)
  }

  <span class="label" style.left="{foot.x}px" style.top="{foot.y}px" on.mount={watch(element)} ...>
    children()
  </span>
}
