// The words that lie over the map.
import shading { Vec2, vec2 }
import ../country/land
import ../hand
import ../picture/beads
import ../rules/places { Place }
import ./session
import ./viewport
import ./words

pub view PlaceNames() {
  for place in Place.all {
    <Label at={land.point_of(place) - vec2(0, 37)} class="name {place.kind.name}">
      {place.title}
    </Label>
  }
}

// A place that nothing reaches asks for a route.
pub view Wants() {
  live stranded = Place.all.filter(place => not session.world.trade.is_connected(place))

  for place in @stranded {
    <Label at={land.point_of(place) + vec2(0, 22)} class="note">"needs a route"</Label>
  }
}

// How long the route that's being drawn would take, once it has reached a place where it may end.
pub view RouteTime() {
  some(:line(start, points)) = session.hand.stroke else return
  at = session.hand.at else return
  route = hand.route_along(start, points, at) catch _ { return }

  <Label at={at - vec2(0, 8)} class="note">{route.hours.with_noun("hour", "hours")}</Label>
}

// Says what the stitch that's pointed at stands for. Otherwise it flags the blanket's worst break.
pub view Diagnosis() {
  if session.world.study is some(study) {
    k = study.stripe else return
    stripe = study.crate.stripes[k]
    <Label at={beads.strung(study.crate.stripes)[k] - vec2(0, 17)} class="note traced">
      "{stripe.band.name}, {words.place(stripe.whereabouts)}"
    </Label>
  } else if session.verdict.worst_break is some(found) {
    is_on_road = found.worst.whereabouts is :haul(_) | :delivery(_)
    spot = vec2(F32(found.worst.x), F32(found.worst.y))
    <Label
      at={spot - vec2(0, if is_on_road { 6 } else { 37 })}
      class="note flag"
      class.over-name={not is_on_road}
    >
      "chill broke here"
    </Label>
  }
}

// Words that stand on a point of the country.
view Label(at: Vec2, children: view(), ...span) {
  live pixel = viewport.on_canvas(at)

  <span class="label" style.left="{@pixel.x}px" style.top="{@pixel.y}px" ...>children()</span>
}
