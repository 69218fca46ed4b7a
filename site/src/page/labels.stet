// The words that lie over the map.
import shading { Vec2, vec2 }
import ../country/land
import ../rules/places { Place }
import ./viewport

pub view PlaceNames() {
  for place in Place.all {
    <Label at={land.point_of(place) - vec2(0, 37)} class="name {place.kind.name}">
      {place.title}
    </Label>
  }
}

// Words that stand on a point of the country.
view Label(at: Vec2, children: view(), ...span) {
  live pixel = viewport.on_canvas(at)

  <span class="label" style.left="{@pixel.x}px" style.top="{@pixel.y}px" ...>children()</span>
}
