import shading { direction }
import ./hand { Hand, Miss, Tool }
import ./picture/crates
import ./picture/felt { Pose, Sketch }
import ./picture/marks
import ./rules/crate { Crate }
import ./world { World }
import ./world_helpers { bounds, road_of, use }

test "a line that ends on a shop's name, inside its ring, opens a route" {
  var world = World.new()
  use(edit world, :route, [land.point_of(:eastgate), land.point_of(:far_point) - vec2(0, 45)])
  expect world.trade.is_connected(:far_point)
}

// The stitches of the ring that the route tool draws round a place.
fn drawn_ring(edit world: World, place: Place) -> List<Vec2> {
  var hand = Hand.new(), sketch = Sketch {}
  hand.take_up(:route)
  hand.move(edit world, land.point_of(place))
  marks.add_preview(edit sketch, hand, world, [], 0)
  sketch.pieces.map(piece => piece.center)
}

test "a route can start and end just inside each place's ring, and not just outside it" {
  var world = World.new()
  for place in Place.all {
    other: Place = if place.kind == :depot { :redrow } else { :eastgate }
    ring = drawn_ring(edit world, place)
    expect ring.size > 20
    for stitch in ring {
      (inside, outside) =
        (stitch.mix(land.point_of(place), 0.03), stitch.mix(land.point_of(place), -0.03))
      expect use(edit world, :route, [inside, land.point_of(other)]) succeeds
      expect use(edit world, :route, [land.point_of(other), inside]) succeeds
      expect use(edit world, :route, [outside, land.point_of(other)]) fails Miss.no_start
      expect use(edit world, :route, [land.point_of(other), outside]) fails Miss.no_end
    }
  }
}

test "clicking a roadside cold room takes that one back, and not the depot's beside it" {
  var world = World.new()
  world.add_cold_room(vec2(360, 380))
  use(edit world, :cold_room, [vec2(360, 362)])  // This is the middle of its ice house.
  expect world.trade.climate.cold_rooms == World.new().trade.climate.cold_rooms
}

// The middle of the wall, which is the first piece to be drawn.
fn drawn_ice_house(room: Vec2) -> Vec2 {
  var sketch = Sketch {}
  cold_rooms.add_ice_house(edit sketch, room)
  sketch.pieces[0].center
}

test "however close its neighbor, either tool takes just the cold room whose ice house is clicked" {
  opening = World.new()
  var tried = 0
  for place in Place.all {
    for k in 0..48 {
      var built = copy opening
      roadside = land.point_of(place) + direction(F32(k)) * F32(43 + k % 4 * 8)
      built.add_cold_room(roadside) catch _ { continue }
      for room in built.trade.climate.cold_rooms {
        for tool in [Tool.cold_room, :unpick] {
          var world = copy built
          use(edit world, tool, [drawn_ice_house(room)])
          expect world.trade.climate.cold_rooms
            == built.trade.climate.cold_rooms.filter(other => other != room)
        }
      }

      tried += 1
    }
  }

  expect tried > 400
}

// The middle and the corners of a place's building, of its paving, and of each crate in a full
// yard.
fn spots_on(place: Place, crate: Crate) -> List<Vec2> {
  var drawings = [Sketch {}, Sketch {}].list()
  buildings.add_building(edit drawings[0], place)
  buildings.add_yard(edit drawings[1], place)
  for slot in 0..[12, 16, 8][Int(place.kind)] {
    var sketch = Sketch { pose: Pose { at: stacking.in_yard(place, slot) } }
    crates.add(edit sketch, crate)
    drawings.push(sketch)
  }

  drawings.flat_map(sketch => {
    (low, high) = bounds(sketch)
    middle = low.mix(high, 0.5)
    [middle, low, high, vec2(low.x, high.y), vec2(high.x, low.y)].map(at => at.mix(middle, 0.01))
  })
}

// Whether the cold room tool, held here, draws a ring of this radius round that point.
fn outlines(edit world: World, at: Vec2, middle: Vec2, radius: F32) -> Bool {
  var hand = Hand.new(), sketch = Sketch {}
  hand.take_up(:cold_room)
  hand.move(edit world, at)
  marks.add_preview(edit sketch, hand, world, [], 0)
  sketch.pieces.size > 20
    and sketch.pieces[..20].all(piece => ((piece.center - middle).length() - radius).abs() < 1)
}

// One click builds the place's room, and the next takes it back, each as the outline showed.
fn check_means(edit world: World, at: Vec2, place: Place) {
  (before, site) = (copy world.trade.climate.cold_rooms, land.point_of(place))
  expect (place, at, outlines(edit world, at, site, 42)) == (place, at, true)
  use(edit world, :cold_room, [at])
  expect world.trade.climate.cold_rooms == before + [site]
  expect outlines(edit world, at, site, 49)
  use(edit world, :cold_room, [at])
  expect world.trade.climate.cold_rooms == before
}

fn without_cold_rooms() -> World {
  var world = World.new()
  for room in copy world.trade.climate.cold_rooms { _ = world.remove_cold_room(room) }
  world
}

test "all of a place's building and yard means that place, whatever room is beside it" {
  set_time_limit(3m)
  var world = without_cold_rooms(), tried = 0
  crate = copy (world.trade.stock.crates.max_by(one => one.freshness) else panic("some are out"))
  for place in Place.all {
    spots = spots_on(place, crate)
    for at in spots { check_means(edit world, at, place) }
    for k in 0..12 {
      roadside = land.point_of(place) + direction(F32(k) * 0.52) * F32(43 + k % 4 * 8)
      world.add_cold_room(roadside) catch _ { continue }
      var ice_house = Sketch {}
      cold_rooms.add_ice_house(edit ice_house, roadside)
      (low, high) = bounds(ice_house)
      for at in spots.filter(at => at.max(low).min(high) != at) {
        check_means(edit world, at, place)
        tried += 1
      }

      expect world.remove_cold_room(roadside)
    }
  }

  expect tried > 5000
}

test "away from every place, a cold room stands just where it's put" {
  var world = without_cold_rooms(), tried = 0
  crate = copy world.trade.stock.crates[0]
  for place in Place.all {
    offsets = spots_on(place, crate).map(at => at - land.point_of(place))
    (side, front) = (offsets.map(at => at.x).max() else 0, offsets.map(at => at.y).max() else 0)
    for offset in [vec2(0, -43), vec2(0, front + 1), vec2(side + 1, 25), vec2(-side - 1, 25)] {
      at = land.point_of(place) + offset
      if land.is_at_sea(at) { continue }
      use(edit world, :cold_room, [at])
      expect world.trade.climate.cold_rooms == [at]
      expect not Place.all.any(one => world.trade.climate.is_chilled(land.point_of(one)))
      _ = world.undo()
      tried += 1
    }
  }

  expect tried > 40
}

test "a name wins over another place's yard, and an ice house wins over a name" {
  var world = without_cold_rooms(), hand = Hand.new()
  (at, roadside) = (vec2(370, 383), vec2(370, 401))
  names = [Nameplate { place: :millford, area: Area.around(vec2(405, 400), vec2(140, 56)) }]
  expect cold_room_site(world.trade.climate, at, []) == land.point_of(:crossways)
  hand.take_up(:cold_room)
  hand.press(edit world, at, names)
  expect world.trade.climate.cold_rooms == [land.point_of(:millford)]

  world.add_cold_room(roadside)
  expect drawn_ice_house(roadside) == at
  hand.press(edit world, at, names)
  expect world.trade.climate.cold_rooms == [land.point_of(:millford)]
}

test "unpicking takes a cold room first, and then the road under it" {
  var world = World.new()
  middle = road_of(:redrow).point_after(3.5)
  use(edit world, :cold_room, [middle])
  use(edit world, :unpick, [middle])
  expect not world.trade.climate.is_chilled(middle) and world.trade.is_connected(:redrow)
  use(edit world, :unpick, [middle])
  expect not world.trade.is_connected(:redrow)
  expect use(edit world, :unpick, [middle]) fails Miss.nothing_to_unpick
}
