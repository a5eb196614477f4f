// Where things go on the map.

pub data Point { x: F64, y: F64 }

// A degree of longitude is this much shorter than one of latitude in the middle of Iceland.
const narrowing = 0.424

// Turns degrees into pixels. `scale` is the pixels in a degree of latitude.
pub data Projection { size: Point, north: F64, west: F64, scale: F64 }

// Fits these places into a picture, with a margin for their names.
pub fn fit(places: [(F64, F64)], size: Point) -> Projection {
  (south, north) = extent(places.map(place => place.0))
  (east, west) = extent(places.map(place => place.1))
  scale = min(
    size.x * 0.84 / max((west - east) * narrowing, 0.6),
    size.y * 0.84 / max(north - south, 0.6),
  )
  Projection { size, north: (south + north) / 2.0, west: (east + west) / 2.0, scale }
}

fn extent(values: [F64]) -> (F64, F64) {
  var low = values.first() else 0.0
  var high = low
  for value in values { (low, high) = (min(low, value), max(high, value)) }
  (low, high)
}

pub fn Projection.at(self, place: (F64, F64)) -> Point {
  Point {
    x: @size.x / 2.0 + (@west - place.1) * narrowing * @scale,
    y: @size.y / 2.0 + (@north - place.0) * @scale,
  }
}

// An SVG path round these places, with its corners rounded off.
pub fn Projection.outline(self, places: [(F64, F64)]) -> Text {
  corners = places.map(place => @at(place))
  var path = ""
  for i, corner in corners {
    (before, after) = (corners[(i - 1).floor_mod(corners.size)], corners[(i + 1) % corners.size])
    path += if i == 0 { "M" } else { "L" }
    path += "{corner.toward(before).text()} Q{corner.text()} {corner.toward(after).text()} "
  }

  path + "Z"
}

fn Point.toward(self, other: Point) -> Point {
  Point { x: @x + (other.x - @x) * 0.4, y: @y + (other.y - @y) * 0.4 }
}

fn Point.text(self) -> Text { "{@x.to_fixed(1)},{@y.to_fixed(1)}" }

data Area { middle: Point, width: F64, height: F64 }

fn Area.overlaps(self, other: Area) -> Bool {
  (@middle.x - other.middle.x).abs() * 2.0 < @width + other.width
    and (@middle.y - other.middle.y).abs() * 2.0 < @height + other.height
}

// Returns how far the middle of each name goes from its marker, so that it covers no marker and no
// earlier name. A name that has no room gets none, until someone zooms in.
pub fn place_names(marks: [(Point, Text)], map_width: F64, zoom: F64) -> List<Point?> {
  spots = marks.map(((at, _)) => Point { x: at.x * zoom, y: at.y * zoom })
  var taken = spots.map(middle => Area { middle, width: 16.0, height: 16.0 })
  var offsets = List<Point?>()
  for i, spot in spots {
    width = F64(marks[i].1.char_count()) * 7.0
    free = sides(spot, width).first_where(area => {
      width / 2.0 <= area.middle.x <= map_width * zoom - width / 2.0
        and not taken.any(it => it.overlaps(area))
    })

    if free is some(area) { taken.push(area) }
    offsets.push(free.map(it => Point { x: it.middle.x - spot.x, y: it.middle.y - spot.y }))
  }

  offsets
}

fn sides(spot: Point, width: F64) -> List<Area> {
  beside = width / 2.0 + 13.0
  [(0.0, -20.0), (0.0, 20.0), (beside, 0.0), (-beside, 0.0)].map(((x, y)) => Area {
    middle: Point { x: spot.x + x, y: spot.y + y },
    width,
    height: 14.0,
  })
}

test "north is up, west is left, and one place alone is in the middle" {
  size = Point { x: 900.0, y: 600.0 }
  projection = fit([(63.0, 25.0), (67.0, 13.0)], size)
  (southwest, northeast) = (projection.at((63.0, 25.0)), projection.at((67.0, 13.0)))
  expect 0.0 < southwest.x < northeast.x < 900.0 and 0.0 < northeast.y < southwest.y < 600.0
  expect fit([(64.0, 20.0)], size).at((64.0, 20.0)) == Point { x: 450.0, y: 300.0 }
}

test "names in a crowd take different sides, until there's no room" {
  offsets = place_names(List.filled(7, (Point { x: 200.0, y: 200.0 }, Text("Hekla"))), 400.0, 1.0)
  expect offsets[0]?.y == -20.0 and offsets[1]?.y == 20.0 and offsets[6] is none
}
