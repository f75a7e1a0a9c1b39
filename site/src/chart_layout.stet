// Where things go in the chart of real against imagined support, in its viewBox's units.

pub data Point { x: F64, y: F64 }

pub const left = 64.0
pub const top = 20.0
pub const width = 400.0
pub const height = 320.0
pub const marker_radius = 12.0

const spacing = 2.0 * marker_radius + 2.0

// `real` and `imagined` go from 0 to 1.
pub fn point_for(real: F64, imagined: F64) -> Point {
  Point { x: left + real * width, y: top + (1.0 - imagined) * height }
}

// A small team has few possible results, so habits often share a point. Each marker goes to the
// nearest free place, but never into another quarter of the chart, where it would mislead.
pub fn spread(points: [Point]) -> List<Point> {
  var markers = List<Point>()
  for point in points {
    free = places_near(point).filter(place => {
      is_in_quarter_of(point, place)
        and markers.all(other => distance(place, other) >= spacing - 1.0)
    })

    markers.push(free.min_by(place => distance(place, point)) else point)
  }

  markers
}

fn places_near(point: Point) -> List<Point> {
  var places = List<Point>()
  for row in -7..=7 {
    for column in -7..=7 {
      places.push(Point { x: point.x + F64(column) * spacing, y: point.y + F64(row) * spacing })
    }
  }

  places
}

fn is_in_quarter_of(point: Point, place: Point) -> Bool {
  is_on_side_of(point.x, place.x, left, width) and is_on_side_of(point.y, place.y, top, height)
}

fn is_on_side_of(original: F64, moved: F64, start: F64, length: F64) -> Bool {
  middle = start + length / 2.0
  start <= moved <= start + length
    and (original < middle) == (moved < middle)
    and (original > middle) == (moved > middle)
}

fn distance(a: Point, b: Point) -> F64 {
  ((a.x - b.x) * (a.x - b.x) + (a.y - b.y) * (a.y - b.y)).sqrt()
}
