// Where things go in the chart of real against imagined support, in its viewBox's units.

pub data Point { x: F64, y: F64 }

pub const left = 64.0
pub const top = 20.0
pub const width = 400.0
pub const height = 320.0
pub const marker_radius = 12.0

const spacing = 2.0 * marker_radius + 2.0

// `real` and `imagined` go from 0 to 1.
pub fn point_for(real: F64, imagined: F64) -> Point {
  Point { x: left + real * width, y: top + (1.0 - imagined) * height }
}

// A small team has few possible results, so habits often share a point. Scattered markers can leave
// no gap that's wide enough for another, and then they all go on a grid.
pub fn spread(points: [Point]) -> List<Point> {
  place_each(points, point => places_near(point))
    else place_each(points, _ => grid())
    else panic("each quarter of the grid has more places than a round has habits")
}

// Each marker goes to the nearest free place where it wouldn't mislead, and only steps off a
// halfway line if that's full. Returns none if one has nowhere to go.
fn place_each(points: [Point], places_for: fn(Point) -> List<Point>) -> List<Point>? {
  var markers = List<Point>()
  for point in points {
    free = places_for(point).filter(place => {
      may_show(place, point) and markers.all(other => distance(place, other) >= spacing - 1.0)
    })

    in_line = free.filter(place => sides(place) == sides(point))
    best = if in_line.is_empty() { free } else { in_line }
    markers.push(try best.min_by(place => distance(place, point)))
  }

  markers
}

fn places_near(point: Point) -> List<Point> {
  var places = List<Point>()
  for row in -7..=7 {
    for column in -7..=7 {
      places.push(Point { x: point.x + F64(column) * spacing, y: point.y + F64(row) * spacing })
    }
  }

  places
}

fn grid() -> List<Point> {
  List.filled_by(17 * 13, i => point_for(F64(i % 17) / 16.0, F64(i / 17) / 12.0))
}

// A marker never crosses a halfway line, and only a flagged habit's is in the shaded quarter.
fn may_show(place: Point, point: Point) -> Bool {
  (moved, original) = (sides(place), sides(point))
  left <= place.x <= left + width
    and top <= place.y <= top + height
    and (original.0 is :on_line or moved.0 == original.0)
    and (original.1 is :on_line or moved.1 == original.1)
    and (moved == (:before, :before)) == (original == (:before, :before))
}

type Side = before | on_line | after

// Which side of each halfway line a point is on, going across and then down.
fn sides(point: Point) -> (Side, Side) {
  (side(point.x, left + width / 2.0), side(point.y, top + height / 2.0))
}

fn side(position: F64, line: F64) -> Side {
  if position < line { :before } else if position > line { :after } else { :on_line }
}

fn distance(a: Point, b: Point) -> F64 {
  ((a.x - b.x) * (a.x - b.x) + (a.y - b.y) * (a.y - b.y)).sqrt()
}
