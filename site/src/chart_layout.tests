import random

test "habits that are apart stay where they belong" {
  points = [point_for(0.0, 1.0), point_for(0.5, 0.5), point_for(1.0, 0.0)]
  expect spread(points)
    == [Point { x: 64.0, y: 20.0 }, Point { x: 264.0, y: 180.0 }, Point { x: 464.0, y: 340.0 }]
}

test "thirty flagged habits with the same result can all be seen, in the flagged quarter" {
  markers = spread(List.filled(30, point_for(each(0.0, 0.2, 0.45), each(0.55, 0.75, 1.0))))
  for i, marker in markers {
    expect 64.0 <= marker.x < 264.0 and 20.0 <= marker.y < 180.0
    expect markers[..i].all(other => distance(marker, other) >= 2.0 * marker_radius)
  }
}

test "habits that are exactly half wanted, or guessed to be, don't hide each other" {
  (count, point) =
    each((2, point_for(0.5, 0.5)), (10, point_for(0.2, 0.5)), (10, point_for(0.5, 1.0)))
  markers = spread(List.filled(count, point))
  for i, marker in markers {
    expect markers[..i].all(other => distance(marker, other) >= 2.0 * marker_radius)
  }
}

// Each result is its real and its imagined support.
fn expect_readable(results: [(F64, F64)]) {
  markers = spread(results.map(((real, imagined)) => point_for(real, imagined)))
  expect markers.size == results.size
  for i, (real, imagined) in results {
    Point { x, y } = markers[i]
    expect markers[..i].all(other => distance(markers[i], other) >= 2.0 * marker_radius)
    expect 64.0 <= x <= 464.0 and 20.0 <= y <= 340.0

    // Just the flagged habits are in the shaded quarter, and none has crossed a halfway line.
    expect (x < 264.0 and y < 180.0) == (real < 0.5 and imagined > 0.5)
    expect (real >= 0.5 or x < 264.0) and (real <= 0.5 or x > 264.0)
    expect (imagined >= 0.5 or y > 180.0) and (imagined <= 0.5 or y < 180.0)
  }
}

type TeamSize = Int where 5 <= it <= 40
type HabitCount = Int where 1 <= it <= 30

test "every habit can be seen, and is on its own side of each half" (
  team_size: TeamSize,
  result_count: HabitCount,
  seed: Int,
) {
  var rng = random.new(seed)
  (responses, twice_teammates) = (5 + rng.below(team_size - 4), 2 * (team_size - 1))
  possible = List.filled_by(
    result_count,
    _ => (
      F64(rng.below(responses + 1)) / F64(responses),
      F64(rng.below(twice_teammates + 1)) / F64(twice_teammates),
    ),
  )

  expect_readable(List.filled_by(30, _ => possible[rng.below(result_count)]))
}

test "thirty habits can all be seen if they have the same result, whatever that is" {
  result = (each(0.0, 0.49, 0.5, 0.51, 1.0), each(0.0, 0.49, 0.5, 0.51, 1.0))
  expect_readable(List.filled(30, result))
}

// The first twenty are a little too close together for another to fit among them.
test "thirty habits can all be seen if they're scattered over one quarter" {
  scattered = List.filled_by(20, i => (0.04 + 0.1 * F64(i % 5), 0.95 - 0.125 * F64(i / 5)))
  expect_readable(scattered + List.filled(10, (0.24, 0.825)))
}
