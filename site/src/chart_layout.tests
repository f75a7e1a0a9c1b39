test "habits that are apart stay where they belong" {
  points = [point_for(0.0, 1.0), point_for(0.5, 0.5), point_for(1.0, 0.0)]
  expect spread(points)
    == [Point { x: 64.0, y: 20.0 }, Point { x: 264.0, y: 180.0 }, Point { x: 464.0, y: 340.0 }]
}

test "thirty flagged habits with the same result can all be seen, in the flagged quarter" {
  markers = spread(List.filled(30, point_for(each(0.0, 0.2, 0.45), each(0.55, 0.75, 1.0))))
  for i, marker in markers {
    expect 64.0 <= marker.x < 264.0 and 20.0 <= marker.y < 180.0
    expect markers[..i].all(other => distance(marker, other) >= 2.0 * marker_radius)
  }
}

test "habits that are exactly half wanted, or guessed to be, don't hide each other" {
  (count, point) =
    each((2, point_for(0.5, 0.5)), (10, point_for(0.2, 0.5)), (10, point_for(0.5, 1.0)))
  markers = spread(List.filled(count, point))
  for i, marker in markers {
    expect markers[..i].all(other => distance(marker, other) >= 2.0 * marker_radius)
  }
}
