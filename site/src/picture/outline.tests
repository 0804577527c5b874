import ../rules/grid { all_squares }

// The claim only keeps a hole from being too large.
test "an open hole reaches nearly to the rim, all the way round" {
  square = each(all_squares())
  corners = outline(square, 1.0).map(corner => corner - square.center())
  for i, corner in corners {
    next = corners[(i + 1) % corners.size]
    expect 0.57 <= corner.length() <= 0.6
    expect corner.cross(next) > 0.0 and corner.distance_to(next) < 0.08
  }
}
