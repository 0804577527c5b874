test "the labels along the edge spell the names that the page gives to pins" {
  for point in all_points() {
    above = edge_labels().filter(((_, at)) => at.x == F64(point.x) and at.y < 0.0)
    beside = edge_labels().filter(((_, at)) => at.y == F64(point.y) and at.x < 0.0)
    expect (above + beside).map(((text, _)) => text).join("") == point.name()
  }

  expect Point { x: 0, y: 8 }.name() == "A9" and Point { x: 8, y: 0 }.name() == "I1"
}
