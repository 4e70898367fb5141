test "a route changes gear wherever it turns back" {
  route: List<Leg> = [
    :straight(2), :straight(2), :turn_back(180), :straight(4), :turn_back(180), :straight(2),
  ]
  stretches = stretches_of(route, Yard { entrance: 400.0, gate: 400.0 })
  expect stretches.map(stretch => stretch.gear) == [:forward, :backward, :forward]
  expect stretches.map(stretch => stretch.points.map(point => point.x))
    == [[156.0, 158.0, 160.0], [160.0, 158.0, 156.0], [156.0, 158.0]]
}
