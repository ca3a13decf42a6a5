fn polygon(corners: [(Int, Int)]) -> Polygon {
  Polygon { corners: corners.map(((x, y)) => vec2(F64(x), F64(y))) }
}

test "a polygon may be concave, go either way round, and repeat a corner" {
  expect polygon([(0, 0), (4, 0), (4, 4), (2, 1), (0, 4)]).is_simple()
  expect polygon([(0, 0), (0, 4), (0, 4), (4, 4), (0, 0)]).is_simple()
  expect polygon([(0, 0), (1, 0), (2, 0), (3, 0), (3, 1)]).is_simple()
}

test "a polygon may not cross itself, touch itself or be flat" {
  expect not polygon([(0, 0), (4, 4), (4, 0), (0, 4)]).is_simple()
  expect not polygon([(0, 0), (4, 0), (4, 4), (2, 0), (0, 4)]).is_simple()
  expect not polygon([(0, 0), (4, 0), (0, 4), (0, 0), (4, 0), (0, 4)]).is_simple()
  expect not polygon([(0, 0), (2, 0), (4, 0)]).is_simple()
  expect not polygon([(1, 1), (1, 1), (1, 1)]).is_simple()
}
