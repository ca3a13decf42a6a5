// Polygons in a cross-section's plane. Coordinates here are floats, in millimetres.
import vectors { vec2 }
import ./units { Metres, Point }

pub type Vector = vectors.Vec2<F64>

pub fn vector(point: Point) -> Vector { vec2(F64(point.x.units), F64(point.y.units)) }

// Rounds a place that's within `units.reach` to whole millimetres.
pub fn nearest_point(place: Vector) -> Point {
  Point { x: Metres.units(nearest(place.x)), y: Metres.units(nearest(place.y)) }
}

pub fn nearest(value: F64) -> Int { value.round().to_int() else panic("the geometry is finite") }

pub data Edge { start: Vector, end: Vector }

pub fn Edge.length(self) -> F64 { (@end - @start).length() }

// Positive if the place is to the left of the edge, and 0 if it's in line with it. That's exact for
// whole millimetres.
pub fn Edge.side_of(self, place: Vector) -> F64 { (@end - @start).cross(place - @start) }

pub fn Edge.distance_to(self, place: Vector) -> F64 {
  along = @end - @start
  share = (along.dot(place - @start) / along.length_squared()).clamp(0, 1)
  (place - @start.mix(@end, share)).length()
}

fn Edge.low(self) -> Vector { @start.min(@end) }
fn Edge.high(self) -> Vector { @start.max(@end) }

fn Edge.touches(self, other: Edge) -> Bool {
  @low().y <= other.high().y
    and other.low().y <= @high().y
    and @low().x <= other.high().x
    and other.low().x <= @high().x
    and @side_of(other.start) * @side_of(other.end) <= 0
    and other.side_of(@start) * other.side_of(@end) <= 0
}

fn Edge.doubles_back_on(self, next: Edge) -> Bool {
  @side_of(next.end) == 0 and (@end - @start).dot(next.end - next.start) < 0
}

// The last corner is joined to the first.
pub data Polygon { corners: List<Vector> }

pub fn Polygon.through(points: [Point]) -> Polygon { Polygon { corners: points.map(vector) } }

// A corner that's repeated, as the first often is at the end, makes no edge.
pub fn Polygon.edges(self) -> List<Edge> {
  claim every i, start in @corners {
    end = @corners[if i == @corners.size - 1 { 0 } else { i + 1 }]
    start == end or any edge in result { identical(edge, Edge { start, end }) }
  }

  var edges = List<Edge>()
  for i, start in @corners {
    end = @corners[(i + 1) % @corners.size]
    if start != end { edges.push(Edge { start, end }) }
  }

  edges
}

pub fn Polygon.perimeter(self) -> F64 { @edges().sum(edge => edge.length()) }

// Positive if the corners go counterclockwise.
pub fn Polygon.signed_area(self) -> F64 { @edges().sum(edge => edge.start.cross(edge.end)) / 2 }

// Whether it encloses something, and never crosses or touches itself.
pub fn Polygon.is_simple(self) -> Bool {
  edges = @edges()
  if edges.size < 3 { return false }
  for i, edge in edges {
    if edge.doubles_back_on(edges[(i + 1) % edges.size]) { return false }
  }

  // Going from left to right, an edge only has to be tried against those that begin before it ends.
  order = List.filled_by(edges.size, i => i).sorted_by(i => edges[i].low().x)
  for position, i in order {
    for j in order[position + 1..] {
      if edges[j].low().x > edges[i].high().x { break }
      are_neighbours = (i - j).abs() == 1 or (i - j).abs() == edges.size - 1
      if not are_neighbours and edges[i].touches(edges[j]) { return false }
    }
  }

  true
}
