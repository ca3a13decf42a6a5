// A part of the plane, cut into horizontal rows that are each a millimetre high. Measured points
// and a design's corners are whole millimetres, so none is ever on a row's middle line. That's why
// shapes can share edges and corners here without any special case.
import ./plane { Edge, Polygon, Vector }

// Where a row's middle line enters and leaves the region, in micrometres.
type Row = List<Int> where it.size % 2 == 0

pub type Region { pub readonly bottom: Int, rows: List<Row> }
  claim every row in @rows { row.is_sorted() }

// An edge that crosses the rows from `first_row` up to `end_row`. Going right, `step` is 1 if it
// enters its polygon there and -1 if it leaves.
data Side { edge: Edge, first_row: Int, end_row: Int, step: Int }

fn micrometres(millimetres: F64) -> Int { plane.nearest(millimetres * 1000) }

fn first_row_above(y: F64) -> Int { plane.nearest((y - 0.5).ceil()) }

fn sides_of(polygon: Polygon) -> List<Side> {
  is_counterclockwise = polygon.signed_area() > 0
  polygon.edges().filter_map(edge => {
    (start, end) = (first_row_above(edge.start.y), first_row_above(edge.end.y))
    if start == end { return none }
    step = if (end < start) == is_counterclockwise { 1 } else { -1 }
    Side { edge, first_row: min(start, end), end_row: max(start, end), step }
  })
}

fn Side.crossing(self, row: Int) -> Int {
  Edge { start, end } = @edge
  micrometres(start.x + (end.x - start.x) * (F64(row) + 0.5 - start.y) / (end.y - start.y))
}

// All that's inside at least one of these polygons, none of which may cross itself.
pub fn Region.of(polygons: [Polygon]) -> Region {
  var waiting = polygons.flat_map(polygon => sides_of(polygon))
  waiting.sort_by_int(side => -side.first_row)
  bottom = waiting.last()?.first_row else 0

  var rows = List<Row>(), active = List<Side>()
  while not (waiting.is_empty() and active.is_empty()) {
    row = bottom + rows.size
    while waiting.last() is some(side) and side.first_row == row {
      active.push(side)
      _ = waiting.pop()
    }

    rows.push(boundaries(active, row))
    active.retain(side => side.end_row > row + 1)
  }

  Region { bottom, rows }
}

fn boundaries(sides: [Side], row: Int) -> Row {
  claim result.is_sorted()

  var crossings = sides.map(side => (side.crossing(row), side.step))
  crossings.sort_by_int(((x, _)) => x)

  var found = List<Int>(), depth = 0  // how many of the polygons this place is inside
  for (x, step) in crossings {
    if (depth > 0) != (depth + step > 0) { found.push(x) }
    depth += step
  }

  found
}

// The row above the last.
pub fn Region.top(self) -> Int { @bottom + @rows.size }

pub fn Region.boundaries(self, row: Int) -> [Int] {
  claim result == @boundaries_of(row)

  if @bottom <= row < @top() { @rows[row - @bottom][..] } else { [] }
}

// Whether it has the micrometre of this row that begins at x.
pub fn Region.has(self, row: Int, x: Int) -> Bool {
  claim result == @holds(row, x)

  crossed = @boundaries(row).partition_point(boundary => boundary <= x)
  proof count_up_to(@boundaries_of(row), x, crossed)
  crossed % 2 == 1
}

// This may be wrong for a place that's within half a millimetre of the region's edge.
pub fn Region.has_place(self, place: Vector) -> Bool {
  @has(plane.nearest(place.y.floor()), micrometres(place.x))
}

// ## What the claims mean

pub spec fn Region.boundaries_of(self, row: Int) -> [Int] {
  claim result.is_sorted() and result.size % 2 == 0

  if @bottom <= row < @bottom + @rows.size { @rows[row - @bottom] } else { [] }
}

// A place is inside if the row has crossed an odd number of boundaries to get there.
pub spec fn Region.holds(self, row: Int, x: Int) -> Bool {
  opaque
  @boundaries_of(row).count(boundary => boundary <= x) % 2 == 1
}

// ## Proofs

pub proof fn ends_are_outside(region: Region, row: Int, x: Int) {
  require region.boundaries_of(row).all(boundary => x < boundary)
    or region.boundaries_of(row).all(boundary => boundary <= x)
  claim not region.holds(row, x)
}

proof fn count_up_to(sorted: [Int], x: Int, crossed: Int) {
  require sorted.is_sorted(), 0 <= crossed <= sorted.size
  require crossed == 0 or sorted[crossed - 1] <= x, crossed == sorted.size or x < sorted[crossed]
  claim sorted.count(boundary => boundary <= x) == crossed
}
