import math { tau }
import vectors { vec2 }
import ./outline { Drawing, Outline }
import ./profile { Pose, Slips }
import ./shapes { at, circle, measured, rectangle, sound_rock, straight_sided }

fn assessed(drawing: Drawing, points: Points, class: RockClass = sound_rock()) -> Assessment {
  assess(Template(Outline(drawing), class), class, points)
}

fn box_corners() -> List<Point> { rectangle(-2000, 0, 2000, 3000) }
fn in_box(points: Points) -> Assessment { assessed(straight_sided(box_corners()), points) }

// The box, with the middle of its floor at this height.
fn with_floor_at(height: Int) -> List<Point> {
  measured(box_corners()).map(point => if point == at(0, 0) { at(0, height) } else { point })
}

test "a section on the outline passes with no tolerance at all" {
  strict = RockClass { ..sound_rock(), underbreak_tolerance: 0, overbreak_tolerance: 0 }
  Assessment { faults, findings, .. } =
    assessed(straight_sided(box_corners()), measured(box_corners()), strict)
  expect faults == [] and findings.rock_to_remove == [] and findings.over_excavated == []
  expect findings.offsets.all(offset => offset == 0)
}

test "rock may intrude by the tolerance, and not a millimetre more" {
  expect in_box(with_floor_at(20)).faults == []
  expect in_box(with_floor_at(21)).faults == [:rock_intrudes]
}

test "intruding rock is located" {
  // The floor rises by 1 in 5, so it's 20.5 mm high at 398 mm from the middle.
  expect in_box(with_floor_at(100)).findings.rock_to_remove is [zone]
    and zone.from == at(-397, 21)
    and zone.to == at(397, 21)
    and zone.depth == 0.1
    and zone.worst.y == 0.1
    and zone.worst.x.abs() <= 0.003
}

test "excess is located, and doesn't fail a section" {
  expect in_box(with_floor_at(-100)).findings.over_excavated == []
  deep = in_box(with_floor_at(-700))
  expect deep.faults == [] and deep.findings.over_excavated is [zone] and zone.depth == 0.7
}

test "a great deal of excess on one side doesn't make up for rock on the other" {
  lopsided = in_box(measured(rectangle(-1950, 0, 6000, 3000)))
  expect lopsided.faults == [:rock_intrudes]
  expect lopsided.areas.underbreak == 0.15 and lopsided.areas.paid_excess == 0.6
}

test "it doesn't matter where the surveyor starts, or which way they go" {
  points = with_floor_at(100)
  start = each(0, 3, 4, 5)
  turned = points[start..] + points[..start]
  assessment = in_box(if each(false, true) { turned.reversed() } else { turned })
  expect assessment.areas == in_box(points).areas
  expect assessment.findings.rock_to_remove is [zone]
    and zone.depth == 0.1
    and zone.from.x.abs() == 0.397
    and zone.to.x == -zone.from.x
}

test "a gap may be as wide as the limit, and not a millimetre more" {
  var points = measured(box_corners(), 1000)
  expect in_box(points).faults == []
  points[1] = at(-999, 0)
  expect in_box(points).faults == [:gap_too_wide]
  expect in_box(points).findings.wide_gaps == [WideGap { from: at(-2000, 0), to: at(-999, 0) }]
}

test "the gap from the last point back to the first counts too" {
  points = measured(box_corners(), 1000)
  expect in_box(copy points[..points.size - 1]).faults == [:gap_too_wide]
}

test "a trench that was never dug fails, though every point is on the outline" {
  trench: List<Point> = [at(0, 0), at(0, -400), at(500, -400), at(500, 0)]
  drawing = straight_sided(trench + [at(2000, 0), at(2000, 3000), at(-2000, 3000), at(-2000, 0)])
  assessment = assessed(drawing, measured(box_corners()))
  expect assessment.findings.offsets.all(offset => offset == 0)
  expect assessment.faults == [:rock_intrudes] and assessment.areas.underbreak == 0.2
  expect assessment.findings.rock_to_remove is [zone] and zone.depth == 0.25
}

test "points that don't go around the outline fail, though none is inside it" {
  beside = in_box(measured(rectangle(3000, 0, 4000, 1000)))
  expect beside.faults == [:rock_intrudes] and beside.areas.underbreak == 12
}

test "rock is located when the points miss the outline" {
  expect in_box(measured(rectangle(3000, 0, 4000, 1000))).findings.rock_to_remove is [zone]
    and zone.worst == at(0, 1500)
    and zone.depth == 1.5
}

// The box, with a drain under its floor that's 400 mm square, behind a slot of 30 mm.
fn box_with_drain() -> Drawing {
  drain: List<Point> = [at(-15, 0), at(-15, -100), at(-200, -100), at(-200, -500)]
  other_half = drain.reversed().map(point => Point { x: -point.x, y: point.y })
  walls: List<Point> = [at(2000, 0), at(2000, 3000), at(-2000, 3000), at(-2000, 0)]
  straight_sided(drain + other_half + walls)
}

test "a drain that was never dug is located, though its mouth is within the tolerance" {
  assessment = assessed(box_with_drain(), measured(box_corners()))
  expect assessment.faults == [:rock_intrudes]
  expect assessment.findings.rock_to_remove is [zone]
    and zone.worst.x == 0
    and (zone.worst.y + 0.3).abs() <= 0.001
    and zone.depth == 0.2
}

test "rock behind the surface is judged by the underbreak tolerance too" {
  (tolerance, passes) = each((198, false), (200, true))
  class = RockClass { ..sound_rock(), underbreak_tolerance: Metres.units(tolerance) }
  expect assessed(box_with_drain(), measured(box_corners()), class).faults.is_empty() == passes
}

type Shift = Int where -6000 <= it <= 6000
type Extent = Int where 1 <= it <= 12_000

fn depth_in_box(point: Point) -> Int {
  min(2000 - point.x.units.abs(), 1500 - (point.y.units - 1500).abs())
}

test "wherever the opening is, rock that's left is located" (
  left: Shift,
  bottom: Shift,
  width: Extent,
  height: Extent,
) {
  (right, top) = (left + width, bottom + height)
  found = in_box(measured(rectangle(left, bottom, right, top))).findings.rock_to_remove
  expect found.is_empty() == (left <= -1980 and bottom <= 20 and right >= 1980 and top >= 2980)
  for zone in found {
    expect (depth_in_box(zone.worst) - zone.depth.units).abs() <= 1
    for point in [zone.from, zone.worst, zone.to] {
      is_open = left < point.x.units < right and bottom < point.y.units < top
      expect depth_in_box(point) > 20 and not is_open
    }
  }
}

test "points that are out of order or absurdly far apart are refused" {
  var points = measured(box_corners())
  points.swap(2, 15)
  expect in_box(points) fails Unusable.crosses_itself
  zigzag = List.filled_by(12, i => at(i, if i % 2 == 0 { -50_000 } else { 50_000 }))
  expect in_box(zigzag) fails Unusable.too_long
}

test "a straight wall that's a hair from the tolerance is at most one zone" {
  corners: List<Point> = [at(-24_690, 40_094), at(-24_690, -40_094), at(24_690, 40_094)]
  class = RockClass { ..sound_rock(), overbreak_tolerance: 3.074, pay_limit: 5 }
  points: List<Point> = [corners[0], at(-24_247, -45_238), at(12_788, 14_903)]
  expect assessed(straight_sided(corners), points, class).findings.over_excavated.size <= 1
}

// A wall through the origin, and a place to its right that's very nearly half a millimetre past the
// tolerance.
data Tie { run: Int, rise: Int, tolerance: Int, x: Int, y: Int }

// Chance would never draw one, so this searches 2,000 slopes for the closest. A place's distance
// from the wall is a whole cross product, divided by the length of (run, rise).
fn closest_tie(run: Int) -> Tie {
  var best = (0, 0, 0), least_miss = 1.0
  for rise in 20_000..22_000 {
    if rise.gcd(run) != 1 { continue }
    length = F64(run * run + rise * rise).sqrt()
    for tolerance in 1..5000 {
      cross = (F64(tolerance) + 0.5) * length
      miss = (cross - cross.round()).abs()
      if miss < least_miss {
        (best, least_miss) = ((rise, tolerance, plane.nearest(cross)), miss)
      }
    }
  }

  (rise, tolerance, cross) = best
  var x = 0
  while (x * rise - cross) % run != 0 { x += 1 }
  Tie { run, rise, tolerance, x, y: (x * rise - cross) / run }
}

type Run = Int where 20_000 <= it <= 22_000

test "a straight wall is at most one zone, however its distance rounds" (
  drawn: Run,
  is_inside: Bool,
) {
  set_time_limit(5m)
  Tie { run, rise, tolerance, x, y } = closest_tie(drawn)
  side = if is_inside { 1 } else { -1 }
  corners: List<Point> = [
    at(-2 * run, -2 * rise),
    at(2 * run, 2 * rise),
    at(50_000 * side, -50_000 * side),
  ]
  margin = Metres.units(tolerance)
  class = RockClass {
    ..sound_rock(),
    underbreak_tolerance: margin,
    overbreak_tolerance: margin,
    pay_limit: 5,
  }

  points: List<Point> = [at(0, 0), at(x - run, y - rise), at(x, y)]
  findings = assessed(straight_sided(corners), points, class).findings
  expect findings.rock_to_remove.size <= 1 and findings.over_excavated.size <= 1
}

type Radius = Int where 1975 <= it <= 2100

// With a circle, the deepest place between two points is the one that's nearest the centre.
test "a round section passes just if its surface is clear" (changes: List<(u8, Radius)>) {
  var radii = [2000; 32]
  for (i, radius) in changes { radii[i % 32] = radius }
  points = List.filled_by(32, i => {
    angle = tau * F64(i) / 32
    plane.nearest_point(vec2(angle.cos(), angle.sin()) * F64(radii[i]))
  })

  edges = Polygon.through(points).edges()
  depth = 2000 - (edges.map(edge => edge.distance_to(vec2(0.0, 0.0))).min() else panic("32 edges"))
  if (depth - 20.5).abs() > 0.01 {
    expect assessed(circle(2000), points).faults.is_empty() == (depth < 20.5)
  }
}

// ## A real profile

type Tolerance = Int where 0 <= it <= 60
type BandWidth = Int where 0 <= it <= 600

fn in_profile(ring: [(Int, Int)], class: RockClass, pose: Pose = Pose {}) -> Assessment {
  assessed(pose.drawing(), ring.map(pair => pose.point(pair)), class)
}

test "a real profile's areas match a model" (
  overcut: BandWidth,
  slips: Slips,
  tolerated: BandWidth,
  paid: BandWidth,
  pose: Pose,
) {
  set_time_limit(5m)
  class = RockClass {
    ..sound_rock(),
    overbreak_tolerance: Metres.units(tolerated),
    pay_limit: Metres.units(tolerated + paid),
  }

  ring = profile.ring(overcut, slips)
  areas = in_profile(ring, class, pose).areas
  [designed, to_tolerance, to_pay_limit, all] = [0, tolerated, tolerated + paid, 9000].map(
    margin => profile.open_within(ring, F64(margin))
  ) else panic("there are four")
  expect F64(areas.excavated).is_near(all, 0.001)
  expect F64(areas.underbreak).is_near(profile.designed_area() - designed, 0.001)
  expect F64(areas.tolerated_excess).is_near(to_tolerance - designed, 0.001)
  expect F64(areas.paid_excess).is_near(to_pay_limit - to_tolerance, 0.001)
  expect F64(areas.unpaid_excess).is_near(all - to_pay_limit, 0.001)
}

test "a real profile's verdict, offsets and depths match a model" (
  overcut: Tolerance,
  slips: Slips,
  tolerance: Tolerance,
  pose: Pose,
) {
  set_time_limit(5m)
  class = RockClass { ..sound_rock(), underbreak_tolerance: Metres.units(tolerance), max_gap: 100 }
  ring = profile.ring(overcut, slips)
  Assessment { faults, findings, .. } = in_profile(ring, class, pose)
  for i, pair in ring {
    expect F64(findings.offsets[i].units).is_near(profile.offset_at(pair), 0.75)
  }

  (least, greatest) = profile.extremes(ring)
  expect_deepest(findings.rock_to_remove, -least, tolerance)
  expect_deepest(findings.over_excavated, greatest, 100)
  expect faults == if findings.rock_to_remove.is_empty() { [] } else { [:rock_intrudes] }
}

// The program looks at each millimetre, so it can be 0.5 short of the deepest place, and it then
// rounds by up to 0.75. A depth that's just past the tolerance may therefore go either way.
fn expect_deepest(zones: [Zone], depth: F64, tolerance: Int) {
  if zones.map(zone => zone.depth.units).max() is some(found) {
    expect found > tolerance and depth - 1 <= F64(found) <= depth + 0.75
  } else {
    expect depth < F64(tolerance) + 1.25
  }
}

test "a real profile passes when it's cut to shape, and fails when its niche isn't" {
  class = RockClass { ..sound_rock(), max_gap: 2 }
  ring = profile.ring(0, [])
  expect in_profile(ring, class).faults == []

  // Every point is on the outline, but the wall runs straight across the niche's mouth.
  Assessment { faults, areas, findings } = in_profile(ring.filter(((x, _)) => x <= 4000), class)
  expect findings.offsets.all(offset => offset == 0)
  expect faults == [:rock_intrudes] and findings.rock_to_remove is [zone] and zone.depth == 0.75
  expect areas.underbreak == in_profile(ring, class).areas.underbreak + 1.5
}
