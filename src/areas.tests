import math { pi, tau }
import vectors { vec2 }
import ./outline { Drawing }
import ./plane { Polygon }
import ./shapes { at, circle, horseshoe, rectangle, sound_rock, straight_sided }
import ./units { Point }

fn areas_of(drawing: Drawing, points: [Point]) -> Quantities<Area> {
  Template(Outline(drawing), sound_rock()).compare(Region.of([Polygon.through(points)])).areas
}

fn box() -> Drawing { straight_sided(rectangle(-4000, 0, 4000, 6000)) }

test "a section that's exactly the outline has no underbreak and no excess" {
  expect areas_of(box(), rectangle(-4000, 0, 4000, 6000)) == Quantities<Area> {
    excavated: 48,
    underbreak: 0,
    tolerated_excess: 0,
    paid_excess: 0,
    unpaid_excess: 0,
  }
}

test "a section of the right size in the wrong place has both underbreak and excess" {
  expect areas_of(box(), rectangle(-3500, 0, 4500, 6000)) == Quantities<Area> {
    excavated: 48,
    underbreak: 3,
    tolerated_excess: 0.6,
    paid_excess: 1.2,
    unpaid_excess: 1.2,
  }
}

test "the bands go round a corner at the same distance" {
  // A band's area is the perimeter times its width, and a ring's worth of corners.
  areas = areas_of(horseshoe(), rectangle(-9000, -9000, 9000, 9000))
  perimeter = 14 + 4 * pi
  expect F64(areas.tolerated_excess).is_near(perimeter * 0.1 + pi * 0.01, 0.0006)
  expect F64(areas.paid_excess).is_near(perimeter * 0.2 + pi * 0.08, 0.0006)
}

test "where two walls' bands overlap, the excess counts once" {
  // A ridge of rock, 0.4 m wide and 2 m high, is meant to be left standing, but is taken away.
  ridge: List<Point> = [at(-200, 0), at(-200, 2000), at(200, 2000), at(200, 0)]
  drawing = straight_sided(ridge + [at(4000, 0), at(4000, 6000), at(-4000, 6000), at(-4000, 0)])
  areas = areas_of(drawing, rectangle(-4000, 0, 4000, 6000))
  expect areas.tolerated_excess == 0.42 and areas.paid_excess == 0.38 and areas.unpaid_excess == 0
}

test "an overhang's pocket is excess, and the rock in front of it isn't" {
  pocket: List<Point> = [
    at(4000, 1000),
    at(5000, 1000),
    at(5000, 3000),
    at(4500, 3000),
    at(4500, 2000),
    at(4000, 2000),
  ]
  areas = areas_of(box(), pocket + [at(4000, 6000), at(-4000, 6000), at(-4000, 0), at(4000, 0)])
  expect areas.tolerated_excess == 0.1 and areas.paid_excess == 0.2 and areas.unpaid_excess == 1.2
}

type Radius = Int where 1500 <= it <= 2600
type Radii = List<Radius> where 3 <= it.size <= 40

// The model integrates over angles and not rows, and uses that a circle's bands are circles.
test "areas around a circle match a polar model" (radii: Radii) {
  points = List.filled_by(radii.size, i => {
    angle = tau * F64(i) / F64(radii.size)
    plane.nearest_point(vec2(angle.cos(), angle.sin()) * F64(radii[i]))
  })

  areas = areas_of(circle(2000), points)
  expect F64(areas.underbreak).is_near(4 * pi - open_within(points, 2), 0.001)
  expect F64(areas.tolerated_excess)
    .is_near(open_within(points, 2.1) - open_within(points, 2), 0.001)
  expect F64(areas.paid_excess).is_near(open_within(points, 2.3) - open_within(points, 2.1), 0.001)
  expect F64(areas.unpaid_excess).is_near(open_within(points, 9) - open_within(points, 2.3), 0.001)
  expect F64(areas.excavated).is_near(open_within(points, 9), 0.001)
}

// Adds up thin triangles from the centre to the rock, each cut off at `radius`.
fn open_within(points: [Point], radius: F64) -> F64 {
  var area = 0.0
  for i, point in points {
    next = points[(i + 1) % points.size]
    (start, end) = (vec2(F64(point.x), F64(point.y)), vec2(F64(next.x), F64(next.y)))
    for slice in 0..1000 {
      distance = start.mix(end, (F64(slice) + 0.5) / 1000).length()
      area += start.cross(end) / 2000 * min(radius / distance, 1).powi(2)
    }
  }

  area
}
