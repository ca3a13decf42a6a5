import math { pi }
import ./shapes { at, circle, horseshoe, straight_sided }

fn area(drawing: Drawing) -> F64 { Outline(drawing).polygon.signed_area().abs() / 1e6 }

// An arc from the origin, and a line back.
fn bow(via: Point, to: Point) -> Drawing {
  Drawing { start: at(0, 0), segments: [Segment { via, to }, Segment { to: at(0, 0) }] }
}

test "areas match the formulas" {
  expect area(circle(5000)).is_near(25 * pi, 1e-4)
  expect area(horseshoe()).is_near(24 + 8 * pi, 1e-4)

  // Three quarters of a circle, either way round.
  side = each(1, -1)
  expect area(bow(at(2000 * side, 0), at(1000 * side, 1000))).is_near(0.75 * pi + 0.5, 1e-4)
}

test "a distance is to the nearest line, arc or corner" {
  outline = Outline(horseshoe())
  expect outline.distance_to(vec2(3000.0, 7000.0)).is_near(1000, 1e-6)
  expect outline.distance_to(vec2(0.0, -900.0)).is_near(900, 1e-6)  // not to the arc's other half
  expect outline.distance_to(vec2(4300.0, -400.0)).is_near(500, 1e-6)
  expect outline.distance_to(vec2(0.0, 3000.0)).is_near(3000, 1e-6)  // the arc's centre
}

test "each flaw is refused" {
  open = Drawing { ..horseshoe(), start: at(-4001, 0) }
  expect Outline(open) fails :not_closed
  expect Outline(straight_sided([at(0, 0), at(9, 0), at(9, 0), at(0, 9)])) fails :empty_segment
  expect Outline(bow(each(at(0, 0), at(5, 5), at(20, 20)), at(10, 10))) fails :flat_arc
  expect Outline(bow(at(20_000, 1), at(40_000, 0))) fails :flat_arc
  expect Outline(bow(at(50_000, 20_000), at(0, 20_000))) fails :out_of_reach
  expect Outline(bow(at(50_000, 1000), at(1000, 0))) fails :too_long
  expect Outline(straight_sided([at(0, 0), at(9, 9), at(9, 0), at(0, 9)])) fails :crosses_itself
}

test "an arc that's drawn there and back encloses nothing" {
  there = Segment { via: at(1000, 700), to: at(3000, 100) }
  back = Segment { via: at(1000, 700), to: at(0, 0) }
  expect Outline(Drawing { start: at(0, 0), segments: [there, back] }) fails :crosses_itself
}

test "an outline may reach the limit" { expect area(circle(50_000)).is_near(2500 * pi, 1e-3) }
