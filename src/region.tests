import math { pi }
import vectors { vec2 }
import ./outline { Outline }
import ./shapes { circle, horseshoe, rectangle }

fn Region.square_metres(self) -> F64 {
  F64(@rows.sum(row => row.chunks(2).map(ends => ends[1] - ends[0]).sum())) / 1e9
}

test "overlapping polygons count once, whichever way they go round" {
  first = Polygon.through(rectangle(0, 0, 2000, 2000))
  second = Polygon.through(rectangle(1000, 1000, 3000, 3000).reversed())
  apart = Polygon.through(rectangle(0, 5000, 1000, 6000))
  region = Region.of([first, second, apart])
  expect region.square_metres() == 8
  expect region.has_place(vec2(1500.0, 1500.0)) and not region.has_place(vec2(500.0, 2500.0))
}

test "a border has all that's within its width of the outline" {
  round = Outline(circle(5000))
  expect Region.of(round.border(300)).square_metres().is_near(pi * (5.3 * 5.3 - 4.7 * 4.7), 2e-4)
  expect Region.of(round.border(0)).square_metres() == 0

  // One that's wider than the radius fills the middle.
  expect Region.of(Outline(circle(1000)).border(2000)).square_metres().is_near(9 * pi, 2e-4)
}

type Near = Int where -5000 <= it <= 8000

test "a border agrees with the distance to the outline" (places: List<(Near, Near)>) {
  outline = Outline(horseshoe())
  border = Region.of(outline.border(900))
  for (x, y) in places {
    place = vec2(F64(x), F64(y))
    distance = outline.distance_to(place)
    if (distance - 900).abs() >= 1 { expect border.has_place(place) == (distance < 900) }
  }
}
