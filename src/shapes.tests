// Shapes that several modules' tests use. Their arguments are in millimetres.
import ./areas { Quantities }
import ./outline { Drawing, Segment }
import ./rock_class { RockClass }
import ./units { Area, Metres, Point }

pub fn at(x: Int, y: Int) -> Point { Point { x: Metres.units(x), y: Metres.units(y) } }

pub fn straight_sided(corners: [Point]) -> Drawing {
  Drawing { start: corners[corners.size - 1], segments: corners.map(to => Segment { to }) }
}

pub fn rectangle(left: Int, bottom: Int, right: Int, top: Int) -> List<Point> {
  [at(left, bottom), at(right, bottom), at(right, top), at(left, top)]
}

pub fn circle(radius: Int) -> Drawing {
  Drawing {
    start: at(radius, 0),
    segments: [
      Segment { via: at(0, radius), to: at(-radius, 0) },
      Segment { via: at(0, -radius), to: at(radius, 0) },
    ],
  }
}

// A floor that's 8 m wide, walls of 3 m and a half circle, drawn clockwise.
pub fn horseshoe() -> Drawing {
  Drawing {
    start: at(-4000, 0),
    segments: [
      Segment { to: at(-4000, 3000) },
      Segment { via: at(0, 7000), to: at(4000, 3000) },
      Segment { to: at(4000, 0) },
      Segment { to: at(-4000, 0) },
    ],
  }
}

// Rock may intrude by 2 cm. Excess is paid from 10 to 30 cm out, at 200 francs a cubic metre.
pub fn sound_rock() -> RockClass {
  RockClass {
    underbreak_tolerance: 0.02,
    overbreak_tolerance: 0.1,
    pay_limit: 0.3,
    max_gap: 1,
    price: 200,
  }
}

// Points along each side of a polygon, at most `spacing` apart in x and in y.
pub fn measured(corners: [Point], spacing: Int = 500) -> List<Point> {
  var points = List<Point>()
  for i, start in corners {
    end = corners[(i + 1) % corners.size]
    (across, up) = ((end.x - start.x).units, (end.y - start.y).units)
    steps = max(across.abs(), up.abs()).ceil_div(spacing)
    for step in 0..steps {
      points.push(at(start.x.units + across * step / steps, start.y.units + up * step / steps))
    }
  }

  points
}

// A section's areas, with this many square metres of paid excess.
pub fn paying(paid_excess: Area) -> Quantities<Area> {
  Quantities { excavated: 50, underbreak: 0, tolerated_excess: 2, paid_excess, unpaid_excess: 0 }
}
