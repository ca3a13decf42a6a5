// Shapes that several modules' tests use. Their arguments are in millimetres.
import ./outline { Drawing, Segment }
import ./units { Metres, Point }

pub fn at(x: Int, y: Int) -> Point { Point { x: Metres.units(x), y: Metres.units(y) } }

pub fn straight_sided(corners: [Point]) -> Drawing {
  Drawing { start: corners[corners.size - 1], segments: corners.map(to => Segment { to }) }
}

pub fn rectangle(left: Int, bottom: Int, right: Int, top: Int) -> List<Point> {
  [at(left, bottom), at(right, bottom), at(right, top), at(left, top)]
}

pub fn circle(radius: Int) -> Drawing {
  Drawing {
    start: at(radius, 0),
    segments: [
      Segment { via: at(0, radius), to: at(-radius, 0) },
      Segment { via: at(0, -radius), to: at(radius, 0) },
    ],
  }
}

// A floor that's 8 m wide, walls of 3 m and a half circle, drawn clockwise.
pub fn horseshoe() -> Drawing {
  Drawing {
    start: at(-4000, 0),
    segments: [
      Segment { to: at(-4000, 3000) },
      Segment { via: at(0, 7000), to: at(4000, 3000) },
      Segment { to: at(4000, 0) },
      Segment { to: at(-4000, 0) },
    ],
  }
}
