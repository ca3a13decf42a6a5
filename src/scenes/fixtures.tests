// The outlines, rock classes and scans that the scenes send. The first two have types of their own,
// so that a scene can send figures which the server's types would refuse.
import json { Json }
import ../shapes { measured, rectangle }
import ../units { Francs, Metres, Point }

// ## Outlines

pub data Place { x: Metres, y: Metres }
pub data Segment { via: Place? = none, to: Place }
pub data Outline { name: Text, start: Place, segments: List<Segment> }
pub Outline is Json

// The middle of its floor is on the tunnel's axis.
pub fn rectangular(name: Str, width: Metres, height: Metres) -> Outline {
  x = Metres.units(width.units / 2)
  start = Place { x: -x, y: 0 }
  corners = [Place { x, y: 0 }, Place { x, y: height }, Place { x: -x, y: height }, start]
  Outline { name, start, segments: corners.map(to => Segment { to }) }
}

pub const box = rectangular("box", width: 8, height: 6)
pub const gallery = rectangular("gallery", width: 4, height: 3)

pub const round = Outline {
  name: "round",
  start: Place { x: 5, y: 0 },
  segments: [
    Segment { via: Place { x: 0, y: 5 }, to: Place { x: -5, y: 0 } },
    Segment { via: Place { x: 0, y: -5 }, to: Place { x: 5, y: 0 } },
  ],
}

// ## Rock classes

pub data Class {
  name: Text,
  underbreak_tolerance: Metres,
  overbreak_tolerance: Metres,
  pay_limit: Metres,
  max_gap: Metres,
  price: Francs,
}

pub Class is Json

// The classes with numbers are for the box.
pub const class_three = Class {
  name: "III",
  underbreak_tolerance: 0.02,
  overbreak_tolerance: 0.1,
  pay_limit: 0.3,
  max_gap: 1,
  price: 200,
}

pub const class_four = Class { ..class_three, name: "IV", price: 400 }

// Those with letters are for the gallery, whose four corners are enough for a section.
pub const class_a = Class {
  name: "A",
  underbreak_tolerance: 0.02,
  overbreak_tolerance: 0,
  pay_limit: 0.5,
  max_gap: 5,
  price: 100,
}

pub const class_b = Class { ..class_a, name: "B" }

pub const class_q = Class {
  ..class_a,
  name: "Q",
  overbreak_tolerance: 0.05,
  pay_limit: 0.2,
  price: 150,
}

// ## Scans

// The first three are the gallery's corners, with its roof moved. In class A, a high roof is paid
// 100 francs a metre, and a low one 40. In class Q, they're paid 90 and 30. A tight one fails.
//
// `wider_by` is the box, with its right wall this many millimetres further out. Each 100 mm is
// 0.6 m².
pub type Scan = high | low | tight | wider_by(Int) | of(List<Point>)

pub fn Scan.points(self) -> List<Point> {
  match self {
    :high => rectangle(-2000, 0, 2000, 3250)
    :low => rectangle(-2000, 0, 2000, 3100)
    :tight => rectangle(-2000, 0, 2000, 2900)
    :wider_by(extra) => measured(rectangle(-4000, 0, 4000 + extra, 6000), 1000)
    :of(points) => points
  }
}
