// The outlines, rock classes and scans that the scenes send.
import ../shapes { measured, rectangle }
import ../units { Point }

// ## The box

// This is 8 m wide and 6 m high, so that areas are easy to work out by hand.
pub const box = `{"name":"box","start":{"x":-4,"y":0},"segments":[{"to":{"x":4,"y":0}},`
  + `{"to":{"x":4,"y":6}},{"to":{"x":-4,"y":6}},{"to":{"x":-4,"y":0}}]}`

pub const round = `{"name":"round","start":{"x":5,"y":0},"segments":[`
  + `{"via":{"x":0,"y":5},"to":{"x":-5,"y":0}},{"via":{"x":0,"y":-5},"to":{"x":5,"y":0}}]}`

pub const class_three = `{"name":"III","underbreak_tolerance":0.02,"overbreak_tolerance":0.1,`
  + `"pay_limit":0.3,"max_gap":1,"price":200}`

// ## The gallery

pub const gallery = `{"name":"gallery","start":{"x":-2,"y":0},"segments":[{"to":{"x":2,"y":0}},`
  + `{"to":{"x":2,"y":3}},{"to":{"x":-2,"y":3}},{"to":{"x":-2,"y":0}}]}`

pub const tall = gallery.replace("gallery", "tall").replace(`"y":3`, `"y":4`)

pub const class_a = `{"name":"A","underbreak_tolerance":0.02,"overbreak_tolerance":0,`
  + `"pay_limit":0.5,"max_gap":5,"price":100}`

pub const class_q = `{"name":"Q","underbreak_tolerance":0.02,"overbreak_tolerance":0.05,`
  + `"pay_limit":0.2,"max_gap":5,"price":150}`

// ## Scans

// The first three are the gallery's corners, with its roof moved. In class A, a high roof is paid
// 100 francs a metre, and a low one 40. A tight one fails.
//
// `wider_by` is the box, with its right wall this many millimetres further out. Each 100 mm is
// 0.6 m².
pub type Scan = high | low | tight | wider_by(Int) | of(List<Point>)

pub fn Scan.points(self) -> List<Point> {
  match self {
    :high => rectangle(-2000, 0, 2000, 3250)
    :low => rectangle(-2000, 0, 2000, 3100)
    :tight => rectangle(-2000, 0, 2000, 2900)
    :wider_by(extra) => measured(rectangle(-4000, 0, 4000 + extra, 6000), 1000)
    :of(points) => points
  }
}
