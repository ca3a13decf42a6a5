// A profile like a real tunnel's, with a model of it that shares no geometry with the program. It
// has an invert, a rounded bench, a niche with square corners, and arcs of four radii. The program
// is given three points of each arc, and the model its centre. Lengths are millimetres.
import math { tau }
import vectors { vec2 }
import ./outline { Drawing, Segment }
import ./plane { Vector }
import ./shapes { at }
import ./units { Point }

// ## The profile

// A line or an arc, from the previous part's end. They go counterclockwise, and so do the arcs,
// apart from the bench.
data Part { to: (Int, Int), via: (Int, Int)? = none, centre: (Int, Int)? = none }

const parts: List<Part> = [
  Part { to: (3000, 0), via: (0, -1000), centre: (0, 4000) },      // the invert
  Part { to: (4000, 1000), via: (3400, 800), centre: (4000, 0) },  // the bench
  Part { to: (4000, 1500) },
  Part { to: (5000, 1500) },  // the niche
  Part { to: (5000, 3000) },
  Part { to: (4000, 3000) },
  Part { to: (3000, 5000), via: (3500, 4500), centre: (1500, 3000) },  // the haunch
  Part { to: (-3000, 5000), via: (0, 6000), centre: (0, 1000) },       // the crown
  Part { to: (-3000, 0), via: (-3500, 2500), centre: (3000, 2500) },   // the left wall
]

fn place(pair: (Int, Int)) -> Vector { vec2(F64(pair.0), F64(pair.1)) }

// How the program is shown the profile and the points. None of this should change its answers.
pub data Pose { is_mirrored: Bool = false, is_on_its_side: Bool = false, shift: (i8, i8) = (0, 0) }

pub fn Pose.point(self, pair: (Int, Int)) -> Point {
  (x, y) = (if @is_mirrored { -pair.0 } else { pair.0 }, pair.1)
  (across, up) = if @is_on_its_side { (-y, x) } else { (x, y) }
  at(across + Int(@shift.0) * 101, up + Int(@shift.1) * 101)
}

pub fn Pose.drawing(self) -> Drawing {
  segments =
    parts.map(part => Segment { via: part.via.map(via => @point(via)), to: @point(part.to) })
  Drawing { start: @point(parts[parts.size - 1].to), segments }
}

// ## The model

fn is_inside(spot: Vector) -> Bool {
  if spot.y < 0 { return is_in_circle(spot, (0, 4000), 5000) }
  if spot.y > 5000 { return is_in_circle(spot, (0, 1000), 5000) }
  if spot.x < 1500 { return is_in_circle(spot, (3000, 2500), 6500) }
  if spot.y > 3000 { return is_in_circle(spot, (1500, 3000), 2500) }
  if spot.y > 1500 { return spot.x < 5000 }
  spot.x < 4000 and not is_in_circle(spot, (4000, 0), 1000)
}

fn is_in_circle(spot: Vector, centre: (Int, Int), radius: F64) -> Bool {
  (spot - place(centre)).length() < radius
}

// The distance from the profile, negative inside.
pub fn offset(spot: Vector) -> F64 {
  var nearest = F64.infinity(), start = place(parts[parts.size - 1].to)
  for part in parts {
    end = place(part.to)
    nearest = min(nearest, (spot - end).length())
    if part.centre is some(pair) {
      (first, last, ray) = (start - place(pair), end - place(pair), spot - place(pair))
      turn = first.cross(last)
      if first.cross(ray) * turn > 0 and ray.cross(last) * turn > 0 {
        nearest = min(nearest, (ray.length() - first.length()).abs())
      }
    } else if (spot - start).dot(end - start) > 0 and (spot - end).dot(start - end) > 0 {
      nearest = min(nearest, (spot - start).cross(end - start).abs() / (end - start).length())
    }

    start = end
  }

  if is_inside(spot) { -nearest } else { nearest }
}

// All of the profile can be seen from here, so a ray leaves it, and each of its bands, just once.
fn eye() -> Vector { vec2(0.0, 2250.0) }

// What share of the way from the eye to a spot is less than `margin` outside the profile.
fn share_within(spot: Vector, margin: F64) -> F64 {
  if offset(spot) < margin { return 1 }
  var (low, high) = (0.0, 1.0)
  for _ in 0..20 {
    middle = (low + high) / 2
    if offset(eye().mix(spot, middle)) < margin { low = middle } else { high = middle }
  }

  (low + high) / 2
}

// The middles of equal steps along the rock, each with its thin triangle's area from the eye, in
// m².
fn slices(ring: [(Int, Int)], step: F64) -> List<(Vector, F64)> {
  var found = List<(Vector, F64)>()
  for i, point in ring {
    (start, end) = (place(point), place(ring[(i + 1) % ring.size]))
    count = ((end - start).length() / step).to_int_clamped(0, 100_000) + 1
    area = (start - eye()).cross(end - eye()) / 2e6 / F64(count)
    for j in 0..count {
      found.push((start.mix(end, (F64(j) + 0.5) / F64(count)), area))
    }
  }

  found
}

// The square metres that are inside the ring, and less than `margin` outside the profile.
pub fn open_within(ring: [(Int, Int)], margin: F64) -> F64 {
  slices(ring, 6).sum(((spot, area)) => area * share_within(spot, margin).powi(2))
}

// The profile's own square metres: the polygon of its corners, and each arc's segment.
pub fn designed_area() -> F64 {
  var area = 0.0, start = place(parts[parts.size - 1].to)
  for part in parts {
    end = place(part.to)
    area += start.cross(end) / 2
    if part.centre is some(pair) {
      (first, last) = (start - place(pair), end - place(pair))
      angle = first.cross(last).atan2(first.dot(last))
      area += first.length_squared() * (angle - angle.sin()) / 2
    }

    start = end
  }

  area / 1e6
}

pub fn offset_at(pair: (Int, Int)) -> F64 { offset(place(pair)) }

// The least and the greatest offset along the rock. Each may fall short by 0.25 mm.
pub fn extremes(ring: [(Int, Int)]) -> (F64, F64) {
  var (least, greatest) = (F64.infinity(), -F64.infinity())
  for (spot, _) in slices(ring, 0.5) {
    here = offset(spot)
    (least, greatest) = (min(least, here), max(greatest, here))
  }

  (least, greatest)
}

// ## Drawn sections

pub type Nudge = Int where -70 <= it <= 70
pub type Blast = Int where -400 <= it <= 1200

// What happens to one of the points that a perfect section would have. A move is away from the eye.
pub type Slip = nudged(u8, Nudge) | blasted(u8, Blast) | missed(u8) | missed_corner(u8)
pub type Slips = List<Slip> where it.size <= 30

// Points on the profile, in order: its corners, and others that are evenly spaced around the eye.
fn perfect_points() -> List<Vector> {
  others = List.filled_by(120, i => {
    angle = tau * (F64(i) + 0.5) / 120
    far = eye() + vec2(angle.cos(), angle.sin()) * 8000
    eye().mix(far, share_within(far, 0))
  })

  (others + parts.map(part => place(part.to))).sorted_by(spot => (spot.y - eye().y).atan2(spot.x))
}

// A section that's `overcut` further from the eye than the profile, apart from its slips.
pub fn ring(overcut: Int, slips: [Slip]) -> List<(Int, Int)> {
  perfect = perfect_points()
  var moves = List.filled(perfect.size, some(overcut))
  for slip in slips {
    match slip {
      :nudged(i, by) => moves[Int(i) % moves.size] = some(Int(by))
      :blasted(i, by) => moves[Int(i) % moves.size] = some(Int(by))
      :missed(i) => moves[Int(i) % moves.size] = none
      :missed_corner(i) => {
        corner = place(parts[Int(i) % parts.size].to)
        moves[perfect.find_where(spot => spot == corner) else panic("it has each corner")] = none
      }
    }
  }

  var points = List<(Int, Int)>()
  for i, spot in perfect {
    ray = spot - eye()
    moved = spot + ray * (F64(moves[i] else continue) / ray.length())
    points.push((plane.nearest(moved.x), plane.nearest(moved.y)))
  }

  points
}
