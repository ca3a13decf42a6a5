// A design outline: a closed path of lines and circular arcs, which needn't be convex.
import json { Json }
import math { tau }
import vectors { vec2 }
import ./plane { Edge, Polygon, Vector, vector }
import ./units { Point, reach }

// A line to `to`, or an arc if it passes through `via`. Unlike a centre or a radius, a third point
// still fits both ends after rounding.
pub data Segment { via: Point? = none, to: Point }
pub Segment is Json

pub type Segments = List<Segment> where 2 <= it.size <= 100, "must have 2 to 100 segments"

// An outline as the engineer gives it.
pub data Drawing { start: Point, segments: Segments }

pub type Flaw = not_closed | empty_segment | flat_arc | out_of_reach | too_long | crosses_itself

// This limits the work for one section, and is over ten times a motorway tunnel's perimeter.
pub const max_perimeter = 500_000.0

// Past 10 km, a circle's centre is too far away to calculate with.
const max_radius = 10_000_000.0

// How far an arc's polygon may stray from it, in millimetres.
const flatness = 0.002

// `sweep` is the angle from the start to the end, and is negative if that's clockwise.
data Arc { chord: Edge, centre: Vector, radius: F64, sweep: F64 }

fn Arc.through(chord: Edge, via: Vector) -> Arc {
  (to_via, to_end) = (via - chord.start, chord.end - chord.start)
  turn = to_via.cross(to_end)
  if turn == 0 { fail Flaw.flat_arc }
  weighted = to_via * to_end.length_squared() - to_end * to_via.length_squared()
  to_centre = weighted.perpendicular() / (2 * turn)
  if to_centre.length() > max_radius { fail Flaw.flat_arc }

  centre = chord.start + to_centre
  angle = angle_of(chord.end - centre) - angle_of(chord.start - centre)
  sweep = if turn > 0 { angle.floor_mod(tau) } else { -(-angle).floor_mod(tau) }
  Arc { chord, centre, radius: to_centre.length(), sweep }
}

fn angle_of(direction: Vector) -> F64 { direction.y.atan2(direction.x) }

// Returns closely spaced places on a circle, from the angle `start` through `sweep`, with both
// ends.
fn along_circle(centre: Vector, radius: F64, start: F64, sweep: F64) -> List<Vector> {
  steps = plane.nearest(sweep.abs() * (radius / (8 * flatness)).sqrt()) + 2
  List.filled_by(steps + 1, i => {
    angle = start + sweep * F64(i) / F64(steps)
    centre + vec2(angle.cos(), angle.sin()) * radius
  })
}

// Returns places along the arc, as it would be with another radius.
fn Arc.places(self, radius: F64) -> List<Vector> {
  along_circle(@centre, radius, angle_of(@chord.start - @centre), @sweep)
}

fn Arc.distance_to(self, place: Vector) -> F64 {
  outward = place - @centre
  direction = outward.normalize() else return @radius

  // A counterclockwise arc is the part of its circle that's to the right of its chord.
  if @chord.side_of(@centre + direction * @radius) * @sweep < 0 {
    return (outward.length() - @radius).abs()
  }

  min((place - @chord.start).length(), (place - @chord.end).length())
}

type Curve = line(Edge) | arc(Arc)

fn Curve.start(self) -> Vector {
  match self {
    :line(edge) => edge.start
    :arc(arc) => arc.chord.start
  }
}

fn Curve.length(self) -> F64 {
  match self {
    :line(edge) => edge.length()
    :arc(arc) => arc.radius * arc.sweep.abs()
  }
}

fn Curve.distance_to(self, place: Vector) -> F64 {
  match self {
    :line(edge) => edge.distance_to(place)
    :arc(arc) => arc.distance_to(place)
  }
}

// A drawing that has no Flaw.
pub type Outline { curves: List<Curve>, pub readonly polygon: Polygon }

pub fn Outline.new(drawing: Drawing) -> Outline {
  curves = curves_of(drawing)
  if curves.sum(curve => curve.length()) > max_perimeter { fail Flaw.too_long }

  polygon = flatten(curves)
  limit = F64(reach.units) + flatness
  if polygon.corners.any(corner => corner.max_abs_component() > limit) { fail Flaw.out_of_reach }
  if not polygon.is_simple() { fail Flaw.crosses_itself }
  Outline { curves, polygon }
}

fn curves_of(drawing: Drawing) -> List<Curve> {
  var curves = List<Curve>(), start = drawing.start
  for segment in drawing.segments {
    if segment.to == start { fail Flaw.empty_segment }
    chord = Edge { start: vector(start), end: vector(segment.to) }
    curves.push(match segment.via {
      some(via) => :arc(Arc.through(chord, vector(via)))
      none => :line(chord)
    })

    start = segment.to
  }

  if start != drawing.start { fail Flaw.not_closed }
  curves
}

fn flatten(curves: [Curve]) -> Polygon {
  var corners = List<Vector>()
  for curve in curves {
    corners.push(curve.start())
    if curve is :arc(arc) {
      places = arc.places(arc.radius)
      corners.extend(places[1..places.size - 1])
    }
  }

  Polygon { corners }
}

// The shortest distance to the outline, from inside or outside.
pub fn Outline.distance_to(self, place: Vector) -> F64 {
  var shortest = F64.infinity()
  for curve in @curves { shortest = min(shortest, curve.distance_to(place)) }
  shortest
}

// Overlapping polygons that together cover all that's within `width` of the outline, on both sides.
pub fn Outline.border(self, width: F64) -> List<Polygon> {
  var polygons = List<Polygon>()
  for curve in @curves {
    polygons.push(curve.strip(width))
    around_corner = along_circle(curve.start(), width, 0, tau)
    polygons.push(Polygon { corners: around_corner })
  }

  polygons
}

// What a line at right angles to the curve passes over, if it reaches `width` to each side.
fn Curve.strip(self, width: F64) -> Polygon {
  match self {
    :line(edge) => {
      Edge { start, end } = edge
      aside = (end - start).perpendicular() * (width / edge.length())
      Polygon { corners: [start - aside, end - aside, end + aside, start + aside] }
    }
    :arc(arc) => {
      inner = arc.places(max(arc.radius - width, 0))
      Polygon { corners: arc.places(arc.radius + width) + inner.reversed() }
    }
  }
}
