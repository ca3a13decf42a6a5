// Whether a measured section passes, and where it doesn't. The rock is taken to run straight from
// each measured point to the next, and from the last back to the first.
import json { Json }
import ./areas { Quantities, Template }
import ./outline { Drawing, Outline, max_perimeter }
import ./plane { Edge, Polygon, Vector }
import ./region { Region }
import ./rock_class { Gap, Margin, RockClass }
import ./units { Area, Metres, Point }

pub type Points = List<Point> where 3 <= it.size <= 5000, "must have 3 to 5000 points"

// Why points can't be assessed at all.
pub type Unusable = crosses_itself | too_long

pub type Fault = gap_too_wide | rock_intrudes
pub Fault is Json

pub data WideGap { from: Point, to: Point }

// A run of the rock's surface that's past a tolerance. `depth` is how far `worst` is from the
// outline.
pub data Zone { from: Point, to: Point, worst: Point, depth: Metres }

pub data Findings {
  wide_gaps: List<WideGap>,
  rock_to_remove: List<Zone>,
  over_excavated: List<Zone>,
  offsets: List<Metres>,  // of each measured point: its distance from the outline, negative inside
}

pub Findings is Json

// A section passes if it has no faults.
pub data Assessment { faults: List<Fault>, areas: Quantities<Area>, findings: Findings }

// Whether the faults are those that the points and findings call for. This is cheap enough to test
// on every write.
pub fn do_faults_fit(
  faults: [Fault],
  findings: Findings,
  class: RockClass,
  points: Points,
) -> Bool {
  shows_rock = not findings.rock_to_remove.is_empty()
    or findings.offsets.any(offset => offset < -class.underbreak_tolerance)
  findings.wide_gaps == wide_gaps(points, class.max_gap)
    and faults.has(:gap_too_wide) == not findings.wide_gaps.is_empty()
    and findings.offsets.size == points.size
    and faults.has(:rock_intrudes) == shows_rock
}

// An assessment with all that it was made from, so that the change that saves it can prove it
// right.
pub type Assessed {
  drawing: Drawing,
  class: RockClass,
  pub readonly points: Points,
  assessment: Assessment,
}
  claim is_assessment_of(@assessment, @drawing, @class, @points)
  claim do_faults_fit(@assessment.faults, @assessment.findings, @class, @points)

pub fn Assessed.new(drawing: Drawing, class: RockClass, points: Points) -> Assessed {
  claim if succeeds { result.points == points }

  Assessed { drawing, class, points, assessment: assess_against(drawing, class, points) }
}

// Returns the assessment, to a caller who names the terms that it was made under.
pub fn Assessed.under(self, drawing: Drawing, class: RockClass) -> Assessment {
  claim is_assessment_of(result, drawing, class, @points)
  claim do_faults_fit(result.faults, result.findings, class, @points)

  if drawing != @drawing or class != @class { panic("outlines and rock classes never change") }
  @assessment
}

pub spec fn is_assessment_of(
  given: Assessment,
  drawing: Drawing,
  class: RockClass,
  points: Points,
) -> Bool {
  opaque
  assess_against(drawing, class, points) returns _
    and if assess_against(drawing, class, points) returns found { found == given }
}

fn assess_against(drawing: Drawing, class: RockClass, points: Points) -> Assessment {
  claim if succeeds { do_faults_fit(result.faults, result.findings, class, points) }

  // This is what makes the claims of `assess` hold of a stored section.
  claim if succeeds and Outline(drawing) returns traced {
    if assess(Template(traced, class), class, points) returns found { result == found }
  }

  outline = Outline(drawing) catch _ { panic("only sound outlines are stored") }
  assess(Template(outline, class), class, points)
}

fn assess(template: Template, class: RockClass, points: Points) -> Assessment {
  claim if succeeds {
    result.faults.has(:gap_too_wide) == not is_dense(points, class.max_gap)
  }

  // No amount of excess elsewhere makes up for one point that's too far in.
  claim if succeeds {
    every offset in result.findings.offsets {
      if offset < -class.underbreak_tolerance { result.faults.has(:rock_intrudes) }
    }
  }

  claim if succeeds {
    result.findings.offsets.size == points.size and every i, point in points {
      result.findings.offsets[i] == offset_of(plane.vector(point), template)
    }
  }

  // Rock between two points or in the core is located, and nothing else is.
  claim if succeeds {
    result.findings.rock_to_remove.is_empty()
      == (is_surface_clear(Polygon.through(points).edges(), template, class.underbreak_tolerance)
        and template.compare(Region.of([Polygon.through(points)])).core_rock.is_empty())
  }

  // Rock at a point, between two or in the core fails the section. Nothing else does, and excess
  // has no say in it.
  claim if succeeds {
    result.faults.has(:rock_intrudes)
      == (result.findings.offsets.any(offset => offset < -class.underbreak_tolerance)
        or not result.findings.rock_to_remove.is_empty())
  }

  claim if succeeds {
    result.areas == template.compare(Region.of([Polygon.through(points)])).areas
  }

  claim if succeeds { do_faults_fit(result.faults, result.findings, class, points) }

  // Points that go once around are always assessed.
  claim fails
    == (Polygon.through(points).perimeter() > max_perimeter
      or not Polygon.through(points).is_simple())

  surface = Polygon.through(points)
  if surface.perimeter() > max_perimeter { fail Unusable.too_long }
  if not surface.is_simple() { fail Unusable.crosses_itself }

  samples = samples_along(surface.edges(), template)
  comparison = template.compare(Region.of([surface]))
  along_surface = zones(samples, -1, class.underbreak_tolerance)
  findings = Findings {
    wide_gaps: wide_gaps(points, class.max_gap),
    rock_to_remove: if along_surface.is_empty() {
      hidden_rock(comparison.core_rock, template)
    } else {
      along_surface
    },
    over_excavated: zones(samples, 1, class.overbreak_tolerance),
    offsets: points.map(point => offset_of(plane.vector(point), template)),
  }

  rock_intrudes = findings.offsets.any(offset => offset < -class.underbreak_tolerance)
    or not findings.rock_to_remove.is_empty()

  var faults = List<Fault>()
  if not findings.wide_gaps.is_empty() { faults.push(:gap_too_wide) }
  if rock_intrudes { faults.push(:rock_intrudes) }
  Assessment { faults, areas: comparison.areas, findings }
}

// ## Gaps

// Whether the point after this one, going round the ring, is close enough to it.
spec fn is_near_next(points: [Point], i: Int, max_gap: Gap) -> Bool {
  a = points.get(i) else return true
  b = points[if i == points.size - 1 { 0 } else { i + 1 }]
  (across, up) = (b.x.units - a.x.units, b.y.units - a.y.units)
  across * across + up * up <= max_gap.units * max_gap.units
}

spec fn is_dense(points: [Point], max_gap: Gap) -> Bool {
  every i in 0..points.size { is_near_next(points, i, max_gap) }
}

fn wide_gaps(points: Points, max_gap: Gap) -> List<WideGap> {
  claim result.is_empty() == is_dense(points, max_gap)

  var gaps = List<WideGap>()
  for i, from in points {
    invariant gaps.is_empty() == every j in 0..i { is_near_next(points, j, max_gap) }

    to = points.get(i + 1) else points[0]
    (across, up) = ((to.x - from.x).units, (to.y - from.y).units)
    if across * across + up * up > max_gap.units * max_gap.units { gaps.push(WideGap { from, to }) }
  }

  gaps
}

// ## Zones

// `distance` is the offset before it's rounded, in millimetres.
data Sample { place: Point, distance: F64, offset: Metres }

// Far more than a distance's float error, in millimetres.
const float_error = 0.000_001

fn signed_distance(place: Vector, template: Template) -> F64 {
  distance = template.outline.distance_to(place)
  if template.inside.has_place(place) { -distance } else { distance }
}

// A place that is very close counts as on the outline, since `has_place` may not know its side.
fn rounded(distance: F64) -> Metres {
  if distance.abs() < 0.75 { 0 } else { Metres.units(plane.nearest(distance)) }
}

fn offset_of(place: Vector, template: Template) -> Metres {
  rounded(signed_distance(place, template))
}

// There's a step for the edge's start, and at least one for every millimetre after it.
fn steps_along(edge: Edge) -> Int { plane.nearest(edge.length().ceil()) }

fn sample_at(edge: Edge, step: Int, template: Template) -> Sample {
  place = edge.start.mix(edge.end, F64(step) / F64(steps_along(edge)))
  distance = signed_distance(place, template)
  Sample { place: plane.nearest_point(place), distance, offset: rounded(distance) }
}

spec fn is_edge_clear(edge: Edge, template: Template, tolerance: Metres) -> Bool {
  every step in 0..steps_along(edge) { sample_at(edge, step, template).offset >= -tolerance }
}

spec fn is_surface_clear(edges: [Edge], template: Template, tolerance: Metres) -> Bool {
  every edge in edges { is_edge_clear(edge, template, tolerance) }
}

fn samples_along(edges: [Edge], template: Template) -> List<Sample> {
  claim every tolerance: Margin {
    result.all(sample => sample.offset >= -tolerance)
      == is_surface_clear(edges, template, tolerance)
  }

  var samples = List<Sample>()
  for i, edge in edges {
    invariant every tolerance: Margin {
      samples.all(sample => sample.offset >= -tolerance)
        == is_surface_clear(edges[..i], template, tolerance)
    }

    for step in 0..steps_along(edge) {
      invariant every tolerance: Margin {
        samples.all(sample => sample.offset >= -tolerance)
          == (is_surface_clear(edges[..i], template, tolerance)
            and every done in 0..step { sample_at(edge, done, template).offset >= -tolerance })
      }

      samples.push(sample_at(edge, step, template))
    }
  }

  samples
}

fn Zone.at(place: Point, depth: Metres) -> Zone {
  Zone { from: place, to: place, worst: place, depth }
}

// This zone and the one that follows it, as one.
fn Zone.joined(self, next: Zone) -> Zone {
  Zone { ..(if next.depth > @depth { next } else { self }), from: @from, to: next.to }
}

// The runs of samples that are past the tolerance: outward if `direction` is 1, or inward if -1.
fn zones(samples: [Sample], direction: Int, tolerance: Metres) -> List<Zone> {
  claim result.is_empty() == samples.all(sample => sample.offset * direction <= tolerance)

  var found = List<Zone>(), is_in_zone = false
  for sample in samples {
    (place, depth) = (sample.place, sample.offset * direction)
    if depth > tolerance {
      here = Zone.at(place, depth)
      if is_in_zone {
        found[found.size - 1] = found[found.size - 1].joined(here)
      } else {
        found.push(here)
      }
    }

    // Float error doesn't end a zone, or a wall that's on a rounding tie would make thousands.
    is_in_zone = depth > tolerance
      or (is_in_zone and rounded(sample.distance * F64(direction) + float_error) > tolerance)
  }

  // The surface is a ring, so its last run may go on into its first.
  if is_in_zone and found.size > 1 and samples[0].offset * direction > tolerance {
    last = found.remove(found.size - 1)
    found[0] = last.joined(found[0])
  }

  found
}

// A surface can be clear and still have rock behind it, if it misses the outline or closes off a
// recess with a narrow mouth. This makes one zone of all such rock.
fn hidden_rock(places: [Vector], template: Template) -> List<Zone> {
  claim result.is_empty() == places.is_empty()

  spots = places.map(place => Zone.at(plane.nearest_point(place), -offset_of(place, template)))
  var whole = spots.first() else return []
  for spot in spots { whole = whole.joined(spot) }
  [whole]
}
