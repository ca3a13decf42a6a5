// The engineer's design. Outlines and rock classes never change, so that a verdict or a price can
// always be traced to its terms. A revision gets a new name.
import error
import format
import json { Json }
import server/http { Created, Reply, Request, Response, SignedIn }
import server/private_rows { Private }
import server/verbs { Verbs }
import ./access
import ./coverage { Piece }
import ./layout
import ./outline { Drawing, Flaw, Outline, Segments }
import ./paging { Listing, Wanted, listing }
import ./ranges { check_range }
import ./rock_class { Gap, Margin, Price, RockClass, UnderbreakTolerance }
import ./state { database, Design, Name }
import ./units { Chainage, Point }

pub fn add_routes(edit router: http.Router<Text>) {
  router.write("POST /tunnels/:tunnel/outlines", add_outline)
  router.read("GET /tunnels/:tunnel/outlines", list_outlines)
  router.write("POST /tunnels/:tunnel/rock-classes", add_rock_class)
  router.read("GET /tunnels/:tunnel/rock-classes", list_rock_classes)
  router.write("POST /tunnels/:tunnel/stretches", add_stretch)
  router.read("GET /tunnels/:tunnel/stretches", list_stretches)
}

fn name_taken() -> error.Error {
  error.conflict("that name is in use, so give a revision a new one", code: "name_taken")
}

data NamedOutline is Json { name: Name, start: Point, segments: Segments }

fn refusal(flaw: Flaw) -> error.Error {
  reason: error.Sentence = match flaw {
    :not_closed => "the last segment has to end at the start"
    :empty_segment => "a segment ends where it begins, but a full circle takes two arcs"
    :flat_arc => "an arc's three points have to lie on a circle whose radius is at most 10 km"
    :out_of_reach => "an arc goes more than {units.reach} m from the axis"
    :too_long => "the outline is over 500 m long"
    :crosses_itself => "the outline crosses or touches itself"
  }

  error.bad_request(reason, code: "{flaw}")
}

fn add_outline(
  caller: SignedIn<Text>,
  request: Request,
  tunnel: Str,
  new: NamedOutline,
) -> Response {
  database.read(request, state => { _ = access.viewer(state, caller, tunnel, :design) })
  drawing = Drawing { start: new.start, segments: new.segments }
  request.compute(() => {
    _ = Outline(drawing) catch flaw { fail refusal(flaw) }
  })

  database.write(request, caller, (state, tx) => {
    _ = access.writer(state, tx, tunnel, :design)
    if state.outlines.has((tunnel, new.name)) { fail name_taken() }
    state.outlines.insert((tunnel, new.name), Private(tunnel, drawing))
    Created(new).respond()
  })
}

fn list_outlines(
  caller: SignedIn<Text>,
  request: Request,
  tunnel: Str,
  wanted: Wanted,
) -> Listing<NamedOutline> {
  database.read(request, state => {
    viewer = access.viewer(state, caller, tunnel)
    rows = state.outlines.all().under(tunnel)
    listing(rows.page<NamedOutline>(wanted.cursor, wanted.limit, ((_, name), stored) => {
      Drawing { start, segments } = viewer.open(stored)
      NamedOutline { name, start, segments }
    }))
  })
}

data NamedRockClass is Json { name: Name, terms: format.Flat<RockClass> }

// This is stricter than RockClass, which still has to read the classes that are already stored.
data NewRockClass is Json {
  name: Name,
  underbreak_tolerance: UnderbreakTolerance,
  overbreak_tolerance: Margin,
  pay_limit: Margin,
  max_gap: Gap,
  price: Price,
} where overbreak_tolerance <= pay_limit, "pay_limit can't be less than overbreak_tolerance"

fn add_rock_class(
  caller: SignedIn<Text>,
  request: Request,
  tunnel: Str,
  new: NewRockClass,
) -> Response {
  NewRockClass { name, underbreak_tolerance, overbreak_tolerance, pay_limit, max_gap, price } = new
  class = RockClass { underbreak_tolerance, overbreak_tolerance, pay_limit, max_gap, price }
  database.write(request, caller, (state, tx) => {
    _ = access.writer(state, tx, tunnel, :design)
    if state.rock_classes.has((tunnel, name)) { fail name_taken() }
    state.rock_classes.insert((tunnel, name), Private(tunnel, class))
    Created(new).respond()
  })
}

fn list_rock_classes(
  caller: SignedIn<Text>,
  request: Request,
  tunnel: Str,
  wanted: Wanted,
) -> Listing<NamedRockClass> {
  database.read(request, state => {
    viewer = access.viewer(state, caller, tunnel)
    rows = state.rock_classes.all().under(tunnel)
    listing(rows.page<NamedRockClass>(wanted.cursor, wanted.limit, ((_, name), stored) => {
      NamedRockClass { name, terms: format.Flat(viewer.open(stored)) }
    }))
  })
}

data StretchBody is Json { from: Chainage, to: Chainage, outline: Name, rock_class: Name }

// A stretch takes the place of whatever it overlaps, as when the rock turns out worse than planned.
fn add_stretch(
  caller: SignedIn<Text>,
  request: Request,
  tunnel: Str,
  new: StretchBody,
) -> Response {
  database.write(request, caller, (state, tx) => {
    viewer = access.writer(state, tx, tunnel, :design)
    StretchBody { from, to, outline, rock_class } = new
    check_range(from, to)
    error.check(state.outlines.has((tunnel, outline)), "no such outline", code: "no_outline")
    has_class = state.rock_classes.has((tunnel, rock_class))
    error.check(has_class, "no such rock class", code: "no_rock_class")

    number = state.stretches.count_under(tunnel) + 1
    state.stretches.insert((tunnel, number), Private(tunnel, Design { outline, rock_class }))
    laid = viewer.coverage(state.layouts).laid_with(Piece { from, to, number })
    state.layouts.put(tunnel, Private(tunnel, laid))
    Created(new).respond()
  })
}

data Stretches is Json { items: List<StretchBody> }

fn list_stretches(caller: SignedIn<Text>, request: Request, tunnel: Str) -> Stretches {
  database.read(request, state => {
    viewer = access.viewer(state, caller, tunnel)
    items = layout.stretches(state, viewer).map(stretch => {
      Design { outline, rock_class } = stretch.design
      StretchBody { from: stretch.from, to: stretch.to, outline, rock_class }
    })

    Stretches { items }
  })
}
