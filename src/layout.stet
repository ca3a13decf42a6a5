// Looking up a tunnel's design.
import ./access { Viewer }
import ./changes
import ./coverage
import ./outline { Drawing }
import ./rock_class { RockClass }
import ./state { Design, Side, State }
import ./units { Chainage }

pub data Stretch { from: Chainage, to: Chainage, design: Design }

// The stretches that apply, in order along the tunnel.
pub fn stretches(state: State, viewer: Viewer) -> List<Stretch> {
  viewer.coverage(state.layouts).pieces.map(piece => {
    Stretch { from: piece.from, to: piece.to, design: design_of(state, viewer, piece.number) }
  })
}

fn design_of(state: State, viewer: Viewer, stretch: Int) -> Design {
  viewer.open(state.stretches.get((viewer.tunnel(), stretch)) else panic("stretches stay"))
}

pub fn applies_throughout(
  state: State,
  viewer: Viewer,
  design: Design,
  from: Chainage,
  to: Chainage,
) -> Bool {
  claim if result {
    changes.is_designed_as(state, viewer.tunnel(), design, from, to)
  }

  lengths = viewer.coverage(state.layouts)
  var reached: Chainage = from
  for i, piece in lengths.pieces {
    invariant changes.is_designed_as(state, viewer.tunnel(), design, from, reached)

    if piece.from <= reached < min(piece.to, to)
        and design_of(state, viewer, piece.number) == design {
      prove every place: Chainage {
        if coverage.covers(piece, place) {
          coverage.number_at(lengths.pieces, place) == piece.number
        }
      } by {
        coverage.piece_applies(lengths, i, place)
      }

      reached = piece.to
    }
  }

  reached >= to
}

// A design, with what its names stand for.
pub data Terms { design: Design, drawing: Drawing, class: RockClass }

pub fn terms(state: State, viewer: Viewer, design: Design) -> Terms {
  drawing = state.outlines.get((viewer.tunnel(), design.outline)) else panic("outlines stay")
  class = state.rock_classes.get((viewer.tunnel(), design.rock_class)) else panic("classes stay")
  Terms { design, drawing: viewer.open(drawing), class: viewer.open(class) }
}

// Where a section is, the terms that judge it there, and the side that it belongs to, if any.
pub data Placement { chainage: Chainage, terms: Terms, side: Side? }

// It's none if no stretch has the chainage.
pub fn placement(state: State, viewer: Viewer, chainage: Chainage, asked_side: Side) -> Placement? {
  design = try design_at(state, viewer, chainage, asked_side)
  side = if do_designs_meet(state, viewer, chainage) { asked_side } else { none }
  Placement { chainage, terms: terms(state, viewer, design), side }
}

fn design_at(state: State, viewer: Viewer, chainage: Chainage, side: Side) -> Design? {
  touching =
    viewer.coverage(state.layouts).pieces.filter(piece => piece.from <= chainage <= piece.to)
  piece = try match side {
    :before => touching.first()
    :after => touching.last()
  }

  design_of(state, viewer, piece.number)
}

fn do_designs_meet(state: State, viewer: Viewer, chainage: Chainage) -> Bool {
  design_at(state, viewer, chainage, :before) != design_at(state, viewer, chainage, :after)
}
