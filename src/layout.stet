// Looking up a tunnel's design.
import ./access { Viewer }
import ./coverage { Coverage }
import ./state { Design, State }
import ./units { Chainage }

pub data Stretch { from: Chainage, to: Chainage, design: Design }

// Which of the stretches that were ever added applies to each length.
pub fn of(state: State, viewer: Viewer) -> Coverage {
  viewer.open(state.layouts.get(viewer.tunnel()) else return Coverage())
}

// The stretches that apply to these lengths, in order along the tunnel.
pub fn stretches(state: State, viewer: Viewer, lengths: Coverage) -> List<Stretch> {
  lengths.pieces.map(piece => {
    stored = state.stretches.get((viewer.tunnel(), piece.number)) else panic("stretches stay")
    Stretch { from: piece.from, to: piece.to, design: viewer.open(stored) }
  })
}
