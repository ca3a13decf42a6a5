// Which of several numbered things applies to each length of a tunnel, where a higher number takes
// the place of a lower one. That's how stretches of design replace each other, and accepted
// surveys.
import server/store
import ./units { Chainage }

pub type Number = Int where it >= 1

// A length of tunnel, which includes `from` but not `to`.
pub data Piece { from: Chainage, to: Chainage, number: Number } where from < to

pub type Coverage { pub readonly pieces: List<Piece> = [] }
  claim every i in 1..@pieces.size { @pieces[i - 1].to <= @pieces[i].from }

pub Coverage is store.Row
pub Coverage is Equal

pub fn Coverage.new() -> Coverage {
  claim result.pieces.is_empty()

  Coverage {}
}

pub spec fn covers(piece: Piece, place: Chainage) -> Bool { piece.from <= place < piece.to }

// The number that applies at a place, or 0 for none.
pub spec fn number_at(pieces: [Piece], place: Chainage) -> Int {
  pieces.sum(piece => if covers(piece, place) { piece.number } else { 0 })
}

// No place is in two pieces.
pub proof fn covers_once(coverage: Coverage, place: Chainage) {
  claim coverage.pieces.count(piece => covers(piece, place)) <= 1
}

pub proof fn piece_applies(coverage: Coverage, i: Int, place: Chainage) {
  require 0 <= i < coverage.pieces.size
  claim if covers(coverage.pieces[i], place) {
    number_at(coverage.pieces, place) == coverage.pieces[i].number
  }
}

pub proof fn has_piece(coverage: Coverage, place: Chainage) {
  claim if number_at(coverage.pieces, place) >= 1 {
    any piece in coverage.pieces {
      covers(piece, place) and piece.number == number_at(coverage.pieces, place)
    }
  }

  prove every i, piece in coverage.pieces {
    if covers(piece, place) { number_at(coverage.pieces, place) == piece.number }
  } by {
    piece_applies(coverage, i, place)
  }
}

// Adds a piece at the end, unless it would have no length.
fn Coverage.append(edit self, from: Chainage, to: Chainage, number: Number) {
  proved require from >= to or (@pieces.last()?.to else from) <= from
  claim @pieces == if from < to { old @pieces + [Piece { from, to, number }] } else { old @pieces }

  if from < to { @pieces.push(Piece { from, to, number }) }
}

// Lays a new piece over those with lower numbers, and under those with higher ones.
pub fn Coverage.laid_with(self, new: Piece) -> Coverage {
  claim every place: Chainage {
    number_at(result.pieces, place) == max(number_at(@pieces, place), number_at([new], place))
  }

  var laid = Coverage(), rest: Chainage = new.from  // `new` is still to be laid from `rest` on.
  for piece in @pieces {
    if piece.number >= new.number {
      laid.append(rest, min(piece.from, new.to), new.number)
      laid.append(piece.from, piece.to, piece.number)
      rest = max(rest, piece.to)
    } else {
      laid.append(piece.from, min(piece.to, new.from), piece.number)
      if piece.to > new.to {
        laid.append(rest, new.to, new.number)
        laid.append(max(piece.from, new.to), piece.to, piece.number)
        rest = piece.to
      }
    }
  }

  laid.append(rest, new.to, new.number)
  laid
}

// The part that's between two places.
pub fn Coverage.between(self, from: Chainage, to: Chainage) -> Coverage {
  claim every place: Chainage {
    number_at(result.pieces, place)
      == if from <= place < to { number_at(@pieces, place) } else { 0 }
  }

  var part = Coverage()
  for piece in @pieces {
    part.append(max(piece.from, from), min(piece.to, to), piece.number)
  }

  part
}
