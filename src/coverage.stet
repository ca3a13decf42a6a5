// Which of several numbered things applies to each length of a tunnel, where a higher number takes
// the place of a lower one. That's how stretches of design replace each other, and accepted
// surveys.
import server/store
import ./units { Chainage, first_chainage, last_chainage }

pub type Number = Int where it >= 1

// A length of tunnel, which includes `from` but not `to`.
pub data Piece { from: Chainage, to: Chainage, number: Number } where from < to

pub type Coverage { pub readonly pieces: List<Piece> = [] }
  claim every i in 1..@pieces.size { @pieces[i - 1].to <= @pieces[i].from }

pub Coverage is store.Row
pub Coverage is Equal

pub fn Coverage.new() -> Coverage {
  claim result.pieces.is_empty()

  Coverage {}
}

pub spec fn covers(piece: Piece, place: Chainage) -> Bool { piece.from <= place < piece.to }

// The number that applies at a place, or 0 for none.
pub spec fn number_at(pieces: [Piece], place: Chainage) -> Int {
  pieces.sum(piece => if covers(piece, place) { piece.number } else { 0 })
}

// No place is in two pieces.
pub proof fn covers_once(coverage: Coverage, place: Chainage) {
  claim coverage.pieces.count(piece => covers(piece, place)) <= 1
}

pub proof fn piece_applies(coverage: Coverage, i: Int, place: Chainage) {
  require 0 <= i < coverage.pieces.size
  claim if covers(coverage.pieces[i], place) {
    number_at(coverage.pieces, place) == coverage.pieces[i].number
  }
}

pub proof fn has_piece(coverage: Coverage, place: Chainage) {
  claim if number_at(coverage.pieces, place) >= 1 {
    any piece in coverage.pieces {
      covers(piece, place) and piece.number == number_at(coverage.pieces, place)
    }
  }

  prove every i, piece in coverage.pieces {
    if covers(piece, place) { number_at(coverage.pieces, place) == piece.number }
  } by {
    piece_applies(coverage, i, place)
  }
}

// Adds a piece at the end, unless it would have no length.
fn Coverage.append(edit self, from: Chainage, to: Chainage, number: Number) {
  proved require from >= to or (@pieces.last()?.to else from) <= from
  claim @pieces == if from < to { old @pieces + [Piece { from, to, number }] } else { old @pieces }

  if from < to { @pieces.push(Piece { from, to, number }) }
}

// Lays a new piece over those with lower numbers, and under those with higher ones.
pub fn Coverage.laid_with(self, new: Piece) -> Coverage {
  claim every place: Chainage {
    number_at(result.pieces, place) == max(number_at(@pieces, place), number_at([new], place))
  }

  var laid = Coverage(), rest: Chainage = new.from  // `new` is still to be laid from `rest` on.
  for piece in @pieces {
    if piece.number >= new.number {
      laid.append(rest, min(piece.from, new.to), new.number)
      laid.append(piece.from, piece.to, piece.number)
      rest = max(rest, piece.to)
    } else {
      laid.append(piece.from, min(piece.to, new.from), piece.number)
      if piece.to > new.to {
        laid.append(rest, new.to, new.number)
        laid.append(max(piece.from, new.to), piece.to, piece.number)
        rest = piece.to
      }
    }
  }

  laid.append(rest, new.to, new.number)
  laid
}

// The part that's between two places.
pub fn Coverage.between(self, from: Chainage, to: Chainage) -> Coverage {
  claim every place: Chainage {
    number_at(result.pieces, place)
      == if from <= place < to { number_at(@pieces, place) } else { 0 }
  }

  var part = Coverage()
  for piece in @pieces {
    part.append(max(piece.from, from), min(piece.to, to), piece.number)
  }

  part
}

// The pieces that pass a test.
pub fn Coverage.filter(self, keeps: fn(Piece) -> Bool) -> Coverage {
  Coverage { pieces: @pieces.filter(keeps) }
}

// Whether one of its pieces has this one's number, and all of its length.
pub fn Coverage.includes(self, part: Piece) -> Bool {
  claim if result { is_included(part, self) }

  at = @pieces.partition_point(it => it.to < part.to)
  piece = @pieces.get(at) else return false
  piece.number == part.number and piece.from <= part.from and part.to <= piece.to
}

pub spec fn is_included(part: Piece, whole: Coverage) -> Bool {
  every place: Chainage {
    if covers(part, place) { number_at(whole.pieces, place) == part.number }
  }
}

pub proof fn pieces_apply(coverage: Coverage) {
  claim every piece in coverage.pieces { is_included(piece, coverage) }
}

// ## Comparing two coverages

// Whether adjoining lengths with the same number are always one piece.
pub spec fn is_joined(pieces: [Piece]) -> Bool {
  every i in 1..pieces.size {
    pieces[i - 1].to < pieces[i].from or pieces[i - 1].number != pieces[i].number
  }
}

// The lengths where `other` has another number, or none.
pub fn Coverage.unlike(self, other: Coverage) -> Coverage {
  claim is_unlike(result, self, other) and is_joined(result.pieces)

  @combined_with(other, (own, others) => if own == others { 0 } else { own })
}

pub spec fn is_unlike(part: Coverage, whole: Coverage, other: Coverage) -> Bool {
  every place: Chainage {
    own = number_at(whole.pieces, place)
    number_at(part.pieces, place) == if own == number_at(other.pieces, place) { 0 } else { own }
  }
}

// Gives each length that `new` covers its number from there, whether that's higher or lower.
pub fn Coverage.updated_by(self, new: Coverage) -> Coverage {
  claim every place: Chainage {
    update = number_at(new.pieces, place)
    number_at(result.pieces, place) == if update == 0 { number_at(@pieces, place) } else { update }
  }

  @combined_with(new, (own, update) => if update == 0 { own } else { update })
}

// Goes once along the tunnel, and chooses each length's number from the two that apply there. For
// `choose`, 0 stands for none.
fn Coverage.combined_with(self, other: Coverage, choose: pure fn(Int, Int) -> Int) -> Coverage {
  claim is_joined(result.pieces)
  claim every place: Chainage {
    number = number_at(result.pieces, place)
    if place < last_chainage { is_chosen(number, self, other, place, choose) } else { number == 0 }
  }

  var combined = Coverage(), from: Chainage = first_chainage, own_next = 0, other_next = 0
  while from < last_chainage {
    invariant every place: Chainage {
      number = number_at(combined.pieces, place)
      if place < from { is_chosen(number, self, other, place, choose) } else { number == 0 }
    }

    (own, own_end) = @run_from(from, own_next)
    (others, other_end) = other.run_from(from, other_next)
    to: Chainage = min(own_end, other_end)
    if Number.of(choose(own, others)) is some(number) { combined.join(Piece { from, to, number }) }
    if @pieces.get(own_next)?.to == to { own_next += 1 }
    if other.pieces.get(other_next)?.to == to { other_next += 1 }
    from = to
  }

  combined
}

spec fn is_chosen(
  number: Int,
  first: Coverage,
  second: Coverage,
  place: Chainage,
  choose: pure fn(Int, Int) -> Int,
) -> Bool {
  (a, b) = (number_at(first.pieces, place), number_at(second.pieces, place))
  0 <= a <= Int.max_value() and 0 <= b <= Int.max_value() and number == max(choose(a, b), 0)
}

// Whether `next` is the position of the first piece that ends after a place.
spec fn is_next(coverage: Coverage, next: Int, place: Chainage) -> Bool {
  0 <= next <= coverage.pieces.size
    and (next == 0 or coverage.pieces[next - 1].to <= place)
    and (next == coverage.pieces.size or place < coverage.pieces[next].to)
}

// The number that applies at `from`, or 0, and where that piece or gap ends.
fn Coverage.run_from(self, from: Chainage, next: Int) -> (Int, Chainage) {
  proved require is_next(self, next, from)
  claim every place: Chainage {
    if from <= place < result.1 { number_at(@pieces, place) == result.0 }
  }

  piece = @pieces.get(next) else return (0, last_chainage)
  if from < piece.from { (0, piece.from) } else { (piece.number, piece.to) }
}

// Adds a piece at the end, as part of the last one if it carries that on.
fn Coverage.join(edit self, new: Piece) {
  proved require is_joined(@pieces) and (@pieces.last()?.to else new.from) <= new.from
  claim is_joined(@pieces) and @pieces.last()?.to == new.to
  claim every place: Chainage {
    number_at(@pieces, place) == number_at(old @pieces, place) + number_at([new], place)
  }

  if @pieces.last() is some(last) and last.to == new.from and last.number == new.number {
    @pieces[@pieces.size - 1] = Piece { ..new, from: last.from }
  } else {
    @pieces.push(new)
  }
}
