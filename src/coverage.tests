type Place = Int where 0 <= it <= 12

fn piece(from: Int, to: Int, number: Number) -> Piece {
  Piece { from: Chainage(from), to: Chainage(to), number }
}

test "a higher number splits a lower one, whichever is laid first" {
  (long, short) = (piece(0, 10, 1), piece(4, 6, 2))
  expected: List<Piece> = [piece(0, 4, 1), short, piece(6, 10, 1)]
  expect Coverage().laid_with(long).laid_with(short).pieces == expected
  expect Coverage().laid_with(short).laid_with(long).pieces == expected
}

test "it matches painting each metre" (strokes: List<(Place, Place, u8)>, from: Place, to: Place) {
  var coverage = Coverage(), painted = [0; 12]
  for (start, end, colour) in strokes {
    if start >= end { continue }
    coverage = coverage.laid_with(piece(start, end, Int(colour) + 1))
    for metre in start..end { painted[metre] = max(painted[metre], Int(colour) + 1) }
  }

  pieces = coverage.between(Chainage(from), Chainage(to)).pieces
  for metre in 0..12 {
    found = pieces.filter(it => it.from <= Chainage(metre) < it.to).map(it => Int(it.number))
    expect found == if from <= metre < to and painted[metre] > 0 { [painted[metre]] } else { [] }
  }
}

type Colour = Int where 0 <= it <= 2

// One piece for each metre whose colour isn't 0.
fn by_metre(colours: [Colour; 6]) -> Coverage {
  var coverage = Coverage()
  for metre, colour in colours {
    if colour > 0 {
      coverage = coverage.laid_with(piece(metre, metre + 1, colour))
    }
  }

  coverage
}

// One piece for each run of a colour other than 0.
fn runs(colour: fn(Int) -> Int) -> List<Piece> {
  metres = List.filled_by(6, metre => metre)
  metres.chunks_by(metre => colour(metre)).filter_map(run => {
    piece(run[0], run[0] + run.size, try Number.of(colour(run[0])))
  })
}

test "comparing and updating match each metre" (own: [Colour; 6], other: [Colour; 6]) {
  expect by_metre(own).unlike(by_metre(other)).pieces
    == runs(at => if own[at] != other[at] { own[at] } else { 0 })
  expect by_metre(own).updated_by(by_metre(other)).pieces
    == runs(at => if other[at] > 0 { other[at] } else { own[at] })
}

test "a length is included if each of its metres has its number" (colours: [Colour; 6]) {
  coverage = Coverage().updated_by(by_metre(colours))
  for from in 0..6 {
    for to in from + 1..=6 {
      expect coverage.includes(piece(from, to, 1)) == colours[from..to].all(it => it == 1)
    }
  }
}

test "comparing reaches both ends of the longest tunnel" {
  whole = Coverage().laid_with(piece(-1_000_000, 1_000_000, 1))
  expect whole.unlike(Coverage()) == whole and Coverage().updated_by(whole) == whole
}
