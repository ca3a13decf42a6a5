type Place = Int where 0 <= it <= 12

fn piece(from: Int, to: Int, number: Number) -> Piece {
  Piece { from: Chainage(from), to: Chainage(to), number }
}

test "a higher number splits a lower one, whichever is laid first" {
  (long, short) = (piece(0, 10, 1), piece(4, 6, 2))
  expected: List<Piece> = [piece(0, 4, 1), short, piece(6, 10, 1)]
  expect Coverage().laid_with(long).laid_with(short).pieces == expected
  expect Coverage().laid_with(short).laid_with(long).pieces == expected
}

test "it matches painting each metre" (strokes: List<(Place, Place, u8)>, from: Place, to: Place) {
  var coverage = Coverage(), painted = [0; 12]
  for (start, end, colour) in strokes {
    if start >= end { continue }
    coverage = coverage.laid_with(piece(start, end, Int(colour) + 1))
    for metre in start..end { painted[metre] = max(painted[metre], Int(colour) + 1) }
  }

  pieces = coverage.between(Chainage(from), Chainage(to)).pieces
  for metre in 0..12 {
    found = pieces.filter(it => it.from <= Chainage(metre) < it.to).map(it => Int(it.number))
    expect found == if from <= metre < to and painted[metre] > 0 { [painted[metre]] } else { [] }
  }
}
