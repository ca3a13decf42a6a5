// What some lengths come to, in centimes, if each is priced by its survey. That depends only on the
// survey that each millimetre has, and not on how the lengths are cut up. None of this runs.
import ./coverage { Coverage, Number, Piece, covers, number_at }
import ./invariants { opened }
import ./pricing
import ./state { Surveys }
import ./units { Chainage, first_chainage, last_chainage }

pub spec fn of(surveys: Surveys, tunnel: Str, lengths: Coverage) -> Int {
  opaque
  lengths.pieces.sum(piece => of_piece(surveys, tunnel, piece))
}

pub spec fn of_piece(surveys: Surveys, tunnel: Str, piece: Piece) -> Int {
  running(surveys, tunnel, piece.number, piece.to)
    - running(surveys, tunnel, piece.number, piece.from)
}

spec fn running(surveys: Surveys, tunnel: Str, number: Int, place: Chainage) -> Int {
  opaque
  if not (1 <= number <= Int.max_value()) { return 0 }
  survey = opened(surveys.row((tunnel, number))) else return 0
  pricing.running_amount(survey.stations, survey.price, place)
}

// What the part before `end` comes to.
spec fn up_to(surveys: Surveys, tunnel: Str, pieces: [Piece], end: Chainage) -> Int {
  last = pieces.last() else return 0
  up_to(surveys, tunnel, pieces[..pieces.size - 1], end)
    + running(surveys, tunnel, last.number, min(last.to, end))
    - running(surveys, tunnel, last.number, min(last.from, end))
}

proof fn at_the_ends(surveys: Surveys, tunnel: Str, pieces: [Piece]) {
  claim up_to(surveys, tunnel, pieces, first_chainage) == 0
  claim up_to(surveys, tunnel, pieces, last_chainage)
    == pieces.sum(piece => of_piece(surveys, tunnel, piece))

  if pieces.size > 0 { at_the_ends(surveys, tunnel, pieces[..pieces.size - 1]) }
}

// A millimetre adds what its own survey pays for it.
proof fn one_millimetre(
  surveys: Surveys,
  tunnel: Str,
  pieces: [Piece],
  place: Chainage,
  end: Chainage,
) {
  require end.units == place.units + 1, pieces.count(piece => covers(piece, place)) <= 1

  spec number = number_at(pieces, place)
  claim up_to(surveys, tunnel, pieces, end) - up_to(surveys, tunnel, pieces, place)
    == running(surveys, tunnel, number, end) - running(surveys, tunnel, number, place)
  claim if pieces.count(piece => covers(piece, place)) == 0 { number == 0 }

  if pieces.size > 0 {
    one_millimetre(surveys, tunnel, pieces[..pieces.size - 1], place, end)
  }
}

// Whether `a` and `b` have the same two surveys as `c` and `d` at each place, in either order.
pub spec fn are_alike(a: Coverage, b: Coverage, c: Coverage, d: Coverage) -> Bool {
  every place: Chainage {
    (w, x) = (number_at(a.pieces, place), number_at(b.pieces, place))
    (y, z) = (number_at(c.pieces, place), number_at(d.pieces, place))
    (w == y and x == z) or (w == z and x == y)
  }
}

proof fn alike_up_to(
  surveys: Surveys,
  tunnel: Str,
  a: Coverage,
  b: Coverage,
  c: Coverage,
  d: Coverage,
  end: Chainage,
) {
  require are_alike(a, b, c, d)
  claim up_to(surveys, tunnel, a.pieces, end) + up_to(surveys, tunnel, b.pieces, end)
    == up_to(surveys, tunnel, c.pieces, end) + up_to(surveys, tunnel, d.pieces, end)
  decreases end.units - first_chainage.units

  // Both sides start from nothing, and each millimetre adds the same to both.
  if end == first_chainage {
    at_the_ends(surveys, tunnel, a.pieces)
    at_the_ends(surveys, tunnel, b.pieces)
    at_the_ends(surveys, tunnel, c.pieces)
    at_the_ends(surveys, tunnel, d.pieces)
  } else {
    place: Chainage = end - 0.001
    alike_up_to(surveys, tunnel, a, b, c, d, place)
    next_millimetre(surveys, tunnel, a, place, end)
    next_millimetre(surveys, tunnel, b, place, end)
    next_millimetre(surveys, tunnel, c, place, end)
    next_millimetre(surveys, tunnel, d, place, end)
  }
}

proof fn next_millimetre(
  surveys: Surveys,
  tunnel: Str,
  lengths: Coverage,
  place: Chainage,
  end: Chainage,
) {
  require end.units == place.units + 1

  spec number = number_at(lengths.pieces, place)
  claim up_to(surveys, tunnel, lengths.pieces, end) - up_to(surveys, tunnel, lengths.pieces, place)
    == running(surveys, tunnel, number, end) - running(surveys, tunnel, number, place)

  coverage.covers_once(lengths, place)
  one_millimetre(surveys, tunnel, lengths.pieces, place, end)
}

pub proof fn alike_are_equal(
  surveys: Surveys,
  tunnel: Str,
  a: Coverage,
  b: Coverage,
  c: Coverage,
  d: Coverage,
) {
  require are_alike(a, b, c, d)
  claim of(surveys, tunnel, a) + of(surveys, tunnel, b)
    == of(surveys, tunnel, c) + of(surveys, tunnel, d)

  // Each of the four comes to what it does up to the last chainage.
  alike_up_to(surveys, tunnel, a, b, c, d, last_chainage)
  at_the_ends(surveys, tunnel, a.pieces)
  at_the_ends(surveys, tunnel, b.pieces)
  at_the_ends(surveys, tunnel, c.pieces)
  at_the_ends(surveys, tunnel, d.pieces)
}

// Other surveys make no difference.
pub proof fn stays(before: Surveys, after: Surveys, tunnel: Str, lengths: Coverage) {
  require every number: Number, place: Chainage {
    if number_at(lengths.pieces, place) == number {
      identical(after.row((tunnel, number)), before.row((tunnel, number)))
    }
  }

  claim of(after, tunnel, lengths) == of(before, tunnel, lengths)

  prove every i, piece in lengths.pieces {
    number_at(lengths.pieces, piece.from) == piece.number
  } by {
    coverage.piece_applies(lengths, i, piece.from)
  }

  prove every piece in lengths.pieces {
    of_piece(after, tunnel, piece) == of_piece(before, tunnel, piece)
  }
}
