// The rows that the tables hold.
part of state

pub type Name = Text
  where not it.is_blank() and it.char_count() <= 80, "must have 1 to 80 characters"

pub data Tunnel { name: Name }

// A member's job in one tunnel. An observer only reads.
pub type Role = engineer | crew | observer
pub Role is Json

// An outline and a rock class, by name.
pub data Design { outline: Name, rock_class: Name }
pub Design is Json

// Where two stretches meet, which of them is meant.
pub type Side = before | after
pub Side is Json

// Who did something, by member id, and when.
pub data Signature { by: Text, at: Moment }
pub Signature is Json

// A measured section's verdict. It passes if it has no faults.
pub data Section {
  chainage: Chainage,
  design: Design,
  faults: List<Fault>,
  areas: Quantities<Area>,
  submitted: Signature,

  // Both are none for a section that was sent. They differ once one is reassessed a second time.
  reassessed_from: Text? = none,
  original: Text? = none,  // the section that its points were sent as

  // The side that it belongs to: if two different designs met at its chainage, the one that judged
  // it. Sections that were stored before this field have none.
  side: Side? = none,
}

pub Section is Json {
  writes_null = true
  skip original
  skip side
}

pub Section is store.Row

// The id that its points were first sent under, which tells their age. `id` is its own.
pub fn Section.sent_as(self, id: Str) -> Str {
  // The rules and the route both call this, so only this claim would notice a mistake in it.
  claim result == changes.section_sent_as(self, id)

  @original else id
}

// The bulk of a section, which lists and surveys don't need.
pub data Measurement { points: Points, findings: Findings }

pub data Survey {
  design: Design,
  price: Price,
  stations: Stations,
  failing_sections: List<Text>,
  submitted: Signature,
}

pub fn Survey.from(self) -> Chainage { @stations[0].chainage }
pub fn Survey.to(self) -> Chainage { @stations[@stations.size - 1].chainage }

pub fn Survey.piece(self, number: Number) -> Piece {
  // The rules and the route both call this, so only this claim would notice a mistake in it.
  claim result.number == number
  claim result.from == @stations.first()?.chainage and result.to == @stations.last()?.chainage

  Piece { from: @from(), to: @to(), number }
}

pub data Certificate { figures: Figures, issued: Signature }

// The bulk of a certificate. It's stored as it was priced, so that no later release can change it.
pub data Entries { lines: List<Line>, taken_back: List<Line>, held: List<Line> }
pub Entries is Json

pub fn Entries.amount(self) -> Francs {
  claim result.units == statement.amount_of(@lines) - statement.amount_of(@taken_back)

  @lines.sum(it => it.estimate.value.amount) - @taken_back.sum(it => it.estimate.value.amount)
}
