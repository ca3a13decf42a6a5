// The quantities that the API speaks of. All of them are exact decimals.
import json { Json }

pub type Metres = Decimal(3)  // so `units` are millimetres
pub type SquareMetres = Decimal(3)
pub type CubicMetres = Decimal(3)
pub type Francs = Decimal(2)

// How far a cross-section may reach from the tunnel's axis, sideways or vertically.
pub const reach: Metres = 50

pub type Coordinate = Metres where -reach <= it <= reach

// A place in a cross-section. x is to the right of the tunnel's axis, and y is above it.
pub data Point { x: Coordinate, y: Coordinate }
pub Point is Json

pub const first_chainage: Metres = -1_000_000
pub const last_chainage: Metres = 1_000_000

// A position along the tunnel.
pub type Chainage = Metres where first_chainage <= it <= last_chainage

// No cross-section within `reach` is larger.
pub type Area = SquareMetres where 0 <= it <= 10_000
