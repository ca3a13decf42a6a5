// What the contract says about one class of rock.
import json
import ./units { Francs, Metres }

// A distance from the outline.
pub type Margin = Metres where 0 <= it <= 5

// What a new class may tolerate. With much more, an outline could pass without being dug.
pub type UnderbreakTolerance = Metres where 0 <= it <= 0.1, "must be 0 to 0.1, in metres"

pub type Gap = Metres where 0 < it <= 100
pub type Price = Francs where 0 <= it <= 100_000

pub data RockClass {
  underbreak_tolerance: Margin,  // how far rock may reach into the outline
  overbreak_tolerance: Margin,   // Excess this close to the outline is included in the base price.
  pay_limit: Margin,             // Excess past this is at the contractor's expense.
  max_gap: Gap,                  // between neighbouring measured points
  price: Price,                  // for a cubic metre between overbreak_tolerance and pay_limit
} where overbreak_tolerance <= pay_limit, "pay_limit can't be less than overbreak_tolerance"

pub RockClass is json.Json
