// The areas of one cross-section. Each bit of the plane is sorted by where it lies and added to its
// own total. No area is found by subtracting another, so none can cancel another.
part proofs/areas

import json { Json }
import vectors { vec2 }
import ./outline { Outline }
import ./plane { Vector }
import ./region { Region }
import ./rock_class { RockClass }
import ./units { Area, SquareMetres }

// What's reported both as areas and as volumes.
pub data Quantities<T> {
  excavated: T,
  underbreak: T,        // rock inside the outline, however shallow
  tolerated_excess: T,  // excavated from the outline to the overbreak tolerance
  paid_excess: T,       // from there to the pay limit
  unpaid_excess: T,     // past the pay limit
}

pub Quantities<T: Json> is Json

// From the middle of the tunnel outward. The core is where no rock may be left.
type Band = core | inner | tolerated | paid | unpaid

// An outline with a rock class's bands around it.
pub type Template {
  pub readonly outline: Outline,
  pub readonly inside: Region,
  near_underbreak: Region,
  near_overbreak: Region,
  near_pay_limit: Region,
}

pub fn Template.new(take outline: Outline, class: RockClass) -> Template {
  inside = Region.of([outline.polygon])

  // Depths are judged in whole millimetres, so the core begins one past the tolerance.
  near_underbreak = Region.of(outline.border(F64(class.underbreak_tolerance.units + 1)))
  near_overbreak = Region.of(outline.border(F64(class.overbreak_tolerance.units)))
  near_pay_limit = Region.of(outline.border(F64(class.pay_limit.units)))
  Template { outline, inside, near_underbreak, near_overbreak, near_pay_limit }
}

fn Template.band_at(self, row: Int, x: Int) -> Band {
  if @inside.has(row, x) {
    return if @near_underbreak.has(row, x) { :inner } else { :core }
  }

  if @near_overbreak.has(row, x) { return :tolerated }
  if @near_pay_limit.has(row, x) { :paid } else { :unpaid }
}

// Part of a row that's all in one band, and is all rock or all open.
data Cell { row: Int, x: Int, width: Size, band: Band, is_open: Bool }

fn Cell.middle(self) -> Vector { vec2((F64(@x) + F64(@width) / 2) / 1000, F64(@row) + 0.5) }

// In cells of one micrometre by one row.
type Totals {
  excavated: Int = 0,
  underbreak: Int = 0,
  tolerated: Int = 0,
  paid: Int = 0,
  unpaid: Int = 0,
  rock_in_core: Int = 0,
  core_rock: List<Vector> = [],  // where that is
}
  claim @rock_in_core >= 0 and @core_rock.is_empty() == (@rock_in_core == 0)

fn Totals.add(edit self, cell: Cell) {
  spec is_designed = cell.band is :core | :inner

  // Rock inside the outline always counts in full, and nothing else changes that total.
  claim @underbreak
    == old @underbreak + if is_designed and not cell.is_open { cell.width } else { 0 }

  // Excess counts once, and is paid only in the paid band.
  claim @tolerated + @paid + @unpaid
    == old @tolerated
      + old @paid
      + old @unpaid
      + if cell.is_open and not is_designed { cell.width } else { 0 }
  claim @paid == old @paid + if cell.is_open and cell.band is :paid { cell.width } else { 0 }

  if cell.is_open {
    @excavated += cell.width
    match cell.band {
      :core | :inner => {}
      :tolerated => @tolerated += cell.width
      :paid => @paid += cell.width
      :unpaid => @unpaid += cell.width
    }
  } else if cell.band is :core | :inner {
    @underbreak += cell.width
    if cell.band is :core and cell.width > 0 {
      @rock_in_core += cell.width
      @core_rock.push(cell.middle())
    }
  }
}

// Cuts a row wherever any of the regions begins or ends, and adds each cell.
fn Totals.add_row(edit self, template: Template, opening: Region, row: Int, edit cuts: List<Int>) {
  claim every kind: Kind {
    @of(kind) == (old self).of(kind) + in_row(kind, template, opening, row)
  }

  cuts.clear()
  cuts.extend(opening.boundaries(row))
  cuts.extend(template.inside.boundaries(row))
  cuts.extend(template.near_underbreak.boundaries(row))
  cuts.extend(template.near_overbreak.boundaries(row))
  cuts.extend(template.near_pay_limit.boundaries(row))
  cuts.sort()
  for i in 1..cuts.size {
    invariant every kind: Kind {
      @of(kind)
        == (old self).of(kind)
          + if cuts.is_empty() {
            0
          } else {
            in_part(kind, template, opening, row, cuts[0], cuts[i - 1])
          }
    }

    x = cuts[i - 1]
    prove every kind: Kind {
      in_part(kind, template, opening, row, cuts[0], cuts[i])
        == in_part(kind, template, opening, row, cuts[0], x)
          + if is_kind(kind, template, opening, row, x) { cuts[i] - x } else { 0 }
    } by {
      next_cell(kind, template, opening, row, cuts, i)
    }

    (band, is_open) = (template.band_at(row, x), opening.has(row, x))
    @add(Cell { row, x, width: cuts[i] - x, band, is_open })
  }

  prove every kind: Kind {
    in_row(kind, template, opening, row)
      == if cuts.is_empty() {
        0
      } else {
        in_part(kind, template, opening, row, cuts[0], cuts[cuts.size - 1])
      }
  } by {
    nothing_beyond_cuts(kind, template, opening, row, cuts)
  }
}

// `core_rock` has a place in each row's pieces of rock in the core, from the bottom up.
pub data Comparison { areas: Quantities<Area>, core_rock: List<Vector> }

// Compares the opening that was excavated with the design.
pub fn Template.compare(self, opening: Region) -> Comparison {
  // Each area is all that's of its kind, and nothing is taken off it.
  claim result.areas.excavated.units == area_of(:excavated, self, opening)
  claim result.areas.underbreak.units == area_of(:underbreak, self, opening)
  claim result.areas.tolerated_excess.units == area_of(:tolerated, self, opening)
  claim result.areas.paid_excess.units == area_of(:paid, self, opening)
  claim result.areas.unpaid_excess.units == area_of(:unpaid, self, opening)

  // The least bit of rock in the core is found, however much excess there is elsewhere.
  claim result.core_rock.is_empty() == (in_all(:rock_in_core, self, opening) == 0)

  var totals = Totals {}, cuts = List<Int>()
  (bottom, top) = (min(opening.bottom, @inside.bottom), max(opening.top(), @inside.top()))
  for row in bottom..top { totals.add_row(self, opening, row, edit cuts) }

  prove every kind: Kind { totals.of(kind) == in_all(kind, self, opening) } by {
    nothing_beyond_rows(kind, self, opening, bottom, top)
  }

  areas = Quantities {
    excavated: rounded(totals.excavated),
    underbreak: rounded(totals.underbreak),
    tolerated_excess: rounded(totals.tolerated),
    paid_excess: rounded(totals.paid),
    unpaid_excess: rounded(totals.unpaid),
  }

  Comparison { areas, core_rock: totals.core_rock }
}

fn rounded(cells: Int) -> Area { SquareMetres.units((cells + 500_000) / 1_000_000) }

// ## What the claims mean

type Kind = excavated | underbreak | tolerated | paid | unpaid | rock_in_core

// Whether the micrometre of this row that begins at x counts toward a total.
spec fn is_kind(kind: Kind, template: Template, opening: Region, row: Int, x: Int) -> Bool {
  (is_open, is_designed) = (opening.holds(row, x), template.inside.holds(row, x))
  is_excess = is_open and not is_designed
  is_tolerated = template.near_overbreak.holds(row, x)
  match kind {
    :excavated => is_open
    :underbreak => is_designed and not is_open
    :tolerated => is_excess and is_tolerated
    :paid => is_excess and not is_tolerated and template.near_pay_limit.holds(row, x)
    :unpaid => is_excess and not is_tolerated and not template.near_pay_limit.holds(row, x)
    :rock_in_core => is_designed and not is_open and not template.near_underbreak.holds(row, x)
  }
}

spec fn in_part(
  kind: Kind,
  template: Template,
  opening: Region,
  row: Int,
  from: Int,
  to: Int,
) -> Int {
  opaque

  claim result >= 0

  range_list(from, to).count(x => is_kind(kind, template, opening, row, x))
}

spec fn in_row(kind: Kind, template: Template, opening: Region, row: Int) -> Int {
  in_part(kind, template, opening, row, Int.min_value(), Int.max_value())
}

spec fn in_rows(kind: Kind, template: Template, opening: Region, bottom: Int, top: Int) -> Int {
  range_list(bottom, top).sum(row => in_row(kind, template, opening, row))
}

spec fn in_all(kind: Kind, template: Template, opening: Region) -> Int {
  in_rows(kind, template, opening, Int.min_value(), Int.max_value())
}

// In thousandths of a square metre, rounded half up.
spec fn area_of(kind: Kind, template: Template, opening: Region) -> Int {
  (in_all(kind, template, opening) + 500_000) / 1_000_000
}

// Two openings that are the same inside the outline have the same underbreak and the same rock in
// the core, whatever either of them has outside it.
pub proof fn excess_cancels_nothing(template: Template, one: Region, other: Region) {
  require every row: Int, x: Int {
    if template.inside.holds(row, x) { one.holds(row, x) == other.holds(row, x) }
  }

  claim if template.compare(one) returns first and template.compare(other) returns second {
    first.areas.underbreak == second.areas.underbreak
      and first.core_rock.is_empty() == second.core_rock.is_empty()
  }

  same_rock(:underbreak, template, one, other)
  same_rock(:rock_in_core, template, one, other)
}
