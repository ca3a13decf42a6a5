// The areas of one cross-section. Each bit of the plane is sorted by where it lies and added to its
// own total. No area is found by subtracting another, so none can cancel another.
import json { Json }
import ./outline { Outline }
import ./region { Region }
import ./rock_class { RockClass }
import ./units { Area, SquareMetres }

// What's reported both as areas and as volumes.
pub data Quantities<T> {
  excavated: T,
  underbreak: T,        // rock inside the outline, however shallow
  tolerated_excess: T,  // excavated from the outline to the overbreak tolerance
  paid_excess: T,       // from there to the pay limit
  unpaid_excess: T,     // past the pay limit
}

pub Quantities<T: Json> is Json

// From the middle of the tunnel outward. The core is where no rock may be left.
type Band = core | inner | tolerated | paid | unpaid

// An outline with a rock class's bands around it.
pub type Template {
  pub readonly outline: Outline,
  pub readonly inside: Region,
  near_underbreak: Region,
  near_overbreak: Region,
  near_pay_limit: Region,
}

pub fn Template.new(take outline: Outline, class: RockClass) -> Template {
  inside = Region.of([outline.polygon])

  // Depths are judged in whole millimetres, so the core begins one past the tolerance.
  near_underbreak = Region.of(outline.border(F64(class.underbreak_tolerance.units + 1)))
  near_overbreak = Region.of(outline.border(F64(class.overbreak_tolerance.units)))
  near_pay_limit = Region.of(outline.border(F64(class.pay_limit.units)))
  Template { outline, inside, near_underbreak, near_overbreak, near_pay_limit }
}

fn Template.band_at(self, row: Int, x: Int) -> Band {
  if @inside.has(row, x) {
    return if @near_underbreak.has(row, x) { :inner } else { :core }
  }

  if @near_overbreak.has(row, x) { return :tolerated }
  if @near_pay_limit.has(row, x) { :paid } else { :unpaid }
}

// Part of a row that's all in one band, and is all rock or all open.
data Cell { width: Size, band: Band, is_open: Bool }

// In cells of one micrometre by one row.
data Totals {
  excavated: Int = 0,
  underbreak: Int = 0,
  tolerated: Int = 0,
  paid: Int = 0,
  unpaid: Int = 0,
  rock_in_core: Int = 0,
}

fn Totals.add(edit self, cell: Cell) {
  spec is_designed = cell.band is :core | :inner

  // Rock inside the outline always counts in full, and nothing else changes that total.
  claim @underbreak
    == old @underbreak + if is_designed and not cell.is_open { cell.width } else { 0 }

  // Excess counts once, and is paid only in the paid band.
  claim @tolerated + @paid + @unpaid
    == old @tolerated
      + old @paid
      + old @unpaid
      + if cell.is_open and not is_designed { cell.width } else { 0 }
  claim @paid == old @paid + if cell.is_open and cell.band is :paid { cell.width } else { 0 }

  if cell.is_open {
    @excavated += cell.width
    match cell.band {
      :core | :inner => {}
      :tolerated => @tolerated += cell.width
      :paid => @paid += cell.width
      :unpaid => @unpaid += cell.width
    }
  } else if cell.band is :core | :inner {
    @underbreak += cell.width
    if cell.band is :core { @rock_in_core += cell.width }
  }
}

pub data Comparison { areas: Quantities<Area>, has_rock_in_core: Bool }

// Compares the opening that was excavated with the design.
pub fn Template.compare(self, opening: Region) -> Comparison {
  var totals = Totals {}, cuts = List<Int>()
  for row in min(opening.bottom, @inside.bottom)..max(opening.top(), @inside.top()) {
    cuts.clear()
    cuts.extend(opening.boundaries(row))
    cuts.extend(@inside.boundaries(row))
    cuts.extend(@near_underbreak.boundaries(row))
    cuts.extend(@near_overbreak.boundaries(row))
    cuts.extend(@near_pay_limit.boundaries(row))
    cuts.sort()
    for i in 1..cuts.size {
      x = cuts[i - 1]
      totals.add(Cell { width: cuts[i] - x, band: @band_at(row, x), is_open: opening.has(row, x) })
    }
  }

  areas = Quantities {
    excavated: rounded(totals.excavated),
    underbreak: rounded(totals.underbreak),
    tolerated_excess: rounded(totals.tolerated),
    paid_excess: rounded(totals.paid),
    unpaid_excess: rounded(totals.unpaid),
  }

  Comparison { areas, has_rock_in_core: totals.rock_in_core > 0 }
}

fn rounded(cells: Int) -> Area { SquareMetres.units((cells + 500_000) / 1_000_000) }
