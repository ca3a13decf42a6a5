// Why adding up cells gives the same totals as counting every micrometre.
part of areas

spec fn Totals.of(self, kind: Kind) -> Int {
  match kind {
    :excavated => @excavated
    :underbreak => @underbreak
    :tolerated => @tolerated
    :paid => @paid
    :unpaid => @unpaid
    :rock_in_core => @rock_in_core
  }
}

spec fn is_cut_at(cuts: [Int], region: Region, row: Int) -> Bool {
  every boundary in region.boundaries_of(row) { cuts.has(boundary) }
}

spec fn has_every_cut(cuts: [Int], template: Template, opening: Region, row: Int) -> Bool {
  cuts.is_sorted()
    and is_cut_at(cuts, opening, row)
    and is_cut_at(cuts, template.inside, row)
    and is_cut_at(cuts, template.near_underbreak, row)
    and is_cut_at(cuts, template.near_overbreak, row)
    and is_cut_at(cuts, template.near_pay_limit, row)
}

proof fn same_in_cell(area: Region, row: Int, cuts: [Int], i: Int) {
  require cuts.is_sorted(), is_cut_at(cuts, area, row), 1 <= i < cuts.size
  claim every x in cuts[i - 1]..cuts[i] { area.holds(row, x) == area.holds(row, cuts[i - 1]) }
}

proof fn next_cell(kind: Kind, template: Template, opening: Region, row: Int, cuts: [Int], i: Int) {
  require has_every_cut(cuts, template, opening, row), 1 <= i < cuts.size

  spec (from, to) = (cuts[i - 1], cuts[i])
  claim in_part(kind, template, opening, row, cuts[0], to)
    == in_part(kind, template, opening, row, cuts[0], from)
      + if is_kind(kind, template, opening, row, from) { to - from } else { 0 }

  // None of the five regions begins or ends inside the cell, so all of it is of one kind.
  same_in_cell(opening, row, cuts, i)
  same_in_cell(template.inside, row, cuts, i)
  same_in_cell(template.near_underbreak, row, cuts, i)
  same_in_cell(template.near_overbreak, row, cuts, i)
  same_in_cell(template.near_pay_limit, row, cuts, i)
  prove every x in from..to {
    is_kind(kind, template, opening, row, x) == is_kind(kind, template, opening, row, from)
  }

  range_list_join(cuts[0], from, to)
}

proof fn nothing_beyond_cuts(
  kind: Kind,
  template: Template,
  opening: Region,
  row: Int,
  cuts: [Int],
) {
  require has_every_cut(cuts, template, opening, row)
  require every cut in cuts { Int.min_value() <= cut <= Int.max_value() }
  claim in_row(kind, template, opening, row)
    == if cuts.is_empty() {
      0
    } else {
      in_part(kind, template, opening, row, cuts[0], cuts[cuts.size - 1])
    }

  spec (first, last) = if cuts.is_empty() { (0, 0) } else { (cuts[0], cuts[cuts.size - 1]) }
  prove every x in Int.min_value()..Int.max_value() {
    if x < first or last <= x { not is_kind(kind, template, opening, row, x) }
  } by {
    region.ends_are_outside(opening, row, x)
    region.ends_are_outside(template.inside, row, x)
  }

  // So a row is three parts, of which the outer two count nothing.
  prove in_part(kind, template, opening, row, Int.min_value(), first) == 0
  prove in_part(kind, template, opening, row, last, Int.max_value()) == 0
  range_list_join(Int.min_value(), first, Int.max_value())
  range_list_join(first, last, Int.max_value())
}

proof fn nothing_beyond_rows(
  kind: Kind,
  template: Template,
  opening: Region,
  bottom: Int,
  top: Int,
) {
  require Int.min_value() <= bottom <= top <= Int.max_value()
  require every row: Int {
    if row < bottom or top <= row {
      opening.boundaries_of(row).is_empty() and template.inside.boundaries_of(row).is_empty()
    }
  }

  claim in_all(kind, template, opening) == in_rows(kind, template, opening, bottom, top)

  prove every row in Int.min_value()..Int.max_value() {
    if row < bottom or top <= row { in_row(kind, template, opening, row) == 0 }
  }
}

proof fn same_rock(kind: Kind, template: Template, one: Region, other: Region) {
  require kind is :underbreak | :rock_in_core
  require every row: Int, x: Int {
    if template.inside.holds(row, x) { one.holds(row, x) == other.holds(row, x) }
  }

  claim in_all(kind, template, one) == in_all(kind, template, other)

  prove every row in Int.min_value()..Int.max_value() {
    in_row(kind, template, one, row) == in_row(kind, template, other, row)
  }
}
