// Finds where the members of inner records are, counting from the start of the outermost record.
part of outcomes

// The values of each record's own quantities.
type OwnValues = Map<(RecordId, Quantity), Cases<Int>>

// As `each_quantity`, but each member that holds a record is followed by the members inside it.
pub fn each_inner_quantity(
  edit family: Family,
  start: Subset,
  records: [Record],
  id: RecordId,
) -> List<(Subject, Cases<Int>)> {
  proved require family.is_set(start)
  claim family.keeps(old family)
  claim if succeeds {
    every entry in result { are_values(family, entry.1, start, records, id, entry.0) }
  }

  own = all_own_values(edit family, start, records, id)

  // Where the record at the end of each route so far begins.
  var offsets = Map<Route, Cases<Int>>(), found = List<(Subject, Cases<Int>)>()
  for subject in with_inner_members(records, id) {
    owner = follow(subject.route, records, id)
    within = own[(owner, subject.quantity)]
    values = if subject.route.is_empty() {
      within
    } else {
      // A bit field's position is counted in bits.
      is_field = subject.quantity is :position(index) and records[owner].members[index] is :bits(_)
      scale = if is_field { Int(family.machine.char_bits) } else { 1 }
      sums(edit family, offsets[subject.route], scale, within)
    }

    if subject.route_inside(records, id) is some(route) { offsets[route] = values }
    found.push((subject, values))
  }

  found
}

// Lays out a record and those inside it once each, however many routes lead to them.
fn all_own_values(
  edit family: Family,
  start: Subset,
  records: [Record],
  outer: RecordId,
) -> OwnValues {
  proved require family.is_set(start)

  inner = inner_shapes(edit family, start, records, outer)
  var own: OwnValues = Map()
  for id in with_inner_records(records, outer) {
    for (subject, values) in own_values(edit family, start, records, id, inner) {
      own[(id, subject.quantity)] = values
    }
  }

  own
}

// Files each set of rules under its own offset, times `scale`, plus its own position. The two may
// depend on the same choices, so not every pair of them is possible.
fn sums(edit family: Family, offsets: Cases<Int>, scale: Int, within: Cases<Int>) -> Cases<Int> {
  proved require family.are_cases(offsets) and family.are_cases(within)

  var found = Map<Int, Subset>()
  for offset, having_offset in offsets {
    for position, having_position in within {
      both = family.intersect(having_offset, having_position)
      if both != nothing { family.add_case(edit found, offset * scale + position, both) }
    }
  }

  found
}
