// Finds where the members of inner records are, counting from the start of the outermost record.
part of outcomes

// The values of each record's own quantities.
type OwnValues = Map<(RecordId, Quantity), Cases<Int>>

// As `each_quantity`, but each member that holds a record is followed by the members inside it.
pub fn each_inner_quantity(
  edit family: Family,
  start: Subset,
  records: [Record],
  id: RecordId,
) -> List<(Subject, Cases<Int>)> {
  proved require family.is_set(start)
  claim family.keeps(old family)
  claim if succeeds {
    every entry in result { are_values(family, entry.1, start, records, id, entry.0) }
  }

  claim every subject: Subject {
    if succeeds {
      result.count(entry => entry.0 == subject) == Int(subject.needs_row(records, id))
    }
  }

  own = all_own_values(edit family, start, records, id)
  subjects = with_inner_members(records, id)

  // Where the record at the end of each route so far begins.
  var offsets = Map<Route, Cases<Int>>(), found = List<(Subject, Cases<Int>)>()
  for at, subject in subjects {
    invariant every goal: Subject {
      found.count(entry => entry.0 == goal) == subjects[..at].count(it => it == goal)
    }

    invariant family.keeps(old family) and are_own_values(family, own, start, records)
    invariant every route, cases in offsets {
      are_offsets(family, cases, start, records, id, route)
    }

    spec earlier = family
    values = values_of(edit family, records, id, subject, own, offsets)
    prove are_own_values(family, own, start, records)
    prove every route, cases in offsets { are_offsets(family, cases, start, records, id, route) }
    prove every entry in found { are_values(family, entry.1, start, records, id, entry.0) } by {
      values_are_kept(earlier, family, entry.1, start, records, id, entry.0)
    }

    if subject.route_inside(records, id) is some(route) { offsets[route] = values }

    found.push((subject, values))
  }

  found
}

// Adds a subject's position within its own record to that record's offset.
fn values_of(
  edit family: Family,
  records: [Record],
  id: RecordId,
  subject: Subject,
  own: OwnValues,
  offsets: Map<Route, Cases<Int>>,
) -> Cases<Int> {
  proved require every _, cases in own { family.are_cases(cases) }
  proved require every _, cases in offsets { family.are_cases(cases) }
  claim family.keeps(old family)
  claim every start: Subset {
    if are_own_values(old family, own, start, records) and every route, cases in offsets {
      are_offsets(old family, cases, start, records, id, route)
    } {
      are_values(family, result, start, records, id, subject)
    }
  }

  owner = follow(subject.route, records, id)
  within = own[(owner, subject.quantity)]
  if subject.route.is_empty() { return within }

  // A bit field's position is counted in bits.
  is_field = subject.quantity is :position(index) and records[owner].members[index] is :bits(_)
  scale = if is_field { Int(family.machine.char_bits) } else { 1 }
  outer = offsets[subject.route]
  values = sums(edit family, outer, scale, within)
  prove every start: Subset {
    if are_values(old family, within, start, records, owner, Subject { quantity: subject.quantity })
        and are_offsets(old family, outer, start, records, id, subject.route) {
      are_values(family, values, start, records, id, subject)
    }
  } by {
    sums_are_values(
      old family,
      family,
      start,
      records,
      id,
      subject,
      owner,
      outer,
      scale,
      within,
      values,
    )
  }

  values
}

// Lays out a record and those inside it once each, however many routes lead to them.
fn all_own_values(
  edit family: Family,
  start: Subset,
  records: [Record],
  outer: RecordId,
) -> OwnValues {
  proved require family.is_set(start)
  claim family.keeps(old family)
  claim if succeeds { are_own_values(family, result, start, records) }

  inner = inner_shapes(edit family, start, records, outer)
  var own: OwnValues = Map()
  for id in with_inner_records(records, outer) {
    invariant family.keeps(old family) and are_inner_shapes(family, inner, records)
    invariant every item: Item {
      if family.has(start, item) { has_inner_shapes(family, inner, records, item) }
    }

    invariant are_own_values(family, own, start, records)

    entries = own_values(edit family, start, records, id, inner)
    prove are_own_values(family, own, start, records)
    for (subject, values) in entries {
      invariant are_own_values(family, own, start, records)

      own[(id, subject.quantity)] = values
    }
  }

  own
}

// Files each set of rules under its own offset, times `scale`, plus its own position. The two may
// depend on the same choices, so not every pair of them is possible.
fn sums(edit family: Family, offsets: Cases<Int>, scale: Int, within: Cases<Int>) -> Cases<Int> {
  proved require family.are_cases(offsets) and family.are_cases(within)
  claim family.keeps(old family) and family.are_cases(result)
  claim are_sums(old family, offsets, scale, within, family, result)

  var found = Map<Int, Subset>()
  for offset, having_offset in offsets {
    invariant family.keeps(old family) and family.are_cases(found)
    invariant has_only_sums(old family, offsets, scale, within, family, found)
    invariant every done: Int, position: Int, item: Item {
      if not _rest.has(done)
          and (old family).is_in(offsets, done, item)
          and (old family).is_in(within, position, item) {
        has_value(family, found, done * scale + position, item)
      }
    }

    spec before = family
    spec earlier = found
    for position, having_position in within {
      invariant family.keeps(before) and family.are_cases(found)
      invariant has_only_sums(old family, offsets, scale, within, family, found)
      invariant every sum: Int, item: Item {
        if before.is_in(earlier, sum, item) { family.is_in(found, sum, item) }
      }

      invariant every done: Int, item: Item {
        if not _rest.has(done)
            and (old family).has(having_offset, item)
            and (old family).is_in(within, done, item) {
          has_value(family, found, offset * scale + done, item)
        }
      }

      both = family.intersect(having_offset, having_position)
      if both != nothing { family.add_case(edit found, offset * scale + position, both) }
    }
  }

  found
}
