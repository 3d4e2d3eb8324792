// Lays out a record under a whole subset of the family at once. Rules that have reached the same
// cursor are merged after each member, so the work depends on the number of different layouts in
// progress, and not on the number of rules.
import ./diagram { Subset, nothing }
import ./family { Cases, Family }
import ./layout { Cursor, Offset, Placed, Shape }
import ./notebook { Quantity }
import ./record { Member, Record, RecordId }

// The shapes that each inner record can have.
type InnerShapes = Map<RecordId, Cases<Shape>>

// Returns the part of `start` under which a record has all the expected values.
pub fn explaining(
  edit family: Family,
  start: Subset,
  records: [Record],
  id: RecordId,
  expected: Map<Quantity, Int>,
) -> Subset {
  proved require family.is_set(start)

  inner = inner_shapes(edit family, start, records, id)
  var cursors = first_cursors(start), unchecked = expected.size
  for index, member in records[id].members {
    if unchecked == 0 { break }
    position = expected.get(:position(index))
    var placements = advance(edit family, cursors, member, inner)
    if position is some(value) {
      placements.retain((placed, _) => placed.position is some(found) and found == value)
      unchecked -= 1
    }

    cursors = next_cursors(edit family, placements)
  }

  var kept = nothing
  size = expected.get(:size)
  for shape, set in finish(edit family, cursors) {
    if size is none or size == shape.size { kept = family.unite(kept, set) }
  }

  kept
}

// Returns the values that each named member's position, and then the size, can have.
pub fn each_quantity(
  edit family: Family,
  start: Subset,
  records: [Record],
  id: RecordId,
) -> List<(Quantity, Cases<Int>)> {
  proved require family.is_set(start)

  inner = inner_shapes(edit family, start, records, id)
  var cursors = first_cursors(start), found = List<(Quantity, Cases<Int>)>()
  for index, member in records[id].members {
    placements = advance(edit family, cursors, member, inner)
    var positions = Map<Int, Subset>()
    for placed, set in placements {
      if placed.position is some(position) { family.add_case(edit positions, position, set) }
    }

    if member.is_named() { found.push((:position(index), positions)) }
    cursors = next_cursors(edit family, placements)
  }

  found.push((:size, sizes(edit family, cursors)))
  found
}

// Divides `start` into the parts that agree on all of a record's positions and its size.
pub fn each_layout(
  edit family: Family,
  start: Subset,
  records: [Record],
  id: RecordId,
) -> List<Subset> {
  proved require family.is_set(start)

  inner = inner_shapes(edit family, start, records, id)
  members = records[id].members

  // Each entry has rules that agree on the positions of that many members.
  var pending: List<(Int, Cases<Cursor>)> = [(0, first_cursors(start))], parts = List<Subset>()
  while pending.pop() is some((done, cursors)) {
    invariant every entry in pending { family.are_cases(entry.1) }

    if done == members.size {
      for _, set in sizes(edit family, cursors) { parts.push(set) }
      continue
    }

    var by_position = Map<Offset?, Cases<Cursor>>()
    for placed, set in advance(edit family, cursors, members[done], inner) {
      invariant every _, next in by_position { family.are_cases(next) }

      by_position.get_or_insert(placed.position, Map())[placed.next] = set
    }

    for _, next in by_position {
      invariant every entry in pending { family.are_cases(entry.1) }

      pending.push((done + 1, next))
    }
  }

  parts
}

// Returns a record and all those inside it, at any depth, in the order they were declared.
pub fn with_inner_records(records: [Record], id: RecordId) -> List<RecordId> {
  var found = Set.of([id]), pending: List<RecordId> = [id]
  while pending.pop() is some(outer) {
    for member in records[outer].members {
      if member.inner() is some(inner) and not found.has(inner) {
        found.add(inner)
        pending.push(inner)
      }
    }
  }

  found.keys().sorted()
}

fn inner_shapes(
  edit family: Family,
  start: Subset,
  records: [Record],
  outer: RecordId,
) -> InnerShapes {
  proved require family.is_set(start)
  claim family.keeps(old family)

  var shapes: InnerShapes = Map()
  for id in with_inner_records(records, outer) {
    if id == outer { continue }
    var cursors = first_cursors(start)
    for member in records[id].members {
      placements = advance(edit family, cursors, member, shapes)
      cursors = next_cursors(edit family, placements)
    }

    shapes[id] = finish(edit family, cursors)
  }

  shapes
}

fn first_cursors(start: Subset) -> Cases<Cursor> { Map.of_pairs([(Cursor {}, start)]) }

fn advance(
  edit family: Family,
  cursors: Cases<Cursor>,
  member: Member,
  inner: InnerShapes,
) -> Cases<Placed> {
  proved require family.are_cases(cursors)
  claim family.keeps(old family)
  claim if succeeds { family.are_cases(result) }

  var placements = Map<Placed, Subset>()
  for cursor, set in cursors {
    invariant family.keeps(old family) and family.are_cases(placements)

    id = member.inner() else {
      add_placements(edit family, set, cursor, member, none, edit placements)
      continue
    }

    for shape, having_shape in inner[id] {
      invariant family.keeps(old family) and family.are_cases(placements)

      part = family.intersect(set, having_shape)
      add_placements(edit family, part, cursor, member, shape, edit placements)
    }
  }

  placements
}

fn add_placements(
  edit family: Family,
  set: Subset,
  cursor: Cursor,
  member: Member,
  inner: Shape?,
  edit placements: Cases<Placed>,
) {
  proved require family.is_set(set) and family.are_cases(placements)
  claim family.keeps(old family) and family.are_cases(placements)

  machine = family.machine
  family.split(set, edit placements, rules => layout.place(cursor, member, inner, machine, rules))
}

fn next_cursors(edit family: Family, placements: Cases<Placed>) -> Cases<Cursor> {
  proved require family.are_cases(placements)
  claim family.keeps(old family) and family.are_cases(result)

  var cursors = Map<Cursor, Subset>()
  for placed, set in placements {
    invariant family.keeps(old family) and family.are_cases(cursors)

    family.add_case(edit cursors, placed.next, set)
  }

  cursors
}

fn finish(edit family: Family, cursors: Cases<Cursor>) -> Cases<Shape> {
  proved require family.are_cases(cursors)
  claim family.keeps(old family)
  claim if succeeds { family.are_cases(result) }

  var shapes = Map<Shape, Subset>()
  for cursor, set in cursors {
    invariant family.keeps(old family) and family.are_cases(shapes)

    family.split(set, edit shapes, rules => layout.finish(cursor, rules))
  }

  shapes
}

fn sizes(edit family: Family, cursors: Cases<Cursor>) -> Cases<Int> {
  proved require family.are_cases(cursors)
  claim family.keeps(old family)
  claim if succeeds { family.are_cases(result) }

  var found = Map<Int, Subset>()
  shapes = finish(edit family, cursors)
  spec finished = family
  for shape, set in shapes {
    invariant family.keeps(finished) and family.are_cases(found)

    family.add_case(edit found, shape.size, set)
  }

  found
}
