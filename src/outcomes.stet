// Lays out a record under a whole subset of the family at once. Rules that have reached the same
// cursor are merged after each member, so the work depends on the number of different layouts in
// progress, and not on the number of rules.
part outcomes_inner, outcomes_meaning

import ./diagram { Item, Subset, nothing }
import ./family { Cases, Family, gives, rules_of }
import ./layout { Compiler, Cursor, Offset, Placed, Shape }
import ./machine { Machine }
import ./notebook { Quantity }
import ./record { Kind, Member, Record, RecordId, is_closed }
import ./rules { Rules }
import ./subject { Route, Subject, destination, follow, offset_along, with_inner_members }

// The shapes that each inner record can have.
type InnerShapes = Map<RecordId, Cases<Shape>>

// Returns the part of `start` under which a record has all the expected values.
pub fn explaining(
  edit family: Family,
  start: Subset,
  records: [Record],
  id: RecordId,
  expected: Map<Quantity, Int>,
) -> Subset {
  require id < records.size
  proved require family.is_set(start)
  claim family.keeps(old family)
  claim if succeeds {
    family.is_set(result) and every item: Item {
      family.has(result, item)
        == (family.has(start, item) and prints_all(family.compiler(records, item), id, expected))
    }
  }

  inner = inner_shapes(edit family, start, records, id)
  spec before = family
  var cursors = first_cursors(start), unchecked = copy expected, index = 0
  while index < records[id].members.size and not unchecked.is_empty() {
    invariant family.keeps(before) and 0 <= index <= records[id].members.size
    invariant are_cursors(family, cursors, records, id, index)
    invariant every quantity: Quantity {
      unchecked.get(quantity)
        == if quantity is :position(member) and member < index {
          none
        } else {
          expected.get(quantity)
        }
    }

    invariant every item: Item {
      has_cursor(family, cursors, records, id, index, item)
        == (before.has(start, item)
          and prints_first(before.compiler(records, item), id, index, expected))
    }

    var placements = advance(edit family, cursors, records, id, index, inner)
    spec advanced = placements
    prove every item: Item {
      has_placement(family, placements, records, id, index, item)
        == (before.has(start, item)
          and prints_first(before.compiler(records, item), id, index, expected))
    }

    if unchecked.swap_remove(:position(index)) is some(value) {
      placements.retain((placed, _) => placed.position is some(found) and found == value)
    }

    prove every item: Item {
      has_placement(family, placements, records, id, index, item)
        == (has_placement(family, advanced, records, id, index, item)
          and prints_position(before.compiler(records, item), id, index, expected))
    }

    cursors = next_cursors(edit family, placements)
    index += 1
  }

  size = unchecked.swap_remove(:size)
  if not unchecked.is_empty() { panic("only a record's own members are measured") }
  prove every item: Item {
    compiler = before.compiler(records, item)
    prints_all(compiler, id, expected)
      == (prints_first(compiler, id, index, expected)
        and (size is none or Quantity.size.printed_by(compiler, id) == size))
  } by {
    positions_and_size_are_all(before.compiler(records, item), id, index, expected)
  }

  var kept = nothing
  spec unfinished = family
  shapes = finish(edit family, cursors)
  spec finished = family
  prove every shape: Shape, item: Item {
    if finished.is_in(shapes, shape, item) {
      has_cursor(unfinished, cursors, records, id, index, item)
        and (size is none or before.compiler(records, item).shape(id) == shape)
    }
  }

  for shape, set in shapes {
    invariant family.keeps(finished) and family.is_set(kept)
    invariant every item: Item {
      family.has(kept, item) == any done: Shape {
        not _rest.has(done)
          and finished.is_in(shapes, done, item)
          and (size is none or size == done.size)
      }
    }

    if size is none or size == shape.size { kept = family.unite(kept, set) }
  }

  kept
}

// Whether a compiler would print all these values for a record.
pub spec fn prints_all(compiler: Compiler, id: Int, values: Map<Quantity, Int>) -> Bool {
  every quantity, value in values { quantity.printed_by(compiler, id) == value }
}

// Returns the values that each named member's position, and then the size, can have.
pub fn each_quantity(
  edit family: Family,
  start: Subset,
  records: [Record],
  id: RecordId,
) -> List<(Subject, Cases<Int>)> {
  proved require family.is_set(start)
  claim family.keeps(old family)
  claim if succeeds {
    every entry in result { are_values(family, entry.1, start, records, id, entry.0) }
  }

  inner = inner_shapes(edit family, start, records, id)
  own_values(edit family, start, records, id, inner)
}

// The same, once the shapes of the records that it holds are known.
fn own_values(
  edit family: Family,
  start: Subset,
  records: [Record],
  id: RecordId,
  inner: InnerShapes,
) -> List<(Subject, Cases<Int>)> {
  proved require family.is_set(start) and are_inner_shapes(family, inner, records)
  proved require every item: Item {
    if family.has(start, item) { has_inner_shapes(family, inner, records, item) }
  }

  claim family.keeps(old family)
  claim if succeeds {
    every entry in result {
      entry.0.route.is_empty() and are_values(family, entry.1, start, records, id, entry.0)
    }
  }

  spec before = family
  var cursors = first_cursors(start), found = List<(Subject, Cases<Int>)>()
  for index, member in records[id].members {
    invariant family.keeps(before) and are_cursors(family, cursors, records, id, index)
    invariant every item: Item {
      has_cursor(family, cursors, records, id, index, item) == before.has(start, item)
    }

    spec earlier = family
    placements = advance(edit family, cursors, records, id, index, inner)
    prove every item: Item {
      has_placement(family, placements, records, id, index, item) == before.has(start, item)
    }

    values = positions(edit family, placements)
    prove every item: Item {
      if before.has(start, item)
          and before.compiler(records, item).placement(id, index) is some(placed)
          and placed.position is some(position) {
        family.is_in(values, position, item)
      }
    }

    cursors = next_cursors(edit family, placements)
    prove every entry in found { are_values(family, entry.1, start, records, id, entry.0) } by {
      values_are_kept(earlier, family, entry.1, start, records, id, entry.0)
    }

    if member.is_named() {
      prove every item: Item {
        if family.compiler(records, item).placement(id, index) is some(placed) {
          placed.position is not none
        }
      }

      subject = Subject { quantity: :position(index) }
      prove are_values(family, values, start, records, id, subject)
      found.push((subject, values))
    }
  }

  values = sizes(edit family, cursors)
  prove every entry in found { are_values(family, entry.1, start, records, id, entry.0) }

  size = Subject { quantity: :size }
  prove are_values(family, values, start, records, id, size)
  found.push((size, values))
  found
}

// Divides `start` into the parts that agree on all of a record's positions and its size.
pub fn each_layout(
  edit family: Family,
  start: Subset,
  records: [Record],
  id: RecordId,
) -> List<Subset> {
  proved require family.is_set(start)

  inner = inner_shapes(edit family, start, records, id)
  spec before = family

  // Each entry has rules that agree on the positions of that many members.
  var pending: List<(Size, Cases<Cursor>)> = [(0, first_cursors(start))], parts = List<Subset>()
  while pending.pop() is some((done, cursors)) {
    invariant family.keeps(before)
    invariant every entry in pending { are_cursors(family, entry.1, records, id, entry.0) }

    if done == records[id].members.size {
      for _, set in sizes(edit family, cursors) { parts.push(set) }
      continue
    }

    placements = advance(edit family, cursors, records, id, done, inner)
    var by_position = Map<Offset?, Cases<Cursor>>()
    for placed, set in placements {
      invariant every _, next in by_position { are_cursors(family, next, records, id, done + 1) }

      by_position.get_or_insert(placed.position, Map())[placed.next] = set
    }

    for _, next in by_position {
      invariant every entry in pending { are_cursors(family, entry.1, records, id, entry.0) }

      pending.push((done + 1, next))
    }
  }

  parts
}

// Returns a record and all those inside it, at any depth, in the order they were declared.
pub fn with_inner_records(records: [Record], id: RecordId) -> List<RecordId> {
  claim result.has(id) and is_closed(records, result)

  var found = Set.of([id]), pending: List<RecordId> = [id]
  while pending.pop() is some(outer) {
    invariant found.has(id)
    invariant every each in found { pending.has(each) or holds_only(records, each, found) }

    for at, member in records[outer].members {
      invariant found.has(id)
      invariant every each in found {
        each == outer or pending.has(each) or holds_only(records, each, found)
      }

      invariant every done in records[outer].members[..at] {
        if done.inner() is some(inner) { found.has(inner) }
      }

      if member.inner() is some(inner) and not found.has(inner) {
        found.add(inner)
        pending.push(inner)
      }
    }
  }

  found.keys().sorted()
}

fn inner_shapes(
  edit family: Family,
  start: Subset,
  records: [Record],
  outer: RecordId,
) -> InnerShapes {
  proved require family.is_set(start)
  claim family.keeps(old family)
  claim if succeeds {
    are_inner_shapes(family, result, records) and every item: Item {
      if family.has(start, item) { has_inner_shapes(family, result, records, item) }
    }
  }

  var shapes: InnerShapes = Map()
  for id in with_inner_records(records, outer) {
    invariant family.keeps(old family) and are_inner_shapes(family, shapes, records)
    invariant every item: Item {
      if family.has(start, item) { has_inner_shapes(family, shapes, records, item) }
    }

    if id == outer { continue }
    spec before = family
    var cursors = first_cursors(start)
    for index in 0..records[id].members.size {
      invariant family.keeps(before) and are_cursors(family, cursors, records, id, index)
      invariant every item: Item {
        if family.has(start, item) { has_cursor(family, cursors, records, id, index, item) }
      }

      placements = advance(edit family, cursors, records, id, index, shapes)
      cursors = next_cursors(edit family, placements)
    }

    found = finish(edit family, cursors)
    prove are_shapes(family, found, records, id)
    prove are_inner_shapes(family, shapes, records)
    shapes[id] = found
  }

  shapes
}

fn first_cursors(start: Subset) -> Cases<Cursor> { Map.of_pairs([(Cursor {}, start)]) }

// Places one member of a record, from each cursor.
fn advance(
  edit family: Family,
  cursors: Cases<Cursor>,
  records: [Record],
  id: RecordId,
  index: Size,
  inner: InnerShapes,
) -> Cases<Placed> {
  proved require are_cursors(family, cursors, records, id, index)
  proved require are_inner_shapes(family, inner, records)
  claim family.keeps(old family)
  claim if succeeds { are_placements(family, result, records, id, index) }
  claim every item: Item {
    if succeeds and has_inner_shapes(old family, inner, records, item) {
      has_placement(family, result, records, id, index, item)
        == has_cursor(old family, cursors, records, id, index, item)
    }
  }

  claim every placed: Placed, item: Item {
    if succeeds and family.is_in(result, placed, item) {
      has_cursor(old family, cursors, records, id, index, item)
    }
  }

  kind = records[id].kind
  member = records[id].members[index]
  var placements = Map<Placed, Subset>()
  for cursor, set in cursors {
    invariant family.keeps(old family) and are_placements(family, placements, records, id, index)
    invariant every placed: Placed, item: Item {
      if family.is_in(placements, placed, item) {
        has_cursor(old family, cursors, records, id, index, item)
      }
    }

    invariant every done: Cursor, item: Item {
      if not _rest.has(done)
          and (old family).is_in(cursors, done, item)
          and has_inner_shapes(old family, inner, records, item) {
        has_placement(family, placements, records, id, index, item)
      }
    }

    inner_id = member.inner() else {
      add_placements(edit family, set, cursor, kind, member, none, edit placements)
      continue
    }

    if inner_id >= id {
      panic("a record only holds those that were declared before it")
    }

    spec before = family
    spec earlier = placements
    shapes = inner[inner_id]
    for shape, having_shape in shapes {
      invariant family.keeps(before) and are_placements(family, placements, records, id, index)
      invariant every placed: Placed, item: Item {
        if family.is_in(placements, placed, item) {
          has_cursor(old family, cursors, records, id, index, item)
        }
      }

      invariant every placed: Placed, item: Item {
        if before.is_in(earlier, placed, item) { family.is_in(placements, placed, item) }
      }

      invariant every done: Shape, item: Item {
        if not _rest.has(done)
            and (old family).is_in(shapes, done, item)
            and (old family).has(set, item) {
          has_placement(family, placements, records, id, index, item)
        }
      }

      part = family.intersect(set, having_shape)
      prove every item: Item {
        if family.has(part, item) {
          family.compiler(records, item).placement(id, index) == layout.placed(
            cursor,
            kind,
            member,
            shape,
            family.machine,
            rules_of(family.questions, item),
          )
        }
      }

      add_placements(edit family, part, cursor, kind, member, shape, edit placements)
    }
  }

  placements
}

fn add_placements(
  edit family: Family,
  set: Subset,
  cursor: Cursor,
  kind: Kind,
  member: Member,
  inner: Shape?,
  edit placements: Cases<Placed>,
) {
  proved require family.is_set(set) and family.are_cases(placements)
  claim family.keeps(old family) and family.are_cases(placements)
  claim every item: Item {
    own = layout.placed(
      cursor,
      kind,
      member,
      inner,
      family.machine,
      rules_of(family.questions, item),
    )
    if succeeds and (old family).has(set, item) { family.is_filed(placements, own, item) }
  }

  claim every placed: Placed, item: Item {
    own = layout.placed(
      cursor,
      kind,
      member,
      inner,
      family.machine,
      rules_of(family.questions, item),
    )
    if succeeds {
      family.is_in(placements, placed, item)
        == ((old family).is_in(old placements, placed, item)
          or ((old family).has(set, item) and own == placed))
    }
  }

  machine = family.machine
  proof placing_is_decided(cursor, kind, member, inner, machine)
  family.split(
    set,
    edit placements,
    rules => layout.place(cursor, kind, member, inner, machine, rules),
  )
}

fn next_cursors(edit family: Family, placements: Cases<Placed>) -> Cases<Cursor> {
  proved require family.are_cases(placements)
  claim family.keeps(old family) and family.are_cases(result)
  claim every cursor: Cursor, item: Item {
    family.is_in(result, cursor, item) == any placed: Placed {
      placed.next == cursor and (old family).is_in(placements, placed, item)
    }
  }

  var cursors = Map<Cursor, Subset>()
  for placed, set in placements {
    invariant family.keeps(old family) and family.are_cases(cursors)
    invariant every cursor: Cursor, item: Item {
      family.is_in(cursors, cursor, item) == any done: Placed {
        not _rest.has(done) and done.next == cursor and (old family).is_in(placements, done, item)
      }
    }

    family.add_case(edit cursors, placed.next, set)
  }

  cursors
}

fn finish(edit family: Family, cursors: Cases<Cursor>) -> Cases<Shape> {
  proved require family.are_cases(cursors)
  claim family.keeps(old family)
  claim if succeeds { family.are_cases(result) }
  claim every cursor: Cursor, item: Item {
    if succeeds and (old family).is_in(cursors, cursor, item) {
      family.is_filed(result, layout.finished(cursor, rules_of(family.questions, item)), item)
    }
  }

  claim every shape: Shape, item: Item {
    if succeeds and family.is_in(result, shape, item) {
      any cursor: Cursor {
        (old family).is_in(cursors, cursor, item)
          and layout.finished(cursor, rules_of(family.questions, item)) == shape
      }
    }
  }

  var shapes = Map<Shape, Subset>()
  for cursor, set in cursors {
    invariant family.keeps(old family) and family.are_cases(shapes)
    invariant every done: Cursor, item: Item {
      if not _rest.has(done) and (old family).is_in(cursors, done, item) {
        family.is_filed(shapes, layout.finished(done, rules_of(family.questions, item)), item)
      }
    }

    invariant every shape: Shape, item: Item {
      if family.is_in(shapes, shape, item) {
        any done: Cursor {
          (old family).is_in(cursors, done, item)
            and layout.finished(done, rules_of(family.questions, item)) == shape
        }
      }
    }

    proof finishing_is_decided(cursor)
    family.split(set, edit shapes, rules => layout.finish(cursor, rules))
  }

  shapes
}

fn positions(edit family: Family, placements: Cases<Placed>) -> Cases<Int> {
  proved require family.are_cases(placements)
  claim family.keeps(old family) and family.are_cases(result)
  claim every value: Int, item: Item {
    family.is_in(result, value, item) == any placed: Placed {
      placed.position is some(position)
        and position == value
        and (old family).is_in(placements, placed, item)
    }
  }

  var found = Map<Int, Subset>()
  for placed, set in placements {
    invariant family.keeps(old family) and family.are_cases(found)
    invariant every value: Int, item: Item {
      family.is_in(found, value, item) == any done: Placed {
        not _rest.has(done)
          and done.position is some(position)
          and position == value
          and (old family).is_in(placements, done, item)
      }
    }

    if placed.position is some(position) { family.add_case(edit found, position, set) }
  }

  found
}

fn sizes(edit family: Family, cursors: Cases<Cursor>) -> Cases<Int> {
  proved require family.are_cases(cursors)
  claim family.keeps(old family)
  claim if succeeds { family.are_cases(result) }
  claim every cursor: Cursor, item: Item {
    if succeeds and (old family).is_in(cursors, cursor, item) {
      layout.finished(cursor, rules_of(family.questions, item)) is some(shape)
        and family.is_in(result, shape.size, item)
    }
  }

  claim every size: Int, item: Item {
    if succeeds and family.is_in(result, size, item) {
      any cursor: Cursor {
        (old family).is_in(cursors, cursor, item)
          and layout.finished(cursor, rules_of(family.questions, item)) is some(shape)
          and shape.size == size
      }
    }
  }

  var found = Map<Int, Subset>()
  shapes = finish(edit family, cursors)
  spec finished = family
  for shape, set in shapes {
    invariant family.keeps(finished) and family.are_cases(found)
    invariant every size: Int, item: Item {
      family.is_in(found, size, item) == any done: Shape {
        not _rest.has(done) and done.size == size and finished.is_in(shapes, done, item)
      }
    }

    family.add_case(edit found, shape.size, set)
  }

  found
}
