// What the cases in outcomes.stet mean. Each of these says that no set of rules is filed under an
// outcome but its own. Which of them are filed at all is left to each function's claims.
part of outcomes

spec fn are_cursors(
  family: Family,
  cursors: Cases<Cursor>,
  records: [Record],
  id: Int,
  count: Int,
) -> Bool {
  family.are_cases(cursors) and every cursor: Cursor, item: Item {
    if family.is_in(cursors, cursor, item) {
      family.compiler(records, item).cursor(id, count) == cursor
    }
  }
}

spec fn are_placements(
  family: Family,
  placements: Cases<Placed>,
  records: [Record],
  id: Int,
  index: Int,
) -> Bool {
  family.are_cases(placements) and every placed: Placed, item: Item {
    if family.is_in(placements, placed, item) {
      family.compiler(records, item).placement(id, index) == placed
    }
  }
}

spec fn are_shapes(family: Family, shapes: Cases<Shape>, records: [Record], id: Int) -> Bool {
  family.are_cases(shapes) and every shape: Shape, item: Item {
    if family.is_in(shapes, shape, item) { family.compiler(records, item).shape(id) == shape }
  }
}

spec fn are_inner_shapes(family: Family, inner: InnerShapes, records: [Record]) -> Bool {
  every id, shapes in inner { are_shapes(family, shapes, records, id) }
}

// Whether just the rules in `start` are filed, each under the value that it would print.
pub spec fn are_values(
  family: Family,
  values: Cases<Int>,
  start: Subset,
  records: [Record],
  id: Int,
  subject: Subject,
) -> Bool {
  family.are_cases(values)
    and family.is_set(start)
    and (every value: Int, item: Item {
      if family.is_in(values, value, item) {
        family.has(start, item) and subject.printed_by(family.compiler(records, item), id) == value
      }
    })
    and every item: Item {
      if family.has(start, item) {
        subject.printed_by(family.compiler(records, item), id) is some(value)
          and values.get(value) is some(set)
          and family.has(set, item)
      }
    }
}

spec fn are_own_values(family: Family, own: OwnValues, start: Subset, records: [Record]) -> Bool {
  every key, values in own {
    are_values(family, values, start, records, key.0, Subject { quantity: key.1 })
  }
}

// Whether just the rules in `start` are filed, each under its offset for the end of a route.
spec fn are_offsets(
  family: Family,
  offsets: Cases<Int>,
  start: Subset,
  records: [Record],
  id: Int,
  route: [Size],
) -> Bool {
  family.are_cases(offsets)
    and (every offset: Int, item: Item {
      if family.is_in(offsets, offset, item) {
        family.has(start, item)
          and offset_along(route, family.compiler(records, item), id) == offset
      }
    })
    and every item: Item {
      if family.has(start, item) {
        offset_along(route, family.compiler(records, item), id) is some(offset)
          and offsets.get(offset) is some(set)
          and family.has(set, item)
      }
    }
}

// Whether each set of rules is filed under just the sums of the outcomes that it had earlier.
spec fn are_sums(
  earlier: Family,
  offsets: Cases<Int>,
  scale: Int,
  within: Cases<Int>,
  later: Family,
  values: Cases<Int>,
) -> Bool {
  has_only_sums(earlier, offsets, scale, within, later, values)
    and every offset: Int, position: Int, item: Item {
      if earlier.is_in(offsets, offset, item) and earlier.is_in(within, position, item) {
        has_value(later, values, offset * scale + position, item)
      }
    }
}

spec fn has_only_sums(
  earlier: Family,
  offsets: Cases<Int>,
  scale: Int,
  within: Cases<Int>,
  later: Family,
  values: Cases<Int>,
) -> Bool {
  every sum: Int, item: Item {
    if later.is_in(values, sum, item) {
      any offset: Int, position: Int {
        earlier.is_in(offsets, offset, item)
          and earlier.is_in(within, position, item)
          and sum == offset * scale + position
      }
    }
  }
}

// As `is_in`, for a number that may be too large to be filed.
spec fn has_value(family: Family, values: Cases<Int>, value: Int, item: Item) -> Bool {
  values.get(value) is some(set) and family.has(set, item)
}

proof fn sums_are_values(
  earlier: Family,
  later: Family,
  start: Subset,
  records: [Record],
  id: RecordId,
  subject: Subject,
  owner: RecordId,
  offsets: Cases<Int>,
  scale: Int,
  within: Cases<Int>,
  values: Cases<Int>,
) {
  require later.keeps(earlier), later.are_cases(values)
  require are_sums(earlier, offsets, scale, within, later, values)
  require are_values(earlier, within, start, records, owner, Subject { quantity: subject.quantity })
  require are_offsets(earlier, offsets, start, records, id, subject.route)
  require every item: Item {
    compiler = earlier.compiler(records, item)
    if offset_along(subject.route, compiler, id) is some(offset)
        and subject.quantity.printed_by(compiler, owner) is some(position) {
      subject.printed_by(compiler, id) == offset * scale + position
    }
  }

  claim are_values(later, values, start, records, id, subject)
}

proof fn values_are_kept(
  earlier: Family,
  later: Family,
  values: Cases<Int>,
  start: Subset,
  records: [Record],
  id: Int,
  subject: Subject,
) {
  require later.keeps(earlier), are_values(earlier, values, start, records, id, subject)

  claim are_values(later, values, start, records, id, subject)
}

spec fn has_cursor(
  family: Family,
  cursors: Cases<Cursor>,
  records: [Record],
  id: Int,
  count: Int,
  item: Item,
) -> Bool {
  family.is_filed(cursors, family.compiler(records, item).cursor(id, count), item)
}

spec fn has_placement(
  family: Family,
  placements: Cases<Placed>,
  records: [Record],
  id: Int,
  index: Int,
  item: Item,
) -> Bool {
  family.is_filed(placements, family.compiler(records, item).placement(id, index), item)
}

spec fn has_inner_shapes(
  family: Family,
  inner: InnerShapes,
  records: [Record],
  item: Item,
) -> Bool {
  every id, shapes in inner {
    family.is_filed(shapes, family.compiler(records, item).shape(id), item)
  }
}

// Whether a compiler would print those of the values that are for a record's first members.
spec fn prints_first(compiler: Compiler, id: Int, count: Int, values: Map<Quantity, Int>) -> Bool {
  if count <= 0 { return true }
  prints_first(compiler, id, count - 1, values) and prints_position(compiler, id, count - 1, values)
}

spec fn prints_position(
  compiler: Compiler,
  id: Int,
  index: Int,
  values: Map<Quantity, Int>,
) -> Bool {
  member = Size.of(index) else return true
  value = values.get(:position(member)) else return true
  Quantity.position(member).printed_by(compiler, id) == value
}

proof fn positions_and_size_are_all(
  compiler: Compiler,
  id: Int,
  count: Int,
  values: Map<Quantity, Int>,
) {
  require every quantity, _ in values {
    quantity is :size or (quantity is :position(member) and member < count)
  }

  claim prints_all(compiler, id, values)
    == (prints_first(compiler, id, count, values)
      and (values.get(:size) is none
        or Quantity.size.printed_by(compiler, id) == values.get(:size)))
}

// What a split finds with some choices undecided is what the whole set of rules gives.
proof fn placing_is_decided(
  cursor: Cursor,
  kind: Kind,
  member: Member,
  inner: Shape?,
  machine: Machine,
) {
  claim every rules: Rules, placed: Placed {
    if gives(
      partial => layout.place(cursor, kind, member, inner, machine, partial),
      rules,
      placed,
    ) {
      layout.placed(cursor, kind, member, inner, machine, rules) == placed
    }
  }

  prove every partial: Rules, rules: Rules {
    if rules.extends(partial)
        and layout.place(cursor, kind, member, inner, machine, partial) returns placed {
      layout.placed(cursor, kind, member, inner, machine, rules) == placed
    }
  } by {
    layout.undecided_choices_are_irrelevant(cursor, kind, member, inner, machine, partial, rules)
  }
}

proof fn finishing_is_decided(cursor: Cursor) {
  claim every rules: Rules, shape: Shape {
    if gives(partial => layout.finish(cursor, partial), rules, shape) {
      layout.finished(cursor, rules) == shape
    }
  }
}

spec fn holds_only(records: [Record], id: RecordId, found: Set<RecordId>) -> Bool {
  id < records.size and every member in records[id].members {
    if member.inner() is some(inner) { found.has(inner) }
  }
}
