// Lays out a record as a compiler would under a given set of rules, a member at a time. Each
// function here fails with a Choice if it needs one that the rules leave undecided.
part layout_meaning, layout_lemmas, layout_overlap

import ./machine { CharBits, Machine, Scalar, ScalarSize }
import ./record { BitField, Element, Kind, Member, Record, RecordId, Width, is_closed }
import ./rules { Boundary, Choice, Packing, Rules }

pub type Offset = Int where it >= 0

// The boundary is that of the record's strictest member.
pub data Shape { size: Offset, boundary: Boundary }

// All that matters about the members that have been placed so far.
pub data Cursor {
  end: Offset = 0,  // the first char past the room that's been given out
  boundary: Boundary = 1,
  run: Run? = none,  // set if the last member was a bit field
} where not (run is some(open) and open.unit_end < end)

// A run of bit fields. Its current unit ends at `unit_end`, and the next field may use the last
// `spare_bits` before the cursor's end.
pub data Run { unit_size: ScalarSize, unit_end: Offset, spare_bits: Offset }

data StorageUnit { size: ScalarSize, boundary: Boundary }

// An ordinary member's position is its offset. A bit field's is that of its lowest bit, as
// `offset * char_bits + bit`, where bit 0 is a char's lowest. A field with no name has none.
pub data Placed { position: Offset?, next: Cursor }

pub data Layout { positions: List<Offset?>, shape: Shape }

// Lays out each record in turn, under rules that make every choice.
pub fn lay_out_all(records: [Record], machine: Machine, rules: Rules) -> List<Layout> {
  claim result.size == records.size
  claim every compiler: Compiler {
    if compiler.is_for(records, machine, rules) {
      every id, layout in result { compiler.gives(id, layout) }
    }
  }

  var layouts = List<Layout>(), shapes = List<Shape>()
  for id, record in records {
    invariant every compiler: Compiler {
      if compiler.is_for(records, machine, rules) {
        every done in 0..id {
          compiler.gives(done, layouts[done]) and compiler.shape(done) == shapes[done]
        }
      }
    }

    layout = lay_out(record, shapes, machine, rules) catch _ { panic("the rules are complete") }
    shapes.push(layout.shape)
    layouts.push(layout)
  }

  layouts
}

// `shapes` has the shapes of the records that the members may hold.
fn lay_out(record: Record, shapes: [Shape], machine: Machine, rules: Rules) -> Layout {
  claim every compiler: Compiler {
    if succeeds and compiler.is_next(record, shapes, machine, rules) {
      compiler.gives(shapes.size, result)
    }
  }

  var cursor = Cursor {}, positions = List<Offset?>()
  for index, member in record.members {
    invariant positions.size == index
    invariant every compiler: Compiler {
      if compiler.is_next(record, shapes, machine, rules) {
        compiler.cursor(shapes.size, index) == cursor and every done in 0..index {
          compiler.placement(shapes.size, done) is some(found) and found.position == positions[done]
        }
      }
    }

    inner = member.inner().map(id => shapes[id])
    step = place(cursor, record.kind, member, inner, machine, rules)
    prove placed(cursor, record.kind, member, inner, machine, rules) == step
    positions.push(step.position)
    cursor = step.next
  }

  Layout { positions, shape: finish(cursor, rules) }
}

// Places a member in a record of this kind. `inner` is the shape of the record that the member
// holds, if it holds one. It's inline so that `next`, which only tries structs, doesn't test the
// kind.
pub inline fn place(
  cursor: Cursor,
  kind: Kind,
  member: Member,
  inner: Shape?,
  machine: Machine,
  rules: Rules,
) -> Placed {
  // This is what lets the solver leave the other choices out.
  claim if fails choice { may_need(member, choice) }

  claim if succeeds { (result.position is not none) == member.is_named() }

  // No member hands back room that an earlier one took, and a bit field takes at least its width.
  claim if succeeds {
    width = if member is :bits(field) { Int(field.width) } else { 0 }
    bits_taken(result.next, machine.char_bits) >= bits_taken(cursor, machine.char_bits) + width
  }

  match member {
    :single(element) => place_object(cursor, kind, element_shape(element, inner, machine, rules))
    :array(element, length) => {
      item = element_shape(element, inner, machine, rules)
      least = rules.array_boundary else fail Choice.array_boundary
      place_object(cursor, kind, Shape {
        size: item.size * length,
        boundary: max(item.boundary, least),
      })
    }
    :bits(field) => place_bits(cursor, field, machine, rules)
    :zero_width(scalar) => Placed { position: none, next: end_run(cursor, scalar, machine, rules) }
  }
}

spec fn bits_taken(cursor: Cursor, char_bits: Int) -> Int {
  cursor.end * char_bits - if cursor.run is some(run) { run.spare_bits } else { 0 }
}

// An answer that's reached with some choices undecided stands however those are made. This is what
// lets the solver lay out a member once for a whole subset of the rules.
pub proof fn undecided_choices_are_irrelevant(
  cursor: Cursor,
  kind: Kind,
  member: Member,
  inner: Shape?,
  machine: Machine,
  partial: Rules,
  fuller: Rules,
) {
  require fuller.extends(partial)

  claim if place(cursor, kind, member, inner, machine, partial) returns found {
    placed(cursor, kind, member, inner, machine, fuller) == found
  }

  claim if finish(cursor, partial) returns shape { finished(cursor, fuller) == shape }

  unfold placed(cursor, kind, member, inner, machine, fuller)
}

// Whether placing a member may need a choice. It leaves out what an inner record's members need.
pub fn may_need(member: Member, choice: Choice) -> Bool {
  match member {
    :single(element) => element_needs(element, choice)
    :array(element, _) => element_needs(element, choice) or choice is :array_boundary
    :bits(_) => unit_needs(choice) or choice is :packing | :bit_order
    :zero_width(_) => unit_needs(choice) or choice is :zero_width
  }
}

fn element_needs(element: Element, choice: Choice) -> Bool {
  match element {
    :scalar(scalar) => choice == :alignment(scalar)
    :record(_) => choice is :record_boundary
  }
}

fn unit_needs(choice: Choice) -> Bool {
  choice is :unit | :aligning or (choice is :alignment(scalar) and scalar.is_integer)
}

pub fn finish(cursor: Cursor, rules: Rules) -> Shape {
  // The record has room for all of its members.
  claim if succeeds { result.size >= cursor.end } else { fails :tail }

  size = match rules.tail else fail Choice.tail {
    :unpadded => cursor.end
    :padded(least) => cursor.end.round_up(max(cursor.boundary, least))
  }

  Shape { size, boundary: cursor.boundary }
}

fn element_shape(element: Element, inner: Shape?, machine: Machine, rules: Rules) -> Shape {
  match element {
    :scalar(scalar) => Shape { size: machine.size_of(scalar), boundary: rules.alignment(scalar) }
    :record(_) => {
      shape = inner else panic("the caller lays out inner records first")
      least = rules.record_boundary else fail Choice.record_boundary
      Shape { ..shape, boundary: max(shape.boundary, least) }
    }
  }
}

fn place_object(cursor: Cursor, kind: Kind, shape: Shape) -> Placed {
  // It goes on the first boundary that's past the other members, and the next one comes after it.
  claim if kind is :struct {
    result.position is some(offset)
      and offset % shape.boundary == 0
      and cursor.end <= offset < cursor.end + shape.boundary
      and result.next.end == offset + shape.size
  }

  // A union has just the room that its largest member needs.
  claim if kind is :union {
    result.position == 0 and result.next.end == max(cursor.end, shape.size)
  }

  boundary = max(cursor.boundary, shape.boundary)
  if kind is :union {
    return Placed { position: 0, next: Cursor { end: max(cursor.end, shape.size), boundary } }
  }

  offset = cursor.end.round_up(shape.boundary)
  Placed { position: offset, next: Cursor { end: offset + shape.size, boundary } }
}

fn place_bits(cursor: Cursor, field: BitField, machine: Machine, rules: Rules) -> Placed {
  spec bits = Int(machine.char_bits)
  claim if succeeds and is_tidy(cursor, bits, rules) { follows(result.next, cursor, bits, rules) }

  // The position that's reported names just the bits that the field was given.
  claim every bit in 0..bits, char: Int {
    if succeeds
        and is_tidy(cursor, bits, rules)
        and result.position is some(position)
        and field_uses(position, field.width, char, bit, bits, rules) {
      is_new(char, bit, cursor, result.next, bits, rules)
    }
  }

  packing = rules.packing else fail Choice.packing
  unit = storage_unit(field.scalar, field.width, machine, rules)
  is_apart = rules.unit is some(:declared_apart)
    and cursor.run is some(previous)
    and previous.unit_size != unit.size
  (start, end, run) = allocate(cursor, field.width, unit, packing, is_apart, machine.char_bits)
  boundary = boundary_with_field(cursor, unit, field.is_named, rules)
  next = Cursor { end, boundary, run }
  if not field.is_named { return Placed { position: none, next } }

  char_bits = machine.char_bits
  last = start + field.width - 1
  (char, bit) = match rules.bit_order else fail Choice.bit_order {
    :low_first => (start / char_bits, start % char_bits)
    :high_first => (last / char_bits, char_bits - 1 - last % char_bits)
  }

  offset = if packing is :mirrored { 2 * run.unit_end - run.unit_size - 1 - char } else { char }
  position = offset * char_bits + bit
  prove every other_bit in 0..bits, other: Int {
    if is_tidy(cursor, bits, rules)
        and field_uses(position, field.width, other, other_bit, bits, rules) {
      is_new(other, other_bit, cursor, next, bits, rules)
    }
  } by {
    prove position / bits == offset and position % bits == bit
    turned = if packing is :mirrored { mirror(other, run) } else { other }
    prove start <= rank(turned, other_bit, bits, rules) < start + field.width
    given_bits_are_new(cursor, next, start, field.width, other, other_bit, bits, rules)
  }

  Placed { position, next }
}

// Returns a bit field's first bit, counting in the order that bits are handed out, and then the
// cursor's new end and run. With `is_apart`, it can't share the last field's unit.
fn allocate(
  cursor: Cursor,
  width: Width,
  unit: StorageUnit,
  packing: Packing,
  is_apart: Bool,
  char_bits: CharBits,
) -> (Offset, Offset, Run) {
  // The field comes after every bit that's taken, and the next one comes after it.
  claim result.0 >= bits_taken(cursor, char_bits)
  claim result.0 + width == result.1 * char_bits - result.2.spare_bits

  // With whole units, it's inside the open unit, or inside a new one that's past all the others.
  claim if packing is :whole | :mirrored { result.2.unit_end == result.1 }
  claim if packing is :mirrored and has_whole_unit(cursor, char_bits) {
    is_in_unit(cursor, result.2, result.0, char_bits)
  }

  free_bit = cursor.end * char_bits - (cursor.run?.spare_bits else 0)
  fresh_unit = (cursor.run?.unit_end else cursor.end).round_up(unit.boundary)
  stays = not is_apart and match packing {
    :tight => true
    :shared => free_bit % (unit.boundary * char_bits) + width <= unit.size * char_bits
    :opened | :whole | :mirrored => {
      cursor.run is some(run) and free_bit + width <= run.unit_end * char_bits
    }
  }

  start = if stays { free_bit } else { fresh_unit * char_bits }
  used = (start + width).ceil_div(char_bits)
  (unit_size, unit_end) = if packing is :tight | :shared {
    (unit.size, used)  // These reserve nothing past the field.
  } else if stays and cursor.run is some(open) {
    (open.unit_size, Int(open.unit_end))
  } else {
    (unit.size, fresh_unit + unit.size)
  }

  end = if packing is :whole | :mirrored { unit_end } else { used }
  (start, end, Run { unit_size, unit_end, spare_bits: end * char_bits - start - width })
}

fn end_run(cursor: Cursor, scalar: Scalar, machine: Machine, rules: Rules) -> Cursor {
  applies = match rules.zero_width else fail Choice.zero_width {
    :always => true
    :after_bits => cursor.run is not none
    :ignored => false
  }

  if not applies { return cursor }
  unit = storage_unit(scalar, 1, machine, rules)
  Cursor {
    end: (cursor.run?.unit_end else cursor.end).round_up(unit.boundary),
    boundary: boundary_with_field(cursor, unit, false, rules),
  }
}

fn storage_unit(declared: Scalar, width: Width, machine: Machine, rules: Rules) -> StorageUnit {
  scalar = match rules.unit else fail Choice.unit {
    :fixed(fixed) if width <= machine.bits_in(fixed) => fixed
    :fixed(_) | :declared | :declared_apart => declared
  }

  StorageUnit { size: machine.size_of(scalar), boundary: rules.alignment(scalar) }
}

// Returns the record's boundary once it has a bit field in this unit.
fn boundary_with_field(
  cursor: Cursor,
  unit: StorageUnit,
  is_named: Bool,
  rules: Rules,
) -> Boundary {
  if unit.boundary <= cursor.boundary { return cursor.boundary }
  counts = match rules.aligning else fail Choice.aligning {
    :named => is_named
    :all_fields => true
    :no_fields => false
  }

  if counts { unit.boundary } else { cursor.boundary }
}
