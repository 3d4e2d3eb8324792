// Rule 6 of NOTES.md: only a union's members share a bit of memory, and no member lies outside its
// record.
part of layout

pub proof fn members_are_apart(compiler: Compiler, id: Int, char: Int, bit: Int) {
  require 0 <= bit < compiler.machine.char_bits, Int.min_value() <= char <= Int.max_value()

  spec count = compiler.member_count(id)

  claim every j in 0..count, i in 0..j {
    if compiler.uses(id, i, char, bit) and compiler.uses(id, j, char, bit) { compiler.is_union(id) }
  }

  claim every index in 0..count {
    if compiler.uses(id, index, char, bit) and compiler.shape(id) is some(shape) {
      0 <= char < shape.size
    }
  }

  prove every j in 0..count, i in 0..j {
    if compiler.uses(id, i, char, bit) and compiler.uses(id, j, char, bit) { compiler.is_union(id) }
  } by {
    used_bits_stay_taken(compiler, id, j, char, bit)
    member_takes_new_bits(compiler, id, j, char, bit)
  }

  used_bits_stay_taken(compiler, id, count, char, bit)
}

pub proof fn union_members_are_at_zero(compiler: Compiler, id: Int, index: Int) {
  require compiler.is_union(id)

  claim if compiler.placement(id, index) is some(found) { found.position == 0 }
}

pub spec fn Compiler.is_union(self, id: Int) -> Bool { @records.get(id)?.kind == :union }

// Whether a named member uses a bit of memory. It goes only by the position that's reported for the
// member, and by its declaration.
pub spec fn Compiler.uses(self, id: Int, index: Int, char: Int, bit: Int) -> Bool {
  position = @placement(id, index)?.position else return false
  member = @records.get(id)?.members.get(index) else return false
  inner = if member.inner() is some(held) { @shape(held) } else { none }
  member_uses(member, inner, position, char, bit, @machine, @rules)
}

spec fn member_uses(
  member: Member,
  inner: Shape?,
  position: Int,
  char: Int,
  bit: Int,
  machine: Machine,
  rules: Rules,
) -> Bool {
  match member {
    :single(element) => position <= char < position + element_size(element, inner, machine)
    :array(element, length) =>
      position <= char < position + element_size(element, inner, machine) * length
    :bits(field) => field_uses(position, field.width, char, bit, machine.char_bits, rules)
    :zero_width(_) => false
  }
}

spec fn element_size(element: Element, inner: Shape?, machine: Machine) -> Int {
  if element is :scalar(scalar) { machine.sizes[Int(scalar)] else 0 } else { inner?.size else 0 }
}

// A field's bits go up from its lowest. After a char's highest bit they carry on in the next char,
// or in the one before if just one of `high first` and `mirrored` applies.
spec fn field_uses(
  position: Int,
  width: Int,
  char: Int,
  bit: Int,
  char_bits: CharBits,
  rules: Rules,
) -> Bool {
  is_backward = (rules.bit_order is some(:high_first)) != (rules.packing is some(:mirrored))
  steps = if is_backward { position / char_bits - char } else { char - position / char_bits }
  0 <= steps * char_bits + bit - position % char_bits < width
}

// The rest of this file is the proof. Each member uses only bits that are taken after it, and a bit
// that's taken stays so. In a struct, they weren't taken before it.

// A bit's place in the order that bits are handed out, if its unit isn't mirrored.
spec fn rank(char: Int, bit: Int, char_bits: Int, rules: Rules) -> Int {
  char * char_bits + if rules.bit_order is some(:high_first) { char_bits - 1 - bit } else { bit }
}

spec fn mirror(char: Int, run: Run) -> Int { 2 * run.unit_end - run.unit_size - 1 - char }

spec fn is_taken(char: Int, bit: Int, cursor: Cursor, char_bits: Int, rules: Rules) -> Bool {
  turned = if rules.packing is some(:mirrored)
      and cursor.run is some(run)
      and run.unit_end - run.unit_size <= char < run.unit_end {
    mirror(char, run)
  } else {
    char
  }

  rank(turned, bit, char_bits, rules) < bits_taken(cursor, char_bits)
}

// Whether a member of this kind of record may use a bit.
spec fn is_given(
  kind: Kind,
  char: Int,
  bit: Int,
  before: Cursor,
  after: Cursor,
  char_bits: Int,
  rules: Rules,
) -> Bool {
  match kind {
    :struct => is_new(char, bit, before, after, char_bits, rules)
    :union => char >= 0 and is_taken(char, bit, after, char_bits, rules)
  }
}

spec fn is_new(
  char: Int,
  bit: Int,
  before: Cursor,
  after: Cursor,
  char_bits: Int,
  rules: Rules,
) -> Bool {
  char >= 0
    and not is_taken(char, bit, before, char_bits, rules)
    and is_taken(char, bit, after, char_bits, rules)
}

// Whether any open unit ends at the cursor, and holds all the spare bits.
spec fn has_whole_unit(cursor: Cursor, char_bits: Int) -> Bool {
  run = cursor.run else return true
  run.unit_size <= run.unit_end == cursor.end and run.spare_bits <= run.unit_size * char_bits
}

spec fn is_tidy(cursor: Cursor, char_bits: Int, rules: Rules) -> Bool {
  bits_taken(cursor, char_bits) >= 0
    and (rules.packing is not some(:mirrored) or has_whole_unit(cursor, char_bits))
}

// Whether a field that starts at this rank is in the run's unit, and that is the cursor's or past
// it.
spec fn is_in_unit(cursor: Cursor, run: Run, start: Int, char_bits: Int) -> Bool {
  first = run.unit_end - run.unit_size
  start >= first * char_bits
    and (first >= cursor.end
      or (cursor.run is some(open)
        and open.unit_end == run.unit_end
        and open.unit_size == run.unit_size))
}

spec fn follows(after: Cursor, before: Cursor, char_bits: Int, rules: Rules) -> Bool {
  is_tidy(after, char_bits, rules) and every bit in 0..char_bits, char: Int {
    if is_taken(char, bit, before, char_bits, rules) {
      is_taken(char, bit, after, char_bits, rules)
    }
  }
}

// Whether `allocate` could have given a field these bits.
spec fn is_allocation(
  before: Cursor,
  after: Cursor,
  start: Int,
  width: Int,
  char_bits: Int,
  rules: Rules,
) -> Bool {
  run = after.run else return false
  is_tidy(before, char_bits, rules)
    and width >= 1
    and char_bits >= 1
    and start >= bits_taken(before, char_bits)
    and start + width == bits_taken(after, char_bits)
    and (rules.packing is not some(:mirrored)
      or (run.unit_end == after.end and is_in_unit(before, run, start, char_bits)))
}

proof fn given_bits_are_new(
  before: Cursor,
  after: Cursor,
  start: Int,
  width: Int,
  char: Int,
  bit: Int,
  char_bits: Int,
  rules: Rules,
) {
  spec turned = if rules.packing is some(:mirrored) and after.run is some(run) {
    mirror(char, run)
  } else {
    char
  }

  require is_allocation(before, after, start, width, char_bits, rules), 0 <= bit < char_bits
  require start <= rank(turned, bit, char_bits, rules) < start + width

  claim is_new(char, bit, before, after, char_bits, rules)
}

proof fn step_takes_new_bits(
  cursor: Cursor,
  kind: Kind,
  member: Member,
  inner: Shape?,
  machine: Machine,
  rules: Rules,
  char: Int,
  bit: Int,
) {
  spec char_bits = Int(machine.char_bits)

  require is_tidy(cursor, char_bits, rules),
    0 <= bit < char_bits,
    Int.min_value() <= char <= Int.max_value()

  claim if placed(cursor, kind, member, inner, machine, rules) is some(found) {
    is_tidy(found.next, char_bits, rules)
      and (not is_taken(char, bit, cursor, char_bits, rules)
        or is_taken(char, bit, found.next, char_bits, rules))
  }

  claim if placed(cursor, kind, member, inner, machine, rules) is some(found)
      and found.position is some(position)
      and member_uses(member, inner, position, char, bit, machine, rules) {
    is_given(kind, char, bit, cursor, found.next, char_bits, rules)
  }
}

proof fn member_takes_new_bits(compiler: Compiler, id: Int, index: Int, char: Int, bit: Int) {
  spec char_bits = Int(compiler.machine.char_bits)

  require 0 <= bit < char_bits, index >= 0, Int.min_value() <= char <= Int.max_value()
  require if compiler.cursor(id, index) is some(cursor) {
    is_tidy(cursor, char_bits, compiler.rules)
  }

  claim if compiler.placement(id, index) is some(found) {
    compiler.cursor(id, index) is some(cursor)
      and is_tidy(found.next, char_bits, compiler.rules)
      and (not is_taken(char, bit, cursor, char_bits, compiler.rules)
        or is_taken(char, bit, found.next, char_bits, compiler.rules))
      and (not compiler.uses(id, index, char, bit)
        or is_given(
          compiler.records[id].kind,
          char,
          bit,
          cursor,
          found.next,
          char_bits,
          compiler.rules,
        ))
  }

  if compiler.cursor(id, index) is some(cursor)
      and compiler.records.get(id)?.members.get(index) is some(member) {
    inner = if member.inner() is some(held) { compiler.shape(held) } else { none }
    step_takes_new_bits(
      cursor,
      compiler.records[id].kind,
      member,
      inner,
      compiler.machine,
      compiler.rules,
      char,
      bit,
    )
  }
}

proof fn used_bits_stay_taken(compiler: Compiler, id: Int, count: Int, char: Int, bit: Int) {
  spec char_bits = Int(compiler.machine.char_bits)

  require 0 <= bit < char_bits, count >= 0, Int.min_value() <= char <= Int.max_value()
  decreases count

  claim if compiler.cursor(id, count) is some(cursor) {
    is_tidy(cursor, char_bits, compiler.rules) and every index in 0..count {
      if compiler.uses(id, index, char, bit) {
        char >= 0 and is_taken(char, bit, cursor, char_bits, compiler.rules)
      }
    }
  }

  if count > 0 {
    used_bits_stay_taken(compiler, id, count - 1, char, bit)
    member_takes_new_bits(compiler, id, count - 1, char, bit)
  }
}
