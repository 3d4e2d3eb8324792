// A slow, plain compiler for the tests, which follows README.md's words a bit at a time. It shares
// no code with layout.stet. Also here are random machines, rules and records.
import random { Rng }
import ./machine { Machine, Scalar }
import ./notebook { Measurement, Quantity }
import ./record { BitField, Element, Kind, Member, Record }
import ./rules { Aligning, Answer, BitOrder, Packing, Rules, Unit, ZeroWidth }

// `bits` has every bit of memory that a named member uses.
pub data Compiled { positions: List<Int?>, size: Int, boundary: Int, bits: List<Int> }

fn step_to(from: Int, multiple: Int) -> Int {
  var at = from
  while at % multiple != 0 { at += 1 }
  at
}

fn known<T: Copy>(answer: T?) -> T { answer else panic("the model needs complete rules") }

// Compiles each record in turn.
pub fn compile(records: [Record], machine: Machine, rules: Rules) -> List<Compiled> {
  var done = List<Compiled>()
  for record in records {
    done.push(match record.kind {
      :struct => compile_struct(record.members, done, machine, rules)
      :union => compile_union(record.members, done, machine, rules)
    })
  }

  done
}

fn compile_union(members: [Member], done: [Compiled], machine: Machine, rules: Rules) -> Compiled {
  measured = members.map(member => measure(member, done, machine, rules))
  largest = known(measured.map(it => it.0).max())
  boundary = known(measured.map(it => it.1).max())
  size = if rules.tail is some(:padded(least)) {
    step_to(largest, max(boundary, least))
  } else {
    largest
  }

  Compiled {
    positions: members.map(_ => 0),
    size,
    boundary,
    bits: List.filled_by(largest * machine.char_bits, bit => bit),
  }
}

fn compile_struct(members: [Member], done: [Compiled], machine: Machine, rules: Rules) -> Compiled {
  char = Int(machine.char_bits)
  packing = known(rules.packing)
  var out = Compiled { positions: [], size: 0, boundary: 1, bits: [] }

  // These count bits. `unit_bits` is 0 unless the last member was a bit field.
  var free = 0, unit_from = 0, unit_bits = 0
  for member in members {
    if member is :single(_) | :array(_, _) {
      (size, boundary) = measure(member, done, machine, rules)
      if unit_bits > 0 and packing is :whole | :mirrored { free = unit_from + unit_bits }
      free = step_to(free, boundary * char)
      out.positions.push(free / char)
      out.boundary = max(out.boundary, boundary)
      for bit in free..free + size * char { out.bits.push(bit) }
      free += size * char
      unit_bits = 0
      continue
    }

    (declared, width, is_named) = match member {
      :bits(field) => (field.scalar, Int(field.width), field.is_named)
      :zero_width(scalar) => (scalar, 0, false)
      else => panic("handled above")
    }

    out.positions.push(none)
    if width == 0 and rules.zero_width == :ignored { continue }
    if width == 0 and rules.zero_width == :after_bits and unit_bits == 0 { continue }

    var scalar = declared
    if rules.unit is some(:fixed(fixed)) and known(machine.sizes[Int(fixed)]) * char >= width {
      scalar = fixed
    }

    size = known(machine.sizes[Int(scalar)]) * char
    boundary = Int(known(rules.alignments[Int(scalar)]))
    if rules.aligning == :all_fields or (rules.aligning == :named and is_named) {
      out.boundary = max(out.boundary, boundary)
    }

    has_units = packing is :opened | :whole | :mirrored
    moves = width == 0
      or (rules.unit == :declared_apart and unit_bits > 0 and unit_bits != size)
      or (packing == :shared and free + width > free - free % (boundary * char) + size)
      or (has_units and (unit_bits == 0 or free + width > unit_from + unit_bits))
    if moves {
      if has_units and unit_bits > 0 { free = unit_from + unit_bits }
      free = step_to(free, boundary * char)
      unit_from = free
    }

    if moves or not has_units {
      unit_bits = if width == 0 { 0 } else { size }
    }

    if is_named {
      high_first = rules.bit_order == :high_first
      for index in 0..width {
        var offset = (free + index) / char, bit = (free + index) % char
        if high_first { bit = char - 1 - bit }
        if packing == :mirrored {
          offset = (unit_from + unit_bits) / char - 1 - (offset - unit_from / char)
        }

        out.bits.push(offset * char + bit)
        if index == (if high_first { width - 1 } else { 0 }) {
          out.positions[out.positions.size - 1] = offset * char + bit
        }
      }
    }

    free += width
  }

  if unit_bits > 0 and packing is :whole | :mirrored { free = unit_from + unit_bits }
  out.size = step_to(free, char) / char
  if rules.tail is some(:padded(least)) { out.size = step_to(out.size, max(out.boundary, least)) }
  out
}

fn measure(member: Member, done: [Compiled], machine: Machine, rules: Rules) -> (Int, Int) {
  match member {
    :single(:scalar(scalar)) =>
      (known(machine.sizes[Int(scalar)]), known(rules.alignments[Int(scalar)]))
    :single(:record(id)) => (done[id].size, max(done[id].boundary, known(rules.record_boundary)))
    :array(element, length) => {
      (size, boundary) = measure(:single(element), done, machine, rules)
      (size * length, max(boundary, known(rules.array_boundary)))
    }
    else => panic("a bit field has no size of its own")
  }
}

pub fn pick<T: Copy>(edit rng: Rng, items: [T]) -> T { known(rng.choice(items)) }

pub fn larger_machines() -> List<Machine> {
  [
    Machine.new(8, [(:int, 2), (:long, 4), (:double, 8), (:pointer, 2)]),
    Machine.new(8, [(:short, 2), (:int, 4), (:long_long, 8), (:long_double, 10)]),
    Machine.new(9, [(:short, 2), (:int, 4), (:long, 4), (:double, 8)]),
    Machine.new(8, [(:int, 3), (:long, 6), (:float, 6)]),
    Machine.new(16, [(:int, 1), (:long, 2)]),
    Machine.new(8, [(:int, 2), (:pointer, 6), (:word_pointer, 4)]),
  ]
}

pub fn random_machine(edit rng: Rng) -> Machine { pick(edit rng, larger_machines()) }

// The boundaries here needn't suit the machine, as a layout has to be sound for any of them.
pub fn random_rules(edit rng: Rng, machine: Machine) -> Rules {
  var units: List<Unit> = [:declared, :declared, :declared_apart]
  var rules = Rules {}
  for scalar in machine.scalars() {
    rules.alignments[Int(scalar)] = u8(rng.between(1, 6))
    if scalar.is_integer { units.push(:fixed(scalar)) }
  }

  rules.array_boundary = rng.between(1, 4)
  rules.record_boundary = rng.between(1, 4)
  rules.tail = if rng.chance(0.3) { :unpadded } else { :padded(rng.between(1, 4)) }
  rules.packing = pick(edit rng, Packing.all)
  rules.unit = pick(edit rng, units)
  rules.bit_order = pick(edit rng, BitOrder.all)
  rules.zero_width = pick(edit rng, ZeroWidth.all)
  rules.aligning = pick(edit rng, Aligning.all)
  rules
}

// Each record has a named member, and may hold earlier records. Some are unions.
pub fn random_records(edit rng: Rng, machine: Machine, count: Int, longest: Int) -> List<Record> {
  var records = List<Record>()
  while records.size < count {
    var members = List<Member>()
    for _ in 0..rng.between(1, longest) {
      members.push(random_member(edit rng, machine, records.size))
    }

    if not members.any(member => member.is_named()) { continue }
    is_union = not members.any(member => member.is_bit_field()) and rng.chance(0.5)
    records.push(numbered(records.size, members, if is_union { :union } else { :struct }))
  }

  records
}

// The same, but each record also holds the one before it, alone or in an array.
pub fn nested_records(edit rng: Rng, machine: Machine, count: Int, longest: Int) -> List<Record> {
  var records = random_records(edit rng, machine, count, longest)
  for id in 1..count {
    var members = copy records[id].members
    held = Element.record(id - 1)
    member: Member = if rng.chance(0.3) { :array(held, rng.between(1, 3)) } else { :single(held) }
    members.insert(rng.below(members.size + 1), member)
    records[id] = numbered(id, members, records[id].kind)
  }

  records
}

// A record that can be laid out in a great many ways.
pub fn long_record(edit rng: Rng, machine: Machine) -> List<Member> {
  var members: List<Member> = [:single(:scalar(:char))]
  while members.size < 40 { members.push(random_member(edit rng, machine, 0)) }
  members
}

fn random_member(edit rng: Rng, machine: Machine, earlier: Int) -> Member {
  integer = pick(edit rng, machine.scalars().filter(scalar => scalar.is_integer))
  element: Element = if earlier > 0 and rng.chance(0.25) {
    :record(rng.below(earlier))
  } else {
    :scalar(pick(edit rng, machine.scalars()))
  }

  match rng.below(10) {
    0..=3 => :single(element)
    4 => :array(element, rng.between(1, 3))
    5 => :zero_width(integer)
    else => {
      widest = if rng.chance(0.5) { min(5, machine.char_bits) } else { machine.bits_in(integer) }
      :bits(BitField { scalar: integer, width: rng.between(1, widest), is_named: rng.chance(0.8) })
    }
  }
}

pub fn numbered(id: Int, members: [Member], kind: Kind = :struct) -> Record {
  names = List.filled_by(members.size, i => if members[i].is_named() { "m{i}" } else { "" })
  Record { kind, name: "r{id}", members, names }
}

pub fn named(records: [List<Member>]) -> List<Record> {
  List.filled_by(records.size, id => numbered(id, records[id]))
}

// Returns the line that begins a notebook for this machine.
pub fn sizes_line(machine: Machine) -> Text {
  sizes = machine.scalars().map(scalar => " sizeof {scalar.title} = {machine.size_of(scalar)}")
  "CHAR_BIT = {machine.char_bits}{sizes.join("")}\n"
}

// Returns all that could be measured of a compiled record.
pub fn Compiled.readings(self) -> List<(Quantity, Int)> {
  var readings = List<(Quantity, Int)>()
  for index, position in @positions {
    if position is some(value) { readings.push((:position(index), value)) }
  }

  readings.push((:size, @size))
  readings
}

// A row that `--inner` prints. Only a bit field has a bit.
pub data Row { label: Text, chars: Int, bit: Int? = none }

pub fn inner_rows(records: [Record], compiled: [Compiled], machine: Machine, id: Int) -> List<Row> {
  rows = member_rows(records, compiled, machine, id)
  rows.map(row => Row { ..row, label: "{records[id].name}.{row.label}" })
    + [Row { label: "sizeof {records[id].name}", chars: compiled[id].size }]
}

fn member_rows(records: [Record], compiled: [Compiled], machine: Machine, id: Int) -> List<Row> {
  var rows = List<Row>()
  for index, member in records[id].members {
    at = compiled[id].positions[index] else continue
    name = records[id].names[index]
    if member is :bits(_) {
      rows.push(Row { label: name, chars: at / machine.char_bits, bit: at % machine.char_bits })
      continue
    }

    rows.push(Row { label: name, chars: at })
    (held, item) = match member {
      :single(:record(held)) => (held, "")
      :array(:record(held), _) => (held, "[0]")
      else => continue
    }

    for row in member_rows(records, compiled, machine, held) {
      rows.push(Row { ..row, label: "{name}{item}.{row.label}", chars: at + row.chars })
    }
  }

  rows
}

// A machine whose family is small enough to try in full.
pub fn small_machine() -> Machine { Machine.new(4, [(:int, 2)]) }

// Lists that family as README.md describes it.
pub fn small_family() -> List<Rules> {
  var all = List<Rules>()
  for n in 0..2 * 2 * 2 * 2 * 3 * 5 * 4 * 2 * 3 * 3 {
    var rules = Rules {}
    rules.alignments[Int(Scalar.char)] = u8(1 + n % 2)
    rules.alignments[Int(Scalar.int)] = u8(1 + n / 2 % 2)
    rules.array_boundary = 1 + n / 4 % 2
    rules.record_boundary = 1 + n / 8 % 2
    rules.tail = if n / 16 % 3 == 0 { :unpadded } else { :padded(n / 16 % 3) }
    rules.packing = Packing.all[n / 48 % 5]
    rules.unit = [Unit.declared, :declared_apart, :fixed(:char), :fixed(:int)][n / 240 % 4]
    rules.bit_order = BitOrder.all[n / 960 % 2]
    rules.zero_width = ZeroWidth.all[n / 1920 % 3]
    rules.aligning = Aligning.all[n / 5760]
    all.push(rules)
  }

  all
}

// Machines whose families can be tried in full: with words of 2 chars, of 3, and with three types.
pub fn small_machines() -> List<Machine> {
  [small_machine(), Machine.new(3, [(:int, 3)]), Machine.new(5, [(:int, 1), (:long, 2)])]
}

// Lists the answers to each choice, as README.md's table gives them for any machine.
pub fn choices(machine: Machine) -> List<List<Answer>> {
  int_size = known(machine.sizes[Int(Scalar.int)])
  numbers = List.filled_by(32, n => n + 1)
  var rows = List<List<Answer>>(), units: List<Unit> = [:declared, :declared_apart, :fixed(:int)]
  for scalar in Scalar.all {
    size = machine.sizes[Int(scalar)] else continue
    dividing = numbers.filter(n => size % n == 0 or int_size % n == 0)
    rows.push(dividing.map(n => Answer.alignment(scalar, n)))
    if scalar.is_integer and scalar is not :int { units.push(:fixed(scalar)) }
  }

  boundaries = numbers.filter(n => machine.sizes.any(it => it is some(size) and size % n == 0))
  rows + [
    boundaries.map(n => Answer.array_boundary(n)),
    boundaries.map(n => Answer.record_boundary(n)),
    [Answer.tail(:unpadded)] + boundaries.map(n => Answer.tail(:padded(n))),
    Packing.all.map(it => Answer.packing(it)),
    units.map(it => Answer.unit(it)),
    BitOrder.all.map(it => Answer.bit_order(it)),
    ZeroWidth.all.map(it => Answer.zero_width(it)),
    Aligning.all.map(it => Answer.aligning(it)),
  ]
}

// Lists every way to take one answer from each row.
pub fn combinations(rows: [List<Answer>]) -> List<Rules> {
  var all: List<Rules> = [Rules {}]
  for answers in rows {
    all = all.flat_map(rules => answers.map(answer => adopting(rules, answer)))
  }

  all
}

pub fn adopting(take rules: Rules, answer: Answer) -> Rules {
  rules.adopt(answer)
  rules
}

// Returns some of what a compiler with these rules would print, with a line for each.
pub fn measure_some(
  edit rng: Rng,
  records: [Record],
  machine: Machine,
  rules: Rules,
) -> List<Measurement> {
  var measurements = List<Measurement>()
  for record, compiled in compile(records, machine, rules) {
    for (quantity, value) in compiled.readings() {
      if rng.chance(0.6) {
        measurements.push(Measurement { record, quantity, value, line: measurements.size + 1 })
      }
    }
  }

  measurements
}

pub fn explains(
  rules: Rules,
  records: [Record],
  machine: Machine,
  measurements: [Measurement],
) -> Bool {
  compiled = compile(records, machine, rules)
  measurements.all(it => match it.quantity {
    :position(member) => compiled[it.record].positions[member] == it.value
    :size => compiled[it.record].size == it.value
  })
}
