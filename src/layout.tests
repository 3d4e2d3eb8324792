import random
import ./model
import ./record { BitField, Width }
import ./machine { Scalar, scalar_count }

fn ilp32() -> Machine {
  Machine.new(8, [(:short, 2), (:int, 4), (:long, 4), (:long_long, 8), (:double, 8)])
}

// Each type is aligned to its size, up to a limit.
fn aligned_to(limit: Boundary, machine: Machine) -> Rules {
  var rules = Rules { array_boundary: 1, record_boundary: 1, tail: :padded(1) }
  for scalar in machine.scalars() {
    rules.alignments[Int(scalar)] = u8(min(machine.size_of(scalar), limit))
  }

  rules
}

fn one(scalar: Scalar) -> Member { :single(:scalar(scalar)) }

// Returns the positions, and then the size.
fn numbers(members: [Member], rules: Rules, machine: Machine = ilp32()) -> List<Int> {
  inner = lay_out(model.numbered(0, [one(:char)]), [], machine, rules).shape
  layout = lay_out(model.numbered(1, members), [inner], machine, rules)
  layout.positions.filter_map(position => position.map(it => Int(it))) + [layout.shape.size]
}

test "members go on their boundaries" {
  members = [one(:char), one(:double), one(:short)]
  expect numbers(members, aligned_to(8, ilp32())) == [0, 8, 16, 24]
  expect numbers(members, aligned_to(4, ilp32())) == [0, 4, 12, 16]
  expect numbers(members, aligned_to(1, ilp32())) == [0, 1, 9, 11]
}

test "a word can have three chars" {
  machine = Machine.new(8, [(:int, 3), (:double, 6)])
  members = [one(:char), one(:double), one(:char)]
  expect numbers(members, aligned_to(3, machine), machine) == [0, 3, 9, 12]
}

test "trailing padding" {
  rules = aligned_to(2, ilp32())
  members = [one(:int), one(:char)]
  expect numbers(members, Rules { ..rules, tail: :unpadded }) == [0, 4, 5]
  expect numbers(members, Rules { ..rules, tail: :padded(1) }) == [0, 4, 6]
  expect numbers(members, Rules { ..rules, tail: :padded(4) }) == [0, 4, 8]
}

test "arrays and inner records can have boundaries of their own" {
  rules = aligned_to(4, ilp32())
  members: List<Member> = [one(:char), :array(:scalar(:char), 2), :single(:record(0))]
  expect numbers(members, rules) == [0, 1, 3, 4]
  expect numbers(members, Rules { ..rules, array_boundary: 2 }) == [0, 2, 4, 6]
  expect numbers(members, Rules { ..rules, record_boundary: 4 }) == [0, 1, 4, 8]
}

test "a union has its largest member's size and its strictest member's boundary" {
  rules = aligned_to(4, ilp32())
  union = model.numbered(0, [:array(:scalar(:char), 5), one(:int), one(:char)], :union)
  expect lay_out(union, [], ilp32(), rules)
    == Layout { positions: [0, 0, 0], shape: Shape { size: 8, boundary: 4 } }
  expect lay_out(union, [], ilp32(), Rules { ..rules, tail: :unpadded }).shape.size == 5
  expect lay_out(union, [], ilp32(), Rules { ..rules, array_boundary: 6 }).shape.size == 6
}

test "a layout names the first undecided choice that it needs" {
  record = model.numbered(0, [one(:int)])
  expect lay_out(record, [], ilp32(), Rules {}) fails :alignment(:int)
  expect lay_out(record, [], ilp32(), Rules { ..aligned_to(4, ilp32()), tail: none }) fails :tail
}

fn bits(scalar: Scalar, width: Width) -> Member {
  :bits(BitField { scalar, width, is_named: true })
}

fn system_v() -> Rules {
  Rules {
    ..aligned_to(8, ilp32()),
    packing: :shared,
    unit: :declared,
    bit_order: :low_first,
    zero_width: :always,
    aligning: :named,
  }
}

test "each way of packing bit fields" {
  members = [one(:char), bits(:int, 20), bits(:int, 6), one(:char)]
  expect numbers(members, Rules { ..system_v(), packing: :tight }) == [0, 8, 28, 5, 8]
  expect numbers(members, Rules { ..system_v(), packing: :shared }) == [0, 8, 32, 5, 8]
  expect numbers(members, Rules { ..system_v(), packing: :opened }) == [0, 32, 52, 8, 12]
  expect numbers(members[..2] + [one(:char)], Rules { ..system_v(), packing: :opened })
    == [0, 32, 7, 8]
  expect numbers(members[..2] + [one(:char)], Rules { ..system_v(), packing: :whole })
    == [0, 32, 8, 12]
  expect numbers(members, Rules { ..system_v(), packing: :mirrored }) == [0, 56, 44, 8, 12]
}

test "a big-endian machine has a field's lowest bit at its far end" {
  rules = Rules { ..system_v(), bit_order: :high_first }
  expect numbers([bits(:int, 3), bits(:int, 9)], rules) == [5, 8 + 4, 4]
}

test "the storage unit" {
  members = [bits(:char, 3), bits(:int, 7)]
  expect numbers(members, Rules { ..system_v(), unit: :declared }) == [0, 3, 4]
  expect numbers(members, Rules { ..system_v(), unit: :declared_apart }) == [0, 32, 8]
  expect numbers(members, Rules { ..system_v(), unit: :fixed(:char) }) == [0, 8, 2]
  expect numbers([bits(:int, 9)], Rules { ..system_v(), unit: :fixed(:char) }) == [0, 4]
}

test "fields of zero width, and fields with no name" {
  members: List<Member> = [one(:char), :zero_width(:int), one(:char)]
  expect numbers(members, system_v()) == [0, 4, 5]
  expect numbers(members, Rules { ..system_v(), aligning: :all_fields }) == [0, 4, 8]
  expect numbers(members, Rules { ..system_v(), zero_width: :after_bits }) == [0, 1, 2]
  expect numbers([bits(:int, 1), :zero_width(:int), bits(:int, 1)], Rules {
    ..system_v(),
    zero_width: :ignored,
  }) == [0, 1, 4]

  padding: Member = :bits(BitField { scalar: :int, width: 3, is_named: false })
  expect numbers([padding, one(:char)], system_v()) == [1, 2]
}

test "layouts match the model's, and no bit is used twice or lies outside its record" (seed: u64) {
  var rng = random.new(seed)
  machine = model.random_machine(edit rng)
  records = model.random_records(edit rng, machine, 3, 8)
  for _ in 0..5 {
    rules = model.random_rules(edit rng, machine)
    layouts = lay_out_all(records, machine, rules)
    for id, expected in model.compile(records, machine, rules) {
      layout = layouts[id]
      expect layout.positions.map(position => position.map(it => Int(it))) == expected.positions
      expect layout.shape == Shape { size: expected.size, boundary: expected.boundary }
      expect Set.of(expected.bits).size == expected.bits.size
      expect expected.bits.all(bit => 0 <= bit < layout.shape.size * machine.char_bits)
    }
  }
}
