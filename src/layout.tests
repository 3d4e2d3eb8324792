import ./machine { Scalar, scalar_count }

fn ilp32() -> Machine {
  Machine.new(8, [(:short, 2), (:int, 4), (:long, 4), (:long_long, 8), (:double, 8)])
}

// Each type is aligned to its size, up to a limit.
fn aligned_to(limit: Boundary, machine: Machine) -> Rules {
  var rules = Rules { array_boundary: 1, record_boundary: 1, tail: :padded(1) }
  for scalar in machine.scalars() {
    rules.alignments[Int(scalar)] = min(machine.size_of(scalar), limit)
  }

  rules
}

fn one(scalar: Scalar) -> Member { :single(:scalar(scalar)) }

// Returns the positions, and then the size.
fn numbers(members: [Member], rules: Rules, machine: Machine = ilp32()) -> List<Int> {
  inner = lay_out([one(:char)], [], machine, rules).shape
  layout = lay_out(members, [inner], machine, rules)
  layout.positions.filter_map(position => position.map(it => Int(it))) + [layout.shape.size]
}

test "members go on their boundaries" {
  members = [one(:char), one(:double), one(:short)]
  expect numbers(members, aligned_to(8, ilp32())) == [0, 8, 16, 24]
  expect numbers(members, aligned_to(4, ilp32())) == [0, 4, 12, 16]
  expect numbers(members, aligned_to(1, ilp32())) == [0, 1, 9, 11]
}

test "a word can have three chars" {
  machine = Machine.new(8, [(:int, 3), (:double, 6)])
  members = [one(:char), one(:double), one(:char)]
  expect numbers(members, aligned_to(3, machine), machine) == [0, 3, 9, 12]
}

test "trailing padding" {
  rules = aligned_to(2, ilp32())
  members = [one(:int), one(:char)]
  expect numbers(members, Rules { ..rules, tail: :unpadded }) == [0, 4, 5]
  expect numbers(members, Rules { ..rules, tail: :padded(1) }) == [0, 4, 6]
  expect numbers(members, Rules { ..rules, tail: :padded(4) }) == [0, 4, 8]
}

test "arrays and inner records can have boundaries of their own" {
  rules = aligned_to(4, ilp32())
  members: List<Member> = [one(:char), :array(:scalar(:char), 2), :single(:record(0))]
  expect numbers(members, rules) == [0, 1, 3, 4]
  expect numbers(members, Rules { ..rules, array_boundary: 2 }) == [0, 2, 4, 6]
  expect numbers(members, Rules { ..rules, record_boundary: 4 }) == [0, 1, 4, 8]
}

test "a layout names the first undecided choice that it needs" {
  expect lay_out([one(:int)], [], ilp32(), Rules {}) fails :alignment(:int)
  expect lay_out([one(:int)], [], ilp32(), Rules {
    ..aligned_to(4, ilp32()),
    tail: none,
  }) fails :tail
}
