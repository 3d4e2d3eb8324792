import random
import ./diagram { everything }
import ./machine { Machine }
import ./model

test "the suspects contradict each other, and each is needed, by trying every set of rules" {
  var rng = random.new(each(0..12)), family = Family.new(model.small_machine())
  records = model.random_records(edit rng, family.machine, 4, 4)
  all_rules = model.small_family()

  // Mix the printouts of different compilers until nothing explains them.
  var measurements = List<Measurement>()
  while solve(edit family, records, measurements) is not none {
    truth = model.pick(edit rng, all_rules)
    for it in model.measure_some(edit rng, records, family.machine, truth) {
      is_new =
        not measurements.any(other => (other.record, other.quantity) == (it.record, it.quantity))
      if rng.chance(if is_new { 0.5 } else { 0.05 }) { measurements.push(it) }
    }
  }

  found = suspects(edit family, records, measurements)
  listed = found.map(suspect => suspect.measurement)
  expect listed.all(it => measurements.has(it))
  expect not all_rules.any(rules => model.explains(rules, records, family.machine, listed))
  for index, suspect in found {
    fewer = listed[..index] + listed[index + 1..]
    expect all_rules.any(rules => model.explains(rules, records, family.machine, fewer))
    if suspect.otherwise is some(prediction) {
      expect not prediction.shares.any(share => share.value == suspect.measurement.value)
    }
  }
}

// Returns how many nodes it takes to find the suspects, and to solve the last measurement alone.
// Those stand for time and memory.
fn work(machine: Machine, records: [Record], measurements: [Measurement]) -> (Int, Int) {
  var blaming = Family.new(machine), alone = Family.new(machine)
  _ = suspects(edit blaming, records, measurements)
  _ = solve(edit alone, records, measurements.last_items(1))
  (blaming.sets.node_count(), alone.sets.node_count())
}

test "a long record's miscopied size is found without trying it under every set of rules" {
  members = List.filled_by(20, i => "char a{i}; unsigned b{i}:5; long c{i};").join(" ")
  offsets =
    List.filled_by(20, i => "t.a{i} = {16 * i} t.b{i} = {16 * i + 1} bit 0 t.c{i} = {16 * i + 8}")
  book = notebook.parse(
    "CHAR_BIT = 8 sizeof int = 4 sizeof long = 8 struct t \{ {members} };"
      + "{offsets.join(" ")} sizeof t = 240"
  )
  (blaming, alone) = work(book.machine, book.catalog.records, book.measurements)
  expect blaming < alone
}

// One case may cost more, where the lines that clash say little else. So this compares the totals.
test "blaming long records' sizes costs less than solving each size alone" {
  set_time_limit(120s)
  machine = each(model.larger_machines())
  var rng = random.new(0), family = Family.new(machine), blaming = 0, alone = 0
  for _ in 0..4 {
    records = model.named([model.long_record(edit rng, machine)])
    compiled = List.filled_by(2, _ => {
      rules = family.rules_at(everything, rng.below(family.count(everything)))
      model.compile(records, machine, rules)[0]
    })

    // The offsets are one compiler's, and the size is another's.
    measurements = model.Compiled { ..compiled[0], size: compiled[1].size }.readings()
      .map(((quantity, value)) => Measurement { record: 0, quantity, value, line: 1 })
    if solve(edit family, records, measurements) is not none { continue }

    costs = work(machine, records, measurements)
    blaming += costs.0
    alone += costs.1
  }

  expect blaming < alone
}
