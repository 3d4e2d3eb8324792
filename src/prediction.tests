import random
import ./diagram { everything }
import ./model
import ./survivors { solve }

test "a prediction counts the survivors that give each value, and is certain only if they all agree" {
  var rng = random.new(each(100..116)), family = Family.new(model.small_machine())
  records = model.random_records(edit rng, family.machine, 3, 4)
  all_rules = model.small_family()
  truth = model.pick(edit rng, all_rules)
  measurements = model.measure_some(edit rng, records[..2], family.machine, truth)
  readings = all_rules
    .filter(rules => model.explains(rules, records[..2], family.machine, measurements))
    .map(rules => model.compile(records, family.machine, rules)[2].readings())

  survivors = solve(edit family, records, measurements) else panic("nothing survived")
  predictions = predict(edit family, survivors, records, 2)
  expect predictions.map(it => it.subject) == readings[0].map(it => Subject { quantity: it.0 })
  for index, prediction in predictions {
    var counts = Map<Int, Int>()
    for reading in readings { counts.increment(reading[index].1) }
    expect prediction.shares.map(it => (it.value, it.survivors))
      == counts.map((value, count) => (value, count)).sorted()

    first = readings[0][index].1
    all_agree = readings.all(reading => reading[index].1 == first)
    expect prediction.certain() == if all_agree { first } else { none }
  }
}

test "an inner member's offsets are added up under each survivor in turn" {
  var rng = random.new(each(0..6)), family = Family.new(model.small_machine())
  machine = family.machine
  records = model.nested_records(edit rng, machine, 3, 3)
  all_rules = model.small_family()
  measurements =
    model.measure_some(edit rng, records[..1], machine, model.pick(edit rng, all_rules))
  tables = all_rules
    .filter(rules => model.explains(rules, records[..1], machine, measurements))
    .map(rules => model.inner_rows(records, model.compile(records, machine, rules), machine, 2))

  survivors = solve(edit family, records, measurements) else panic("nothing survived")
  predictions = predict(edit family, survivors, records, 2, shows_inner: true)
  expect predictions.map(it => it.subject.label("r2", records, 2))
    == tables[0].map(row => row.label)
  for index, prediction in predictions {
    var counts = Map<Int, Int>()
    for rows in tables {
      row = rows[index]
      counts.increment(
        if row.bit is some(bit) { row.chars * machine.char_bits + bit } else { row.chars }
      )
    }

    expect prediction.shares.map(it => (it.value, it.survivors))
      == counts.map((value, count) => (value, count)).sorted()
  }
}

test "showing inner members changes no other prediction" {
  var rng = random.new(each(0..24))
  machine = model.random_machine(edit rng)
  records = model.nested_records(edit rng, machine, 3, 3)
  var family = Family.new(machine)
  truth = family.rules_at(everything, rng.below(family.count(everything)))
  measurements = model.measure_some(edit rng, records[..2], machine, truth)
  survivors = solve(edit family, records, measurements) else panic("nothing survived")
  with_inner = predict(edit family, survivors, records, 2, shows_inner: true)
  expect with_inner.filter(it => it.subject.route.is_empty())
    == predict(edit family, survivors, records, 2)
}
