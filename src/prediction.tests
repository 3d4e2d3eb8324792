import random
import ./model
import ./survivors { solve }

test "a prediction counts the survivors that give each value, and is certain only if they all agree" {
  var rng = random.new(each(100..116)), family = Family.new(model.small_machine())
  records = model.random_records(edit rng, family.machine, 3, 4)
  all_rules = model.small_family()
  truth = model.pick(edit rng, all_rules)
  measurements = model.measure_some(edit rng, records[..2], family.machine, truth)
  readings = all_rules
    .filter(rules => model.explains(rules, records[..2], family.machine, measurements))
    .map(rules => model.compile(records, family.machine, rules)[2].readings())

  survivors = solve(edit family, records, measurements) else panic("nothing survived")
  predictions = predict(edit family, survivors, records, 2)
  expect predictions.map(it => it.subject) == readings[0].map(it => Subject { quantity: it.0 })
  for index, prediction in predictions {
    var counts = Map<Int, Int>()
    for reading in readings { counts.increment(reading[index].1) }
    expect prediction.shares.map(it => (it.value, it.survivors))
      == counts.map((value, count) => (value, count)).sorted()

    first = readings[0][index].1
    all_agree = readings.all(reading => reading[index].1 == first)
    expect prediction.certain() == if all_agree { first } else { none }
  }
}
