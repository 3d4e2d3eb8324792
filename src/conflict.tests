import random
import ./model

test "the suspects contradict each other, and each is needed, by trying every set of rules" {
  var rng = random.new(each(0..12)), family = Family.new(model.small_machine())
  members = model.random_records(edit rng, family.machine, 4, 4)
  records = model.named(members)
  all_rules = model.small_family()

  // Mix the printouts of different compilers until nothing explains them.
  var measurements = List<Measurement>()
  while solve(edit family, records, measurements) is not none {
    truth = model.pick(edit rng, all_rules)
    for it in model.measure_some(edit rng, members, family.machine, truth) {
      is_new =
        not measurements.any(other => (other.record, other.quantity) == (it.record, it.quantity))
      if rng.chance(if is_new { 0.5 } else { 0.05 }) { measurements.push(it) }
    }
  }

  found = suspects(edit family, records, measurements)
  listed = found.map(suspect => suspect.measurement)
  expect listed.all(it => measurements.has(it))
  expect not all_rules.any(rules => model.explains(rules, members, family.machine, listed))
  for index, suspect in found {
    fewer = listed[..index] + listed[index + 1..]
    expect all_rules.any(rules => model.explains(rules, members, family.machine, fewer))
    if suspect.otherwise is some(prediction) {
      expect not prediction.shares.any(share => share.value == suspect.measurement.value)
    }
  }
}
