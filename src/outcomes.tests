import random
import ./diagram { everything }
import ./model
import ./rules { Rules }
import ./subsets { rules_in }

test "the family has each set of rules once" {
  family = Family.new(model.small_machine())
  expect family.count(everything) == model.small_family().size
  expect rules_in(family, everything) == Set.of(model.small_family())
}

test "values and explanations match trying every set of rules in turn" {
  var rng = random.new(each(0..12)), family = Family.new(model.small_machine())
  records = model.random_records(edit rng, family.machine, 3, 5)
  all_rules = model.small_family()
  readings = all_rules.map(rules => model.compile(records, family.machine, rules)[2].readings())

  for index, (subject, cases) in each_quantity(edit family, everything, records, 2) {
    expect subject == Subject { quantity: readings[0][index].0 }
    var counts = Map<Int, Int>()
    for reading in readings { counts.increment(reading[index].1) }
    expect Map.of_pairs(cases.map((value, set) => (value, family.count(set)))) == counts
  }

  measured = model.pick(edit rng, readings).filter(_ => rng.chance(0.6))
  var expected = Set<Rules>()
  for index, rules in all_rules {
    if measured.all(reading => readings[index].has(reading)) { expected.add(rules) }
  }

  kept = explaining(edit family, everything, records, 2, Map.of_pairs(measured))
  expect rules_in(family, kept) == expected
}
