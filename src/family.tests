import ./diagram { everything }
import ./machine { scalar_count }
import ./model

fn answers_to(family: Family, choice: Choice) -> List<Answer> {
  family.questions.filter(question => question.choice == choice).flat_map(it => it.answers)
}

test "the candidates come from the machine's sizes" {
  family = Family.new(Machine.new(8, [(:short, 3), (:int, 3), (:double, 4)]))
  expect answers_to(family, :alignment(:char)) == [:alignment(:char, 1), :alignment(:char, 3)]
  expect answers_to(family, :alignment(:double)).size == 4
  expect answers_to(family, :alignment(:long)) == []
  expect answers_to(family, :unit) == [
    :unit(:declared),
    :unit(:declared_apart),
    :unit(:fixed(:int)),
    :unit(:fixed(:char)),
    :unit(:fixed(:short)),
  ]
  expect family.count(everything) == 2 * 2 * 2 * 4 * 4 * 4 * 5 * 5 * 5 * 2 * 3 * 3
}

test "the questions and their answers are those in README.md's table" {
  machine = each(model.small_machines() + model.larger_machines())
  expect Family.new(machine).questions.reversed().map(it => it.answers) == model.choices(machine)
}

test "the family can be counted whatever the sizes are" {
  var machine = Machine.new(64, [])
  for index, size in [1, 28, 24, 30, 32, 18, 20, 26, 22, 16] { machine.sizes[index] = size }
  expect Family.new(machine).count(everything) > 1 << 50

  // No type has more than 12 candidates. The last line would overflow if an Int had no room.
  for int_size in 1..=max_scalar_size {
    for size in 1..=max_scalar_size {
      pair = Machine.new(8, [(:int, int_size), (:long, size)])
      expect divisors(pair, [:int, :long]).size <= 12
    }
  }

  expect 12.pow(scalar_count) * 32 * 32 * 33 * 5 * 7 * 2 * 3 * 3 > 0
}

test "a split asks only the questions that it needs" {
  var family = Family.new(Machine.new(8, [(:int, 4)])), cases = Map<Int, Subset>()
  family.split(everything, edit cases, rules => {
    if rules.alignment(:int) == 4 { 4 } else { Int(rules.alignment(:char)) }
  })

  ninth = family.count(everything) / 9
  expect cases.map((outcome, set) => (outcome, family.count(set) / ninth)).sorted()
    == [(1, 2), (2, 2), (4, 5)]
}
