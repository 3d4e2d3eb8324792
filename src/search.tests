import random
import ./model

fn finalists_for(sample: [Rules], limits: Limits) -> List<List<Member>> {
  Search.new(model.small_machine(), limits, sample).finalists()
}

fn plain_rules() -> Rules {
  var rules = model.small_family()[0]
  rules.adopt(:alignment(:int, 2))
  rules
}

test "a rule that shows only in several members together is found, with nothing to spare" {
  sample = [
    Rules { ..plain_rules(), zero_width: :after_bits },
    Rules { ..plain_rules(), zero_width: :always },
  ]
  search = Search.new(model.small_machine(), Limits { members: 6, bit_fields: :int }, sample)
  found = search.finalists()
  expect not found.is_empty()
  for members in found {
    expect members.size <= 3 and members.has(:zero_width(:int))
    records = model.named(search.helpers + [members])
    readings = sample.map(
      rules => model.compile(records, search.machine, rules)[search.helpers.size].readings()
    )
    expect readings[0] != readings[1]
  }
}

test "the search keeps to the bit fields that it's allowed" {
  sample = [
    Rules { ..plain_rules(), packing: :whole, unit: :declared },
    Rules { ..plain_rules(), packing: :whole, unit: :fixed(:int) },
  ]
  expect finalists_for(sample, Limits { members: 4, bit_fields: :off }) == []
  expect finalists_for(sample, Limits { members: 4, bit_fields: :int }) == []
  expect finalists_for(sample, Limits { members: 4, bit_fields: :all }) != []
}

test "a unit that only shows in an inner record's boundary is found" {
  tight = Rules {
    ..plain_rules(),
    packing: :tight,
    tail: :unpadded,
    zero_width: :ignored,
    aligning: :named,
  }

  sample = [Rules { ..tight, unit: :declared }, Rules { ..tight, unit: :fixed(:int) }]
  expect finalists_for(sample, Limits { members: 2, bit_fields: :all }) != []
}

test "an array's boundary is found even if a char's own hides it" {
  var rules = plain_rules()
  rules.adopt(:alignment(:char, 2))
  rules.adopt(:alignment(:int, 1))
  sample = [Rules { ..rules, array_boundary: 1 }, Rules { ..rules, array_boundary: 2 }]
  expect finalists_for(sample, Limits { members: 2, bit_fields: :off }) != []
}

test "an array's boundary is found even if only an array of records shows it" {
  var rules = Rules { ..plain_rules(), tail: :unpadded, aligning: :no_fields }
  rules.adopt(:alignment(:char, 2))
  sample = [Rules { ..rules, array_boundary: 1 }, Rules { ..rules, array_boundary: 2 }]
  expect finalists_for(sample, Limits { members: 2, bit_fields: :int }) != []
}

test "an unnamed field's effect is found even if a char beside it would hide that" {
  var rules = Rules { ..plain_rules(), array_boundary: 2, packing: :opened, unit: :fixed(:char) }
  rules.adopt(:alignment(:char, 2))
  rules.adopt(:alignment(:int, 1))
  sample = [
    Rules { ..rules, tail: :padded(1), aligning: :all_fields },
    Rules { ..rules, tail: :padded(2), aligning: :named },
  ]
  expect finalists_for(sample, Limits { members: 5, bit_fields: :all }) != []
}

test "a rule that only a short record shows is found" {
  machine = Machine.new(8, [(:int, 2), (:long, 4), (:double, 8), (:pointer, 2)])
  var rules = Rules { ..plain_rules(), packing: :tight, unit: :fixed(:char), aligning: :all_fields }
  for scalar in machine.scalars() {
    rules.adopt(:alignment(scalar, if scalar is :long { 1 } else { 2 }))
  }

  rules.record_boundary = 8

  // Under these, `struct t { unsigned long a:22; }` has 3 chars or 4.
  sample = [Rules { ..rules, tail: :padded(1) }, Rules { ..rules, tail: :padded(2) }]
  expect Search.new(machine, Limits { members: 8, bit_fields: :all }, sample).finalists() != []
}

// The rules differ in one choice, and only one type is aligned loosely enough not to hide that.
test "the search finds a record whenever one of a few hundred short ones would do" {
  var rng = random.new(each(0..40)), first = Rules {}
  machine = each(model.larger_machines())
  choices = model.choices(machine)
  loose = model.pick(edit rng, machine.scalars())
  for answers in choices {
    first.adopt(match answers[0] {
      :alignment(scalar, _) if scalar == loose => answers[0]
      :alignment(_, _) | :array_boundary(_) | :record_boundary(_) => answers[answers.size - 1]
      :tail(_) => :tail(:padded(1))
      else => model.pick(edit rng, answers)
    })
  }

  changed = model.pick(edit rng, choices.filter(it => it[0] is :tail(_) | :unit(_) | :aligning(_)))
  second = model.adopting(first, model.pick(edit rng, changed))
  is_separable = List
    .filled_by(300, _ => model.named([model.random_records(edit rng, machine, 1, 2)[0].members]))
    .any(
      records => model.compile(records, machine, first)[0].readings()
        != model.compile(records, machine, second)[0].readings()
    )

  if is_separable {
    search = Search.new(machine, Limits { members: 8, bit_fields: :all }, [first, second])
    expect search.finalists() != []
  }
}
