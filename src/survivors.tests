import random
import ./machine { Machine }
import ./model
import ./rules { Choice, Rules }
import ./subsets { rules_in }

test "the survivors are exactly the rules that explain the measurements" {
  machine = each(model.small_machines())
  seed = each(0..24)
  var rng = random.new(seed), family = Family.new(machine)
  records = model.random_records(edit rng, family.machine, 4, 4)
  all_rules = model.combinations(model.choices(machine))
  truth = model.pick(edit rng, all_rules)
  var measurements = model.measure_some(edit rng, records, family.machine, truth)
  if seed % 3 == 0 { measurements[rng.below(measurements.size)].value += 1 }

  expected =
    Set.of(all_rules.filter(it => model.explains(it, records, family.machine, measurements)))
  survivors = solve(edit family, records, measurements) else {
    expect expected.is_empty()
    return
  }

  all = survivors.all(edit family)
  expect rules_in(family, all) == expected
  expect survivors.count(family) == expected.size

  // An answer is reported if adopting it leaves some survivor as it was.
  for level, question in copy family.questions {
    given = question.answers.filter(it => expected.any(rules => model.adopting(rules, it) == rules))
    expect survivors.verdict(edit family, level)
      == if given is [only] { :settled(only) } else { :open(given) }
  }
}

test "on larger machines, the true rules survive, and a sample of the others explain it all" (
  seed: u64,
) {
  var rng = random.new(seed)
  var family = Family.new(model.random_machine(edit rng))
  records = model.random_records(edit rng, family.machine, 4, 5)
  truth_index = rng.below(family.count(everything))
  truth = family.rules_at(everything, truth_index)
  measurements = model.measure_some(edit rng, records, family.machine, truth)
  survivors = solve(edit family, records, measurements) else panic("nothing survived")

  all = survivors.all(edit family)
  var with_truth = all
  for level, option in family.sets.item(everything, truth_index) {
    with_truth = family.part_giving(with_truth, level, option)
  }

  expect family.count(with_truth) == 1
  expect survivors.count(family) == family.count(all)
  for _ in 0..20 {
    other = family.rules_at(all, rng.below(family.count(all)))
    expect model.explains(other, records, family.machine, measurements)
  }
}

// Returns the rules that take an answer from each row.
fn subset_of(rows: [List<Answer>], edit family: Family) -> Subset {
  var set = everything
  for level, question in copy family.questions {
    var allowed = nothing
    for option, answer in question.answers {
      if rows.any(row => row.has(answer)) {
        part = family.part_giving(set, level, option)
        allowed = family.unite(allowed, part)
      }
    }

    set = allowed
  }

  set
}

// These families are too large to list. So it holds some choices at the truth's answers, and tries
// every way to make the others.
test "on larger machines, the survivors are exact in a slice of the family" (seed: u64) {
  var rng = random.new(seed), family = Family.new(each(model.larger_machines()))
  var rows = model.choices(family.machine), slice = List<List<Answer>>(), size = 1
  var truth = Rules {}
  rng.shuffle(edit rows)
  for answers in rows {
    answer = model.pick(edit rng, answers)
    truth.adopt(answer)
    slice.push(if size * answers.size <= 500 { answers } else { [answer] })
    size *= slice[slice.size - 1].size
  }

  records = model.random_records(edit rng, family.machine, 3, 4)
  measurements = model.measure_some(edit rng, records, family.machine, truth)
  survivors = solve(edit family, records, measurements) else panic("nothing survived")
  all = survivors.all(edit family)
  sliced = subset_of(slice, edit family)
  found = family.intersect(all, sliced)
  expected = model.combinations(slice)
    .filter(it => model.explains(it, records, family.machine, measurements))
  expect rules_in(family, found) == Set.of(expected)
}

// Returns the choices in each group that has more than one.
fn linked_choices(text: Str) -> List<List<Choice>> {
  book = notebook.parse("CHAR_BIT = 8 sizeof int = 4 sizeof long = 4\n" + text)
  var family = Family.new(book.machine)
  survivors = solve(edit family, book.catalog.records, book.measurements) else panic("a conflict")
  survivors.groups
    .map(group => group.level_list().map(level => family.questions[level].choice))
    .filter(choices => choices.size > 1)
}

test "choices are linked by a measurement, and come apart again when it's explained" {
  sum = "struct s \{ char a; int b; char c; long d; }; s.d = 8\n"
  expect linked_choices("struct t \{ char a; int b; }; t.b = 2") == []
  expect linked_choices(sum) == [[:alignment(:long), :alignment(:int), :alignment(:char)]]
  expect linked_choices(sum + "s.b = 1 s.c = 5") == []
}

test "three choices can be linked though any two are independent" {
  // Levels 6 to 9 are the alignments, which have two answers each.
  var family = Family.new(model.small_machine()), even = nothing
  for (a, b, c) in [(0, 0, 0), (0, 1, 1), (1, 0, 1), (1, 1, 0)] {
    var one = everything
    for (level, option) in [(6, a), (7, b), (9, c)] { one = family.part_giving(one, level, option) }
    even = family.unite(even, one)
  }

  expect independent_groups(edit family, Group { levels: 0b1111 << 6, set: even })
    == [Group { levels: 0b0100 << 6, set: everything }, Group { levels: 0b1011 << 6, set: even }]
}

// The number of nodes that solving makes stands for its time and its memory.
fn work(machine: Machine, records: [Record], measurements: [Measurement]) -> Int {
  var family = Family.new(machine)
  _ = solve(edit family, records, measurements) else panic("a conflict")
  family.sets.node_count()
}

test "a long record inside a short one waits until the experiments have narrowed the rules" {
  members = List.filled_by(10, i => "char a{i}; unsigned b{i}:5; long c{i};").join(" ")
  declared = """
    CHAR_BIT = 8 sizeof int = 4 sizeof long = 8
    struct inner \{ {members} }; struct outer \{ struct inner x; };
    struct t \{ char a; unsigned b:5, c:30; char d; long e; char f; };

    """
  experiment = "t.a = 0 t.b = 1 bit 0 t.c = 4 bit 0 t.d = 8 t.e = 16 t.f = 24 sizeof t = 32\n"
  outer = "outer.x = 0 sizeof outer = 160\n"
  costs = [declared + outer + experiment, declared + experiment + outer].map(text => {
    book = notebook.parse(text)
    work(book.machine, book.catalog.records, book.measurements)
  })

  expect costs[0] == costs[1]
}

test "a long record's size costs little more for coming first, or for being deep inside others" {
  var rng = random.new(each(0..4))
  machine = each(model.larger_machines())
  depth = each(0..3)
  family = Family.new(machine)
  truth = family.rules_at(everything, rng.below(family.count(everything)))
  var records = model.random_records(edit rng, machine, 12, 4)
  experiments = model.measure_some(edit rng, records, machine, truth)
  long = records.size
  records.push(model.numbered(long, model.long_record(edit rng, machine)))
  for inner in long..long + depth {
    records.push(model.numbered(inner + 1, [:single(:record(inner))]))
  }

  compiled = model.compile(records, machine, truth)
  sizes = [long, long + depth].map(record => Measurement {
    record,
    quantity: :size,
    value: compiled[record].size,
    line: 1,
  })

  expect work(machine, records, [sizes[1]] + experiments)
    <= 2 * work(machine, records, experiments + [sizes[0]])
}
