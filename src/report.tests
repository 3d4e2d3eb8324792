// These tests read what the real commands print for random notebooks, and compare it with trying
// every set of rules on the model. They take README.md's words, and none of wording.stet's.
import random { Rng }
import server/scenarios { CommandResult }
import ./commands
import ./model
import ./notebook { Quantity }
import ./rules { Answer, Rules }

data Study { machine: Machine, records: List<Record>, measurements: List<Measurement> }

// The first line has the machine, the second has the declarations, and then each has a measurement.
const lines_above = 2

fn Study.random(edit rng: Rng, machine: Machine, truth: Rules) -> Study {
  records = model.random_records(edit rng, machine, 3, 4)
  measurements = model.measure_some(edit rng, records[..2], machine, truth)
  Study { machine, records, measurements }
}

fn Study.survivors(self, family: [Rules]) -> List<Rules> {
  family.filter(rules => model.explains(rules, @records, @machine, @measurements))
}

fn label(id: Int, quantity: Quantity) -> Text {
  if quantity is :position(member) { "r{id}.m{member}" } else { "sizeof r{id}" }
}

fn Study.show(self, id: Int, quantity: Quantity, value: Int) -> Text {
  is_field = quantity is :position(member) and @records[id].members[member] is :bits(_)
  if is_field {
    "{value / @machine.char_bits} bit {value % @machine.char_bits}"
  } else {
    "{value}"
  }
}

fn Study.entry(self, it: Measurement) -> Text {
  "{label(it.record, it.quantity)} = {@show(it.record, it.quantity, it.value)}"
}

fn Study.run(self, arguments: Str) -> CommandResult {
  var text =
    model.sizes_line(@machine) + "{@records.map(it => declaration(it, @records)).join(" ")}\n"
  for measurement in @measurements { text.add("{@entry(measurement)}\n") }
  commands.run_on(arguments, text)
}

// Splits a table's rows into cells, which are at least two spaces apart.
fn cells(text: Str) -> List<List<Text>> {
  text.lines().map(line => line.split_text("  ").map(it => copy it.trim()).filter(it => it != ""))
}

// Returns the rows below each heading of a report.
fn sections(text: Str) -> List<(Text, List<List<Text>>)> {
  text.split_text("\n\n").map(section => (copy section.lines()[0], copy cells(section)[1..]))
}

fn either(items: [Text]) -> Text {
  last = items[items.size - 1]
  if items.size == 1 { last } else { "{items[..items.size - 1].join(", ")} or {last}" }
}

// Returns what README.md calls a choice, and an answer to it.
fn words(answer: Answer) -> (Text, Text) {
  match answer {
    :alignment(scalar, n) => ("{scalar.title} alignment", "{n}")
    :array_boundary(n) => ("array alignment", "{n}")
    :record_boundary(n) => ("inner record alignment", "{n}")
    :tail(tail) => ("trailing padding", if tail is :padded(n) { "{n}" } else { "none" })
    :packing(packing) => ("bit-field packing", packing.name)
    :unit(:declared) => ("bit-field unit", "declared")
    :unit(:declared_apart) => ("bit-field unit", "apart")
    :unit(:fixed(scalar)) => ("bit-field unit", scalar.title)
    :bit_order(order) => ("bit order", order.name.replace("_", " "))
    :zero_width(when) => ("zero-width fields", when.name.replace("_", " "))
    :aligning(:named) => ("fields that align", "named")
    :aligning(:all_fields) => ("fields that align", "all")
    :aligning(:no_fields) => ("fields that align", "none")
  }
}

fn gives(rules: Rules, answer: Answer) -> Bool { model.adopting(rules, answer) == rules }

test "status calls a choice settled exactly when all the survivors agree on it" with scenarios {
  var rng = random.new(each(0..8))
  machine = each(model.small_machines())
  choices = model.choices(machine)
  family = model.combinations(choices)
  study = Study.random(edit rng, machine, model.pick(edit rng, family))
  left = study.survivors(family)

  var settled = List<List<Text>>(), open = List<List<Text>>()
  for answers in choices {
    given = answers.filter(answer => left.any(rules => gives(rules, answer))).map(words)
    row: List<Text> = [given[0].0, either(given.map(it => it.1))]
    if given.size == 1 { settled.push(row) } else { open.push(row) }
  }

  printed = study.run("status book")
  expect printed.exit_code == 0
  expect printed.stdout.starts_with(
    "Measurements: {study.measurements.size}\n"
      + "Surviving sets of rules: {left.size.with_commas()} of {family.size.with_commas()}\n"
  )

  found = sections(printed.stdout)
  expect found.filter(it => it.0 == "Settled").flat_map(it => it.1).map(row => copy row[..2])
    == settled
  expect found.filter(it => it.0 == "Open").flat_map(it => it.1) == open

  // Choices that aren't shown as linked are independent, so the combinations multiply.
  var product = 1, unlinked = copy choices
  for (heading, rows) in found.filter(it => it.0.starts_with("Linked")) {
    titles = if rows[0].size == 1 { rows.map(row => row[0]) } else { rows[0] }
    linked = choices.filter(answers => titles.has(words(answers[0]).0))
    combinations = answers_given(left, linked)
    expect heading == "Linked, with {combinations.size.with_commas()} combinations left"
    if combinations.size <= 12 {
      expect rows[1..].sorted() == combinations.map(row => row.map(it => words(it).1)).sorted()
    }

    product *= combinations.size
    unlinked.retain(answers => not linked.has(answers))
  }

  for answers in unlinked { product *= answers_given(left, [answers]).size }
  expect product == left.size
}

// Lists the different ways in which some sets of rules make these choices.
fn answers_given(left: [Rules], choices: [List<Answer>]) -> List<List<Answer>> {
  Set.of(left.map(rules => choices.flat_map(row => row.filter(it => gives(rules, it))))).keys()
}

// Returns the verdict and the values that should be printed for one quantity.
fn Study.prediction(self, left: [Rules], id: Int, quantity: Quantity) -> (Text, Text) {
  var counts = Map<Int, Int>()
  for rules in left {
    for (measured, value) in model.compile(@records, @machine, rules)[id].readings() {
      if measured == quantity { counts.increment(value) }
    }
  }

  worded(counts, left.size, value => @show(id, quantity, value))
}

// The same, given how many of all the survivors give each value.
fn worded(counts: Map<Int, Int>, total: Int, show: fn(Int) -> Text) -> (Text, Text) {
  found = counts.keys().sorted()
  shown = found.map(show)
  if shown.size == 1 { return ("certain", shown[0]) }
  if shown.size > 6 {
    return ("open", "{shown.size} values from {shown[0]} to {shown[shown.size - 1]}")
  }

  ("open", either(found.map(it => "{show(it)} ({percent(counts[it], total)})")))
}

test "predict calls a value certain exactly when all the survivors give it" with scenarios {
  var rng = random.new(each(0..8))
  machine = each(model.small_machines())
  family = model.combinations(model.choices(machine))
  truth = model.pick(edit rng, family)
  study = Study.random(edit rng, machine, truth)
  left = study.survivors(family)

  for id in 1..=2 {
    expected = model.compile(study.records, machine, truth)[id].readings().map(((quantity, _)) => {
      (verdict, shown) = study.prediction(left, id, quantity)
      copy [label(id, quantity), verdict, shown][..]
    })

    printed = study.run("predict book r{id}")
    expect printed.exit_code == 0
    expect sections(printed.stdout) == [("{study.records[id].kind.name} r{id}", expected)]
  }
}

test "--inner prints a row for each path, with the sums that the survivors give" with scenarios {
  var rng = random.new(each(0..4))
  machine = each(model.small_machines())
  family = model.combinations(model.choices(machine))
  records = model.nested_records(edit rng, machine, 3, 3)
  measurements = model.measure_some(edit rng, records[..1], machine, model.pick(edit rng, family))
  study = Study { machine, records, measurements }
  tables = study.survivors(family)
    .map(rules => model.inner_rows(records, model.compile(records, machine, rules), machine, 2))

  bits = machine.char_bits
  var expected = List<List<Text>>()
  for index, row in tables[0] {
    var counts = Map<Int, Int>()
    for rows in tables {
      counts.increment(rows[index].chars * bits + (rows[index].bit else 0))
    }

    (verdict, shown) = worded(counts, tables.size, value => {
      if row.bit is none { "{value / bits}" } else { "{value / bits} bit {value % bits}" }
    })

    expected.push([row.label, verdict, shown])
  }

  printed = study.run("predict book r2 --inner")
  expect printed.exit_code == 0
  expect sections(printed.stdout) == [("{records[2].kind.name} r2", expected)]
}

test "every command shows the lines that contradict each other, and nothing else" with scenarios {
  var rng = random.new(each(0..6))
  machine = each(model.small_machines())
  family = model.combinations(model.choices(machine))
  var study = Study.random(edit rng, machine, model.pick(edit rng, family))

  // Slip in readings from other compilers until nothing explains them.
  var left = study.survivors(family)
  while not left.is_empty() {
    stray = model.measure_some(edit rng, study.records, machine, model.pick(edit rng, family))
    measurement = rng.choice(stray) else continue
    study.measurements.insert(rng.below(study.measurements.size + 1), measurement)
    left = study.survivors(left)
  }

  printed = study.run("status book")
  expect printed.exit_code == 1 and printed.stderr == ""
  for other in ["predict book r2", "next book", "next book --program"] {
    expect study.run(other) == printed
  }

  rows = cells(printed.stdout)
  lines = rows[1..rows.size - 1]
  indexes = lines.map(row => (row[0].trim_prefix("line ").to_int() else 0) - lines_above - 1)
  blamed = indexes.map(index => study.measurements[index])
  expect indexes.is_sorted()
  expect Study { ..study, measurements: blamed }.survivors(family) == []
  for at, index in indexes {
    expect lines[at][1] == study.entry(blamed[at])
    fewer = Study { ..study, measurements: blamed[..at] + blamed[at + 1..] }
    expect family.any(rules => model.explains(rules, fewer.records, machine, fewer.measurements))

    var rest = copy study
    rest.measurements.remove(index)
    left = rest.survivors(family)
    expect lines[at][2]
      == if left.is_empty() {
        "the rest has a contradiction even without it"
      } else {
        "the rest of the notebook gives {rest.prediction(left, blamed[at].record, blamed[at].quantity).1}"
      }
  }
}
