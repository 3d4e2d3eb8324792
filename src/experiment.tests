import ./declarations
import ./model
import ./notebook { Measurement }
import ./scanning
import ./survivors { solve }

fn small_notebook() -> Notebook { notebook.parse("CHAR_BIT = 4 sizeof int = 2") }

fn readings(records: [Record], rules: Rules) -> List<(Quantity, Int)> {
  model.compile(records, model.small_machine(), rules)[records.size - 1].readings()
}

// Plays the volunteers' part: declares the records, and enters what a compiler prints for the last.
fn run_on(truth: Rules, records: [Record], edit book: Notebook) {
  for each in records {
    text = declaration(each, records)
    var input = scanning.scanner(text)
    _ = declarations.read_one(edit book.catalog, edit input, book.machine)
  }

  record = book.catalog.records.size - 1
  for (quantity, value) in readings(records, truth) {
    book.measurements.push(Measurement { record, quantity, value, line: 1 })
  }
}

test "each experiment divides the survivors as it says, until nothing tells them from the truth" {
  set_time_limit(120s)
  var rng = random.new(each(0..4)), book = small_notebook(), family = Family.new(book.machine)
  var left = model.small_family()
  truth = model.pick(edit rng, left)
  loop {
    survivors = solve(edit family, book.catalog.records, book.measurements) else panic("a conflict")
    expect survivors.count(family) == left.size
    found =
      propose(edit family, survivors, book, Limits { members: 5, bit_fields: :all }) else break
    counts = left.group_by(rules => readings(found.records, rules)).map((_, alike) => alike.size)
    expect counts.size >= 2
    expect found.division == Division {
      layouts: counts.size,
      largest: counts.max() else 0,
      sum_of_squares: counts.sum(count => count * count),
    }

    expect left.has(found.witnesses.0) and left.has(found.witnesses.1)
    expect found.records.all(record => record.kind is :struct and record.members.size <= 5)

    run_on(truth, found.records, edit book)
    left.retain(rules => readings(found.records, rules) == readings(found.records, truth))
  }

  records = model.random_records(edit rng, book.machine, 300, 4)
  expected = model.compile(records, book.machine, truth).map(it => it.readings())
  for rules in left {
    expect model.compile(records, book.machine, rules).map(it => it.readings()) == expected
  }
}

test "the check refuses witnesses that agree, or that the notebook rules out" {
  var book = small_notebook()
  records = with_names([:single(:scalar(:char)), :single(:scalar(:int))], [], "t")
  packed = model.small_family()[0]
  var aligned = packed
  aligned.adopt(:alignment(:int, 2))
  useful = Experiment { records, division: Division {}, witnesses: (packed, aligned) }
  expect is_worth_running(useful, book)
  expect not is_worth_running(
    Experiment { ..useful, witnesses: (packed, Rules { ..packed, packing: :whole }) },
    book,
  )

  run_on(packed, records, edit book)
  expect not is_worth_running(useful, book)
  expect not is_worth_running(Experiment { ..useful, witnesses: (aligned, packed) }, book)
}

test "an experiment's names are new" {
  book =
    notebook.parse("CHAR_BIT = 8 sizeof int = 2 struct try1 \{ int a; }; struct try2z \{ int a; };")
  helpers: List<List<Member>> = [[], [:single(:scalar(:char))]]
  records = with_names(
    [:zero_width(:int), :single(:record(1)), :array(:record(1), 2)],
    helpers,
    unused_name(book),
  )
  expect records.map(it => declaration(it, records)) == [
    "struct try3s \{ char s; };",
    "struct try3 \{ unsigned :0; struct try3s a; struct try3s b[2]; };",
  ]
}

test "a shorter record is proposed if a long one is too costly to score" {
  set_time_limit(120s)
  book = notebook.parse("CHAR_BIT = 8 sizeof int = 4 sizeof double = 8")
  var family = Family.new(book.machine)
  survivors = solve(edit family, [], []) else panic("a conflict")
  found = design(edit family, survivors, "t", Limits { members: 3, bit_fields: :off }, 300)
    else panic("none")
  expect found.records[found.records.size - 1].members.size < 3
  expect is_worth_running(found, book)
}
