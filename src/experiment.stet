// Chooses the next record to try on the machine.
import parallel
import random
import ./diagram { nothing }
import ./family { Family }
import ./layout { Compiler }
import ./machine { Machine }
import ./notebook { Notebook, Quantity, quantities }
import ./outcomes
import ./record { Member, Record }
import ./rules { Rules }
import ./search { Limits, Search }
import ./survivors { Survivors }
import ./writer { declaration }

const sample_size = 2048

// Scoring a record may add this many nodes to the diagram, which is about 300 MB.
const node_budget = 4_000_000

// How a record divides the survivors. If each is equally likely to be the real compiler, then
// `sum_of_squares` over their number is how many will be left on average.
pub data Division { layouts: Int = 0, largest: Int = 0, sum_of_squares: i128 = 0 }

data Scored { records: List<Record>, division: Division }

// The last record is the one to measure, and any others are inside it. The witnesses are two
// survivors that disagree about it.
pub data Experiment { records: List<Record>, division: Division, witnesses: (Rules, Rules) }

// Returns none if no record that it tries separates any survivors.
pub fn propose(
  edit family: Family,
  survivors: Survivors,
  notebook: Notebook,
  limits: Limits,
) -> Experiment? {
  claim if result is some(found) { is_worth_running(found, notebook) }

  found = try design(edit family, survivors, unused_name(notebook), limits, node_budget)
  if not is_worth_running(found, notebook) { panic("an experiment has to separate two survivors") }
  found
}

// A record with millions of possible layouts is too costly to score. If all the finalists are, it
// searches again for shorter ones.
fn design(
  edit family: Family,
  survivors: Survivors,
  name: Str,
  limits: Limits,
  budget: Int,
) -> Experiment? {
  sample = sample_of(edit family, survivors)
  for members in reverse 1..=limits.members {
    finder = Search.new(family.machine, Limits { ..limits, members }, sample)
    finalists = finder.finalists().map(found => with_names(found, finder.helpers, name))
    if finalists.is_empty() { return none }

    allowed: Int? = if members > 1 { budget } else { none }
    scored = parallel.map(finalists, records => score(family, survivors, records, allowed))
    best = best_of(scored.filter_map(it => it)) else continue
    other = sample.first_where(
      rules => difference(best.records, family.machine, sample[0], rules) is not none
    ) else panic("a finalist separates some of the sample")
    return Experiment {
      records: best.records,
      division: best.division,
      witnesses: (sample[0], other),
    }
  }

  panic("a record with one member is always scored")
}

fn best_of(finalists: [Scored]) -> Scored? {
  // No other finalist would leave fewer survivors on average.
  claim (result is none) == finalists.is_empty()
  claim if result is some(best) {
    every other in finalists {
      best.division.sum_of_squares <= other.division.sum_of_squares
    }
  }

  finalists.min_by(it => (it.division.sum_of_squares, typing(it.records)))
}

// Of two records that do equally well, the one with less to type is better.
fn typing(records: [Record]) -> Int { records.sum(it => declaration(it, records).size) }

// Returns all the survivors if there are few. Otherwise it draws some at random, and adds one for
// each answer that survives, so that a rare answer isn't overlooked.
fn sample_of(edit family: Family, survivors: Survivors) -> List<Rules> {
  all = survivors.all(edit family)
  count = family.count(all)
  if count <= sample_size {
    return List.filled_by(count, index => family.rules_at(all, index))
  }

  var rng = random.new(0), sample = Set<Rules>()
  for _ in 0..sample_size { sample.add(family.rules_at(all, rng.below(count))) }
  for level in 0..family.questions.size {
    for option in 0..family.questions[level].answers.size {
      part = family.part_giving(all, level, option)
      if part != nothing {
        sample.add(family.rules_at(part, rng.below(family.count(part))))
      }
    }
  }

  sample.keys()
}

// Works out exactly how the last of these records divides all the survivors. It takes its own copy
// of the family, so that it can run beside others, and the many subsets that it makes are freed.
fn score(take family: Family, survivors: Survivors, records: [Record], budget: Int?) -> Scored? {
  id = records.size - 1
  start = survivors.concerning(edit family, records, id)
  family.node_limit = budget.map(nodes => family.sets.node_count() + nodes)
  parts = outcomes.each_layout(edit family, start.set, records, id) catch _ { return none }
  var division = Division {}
  for part in parts {
    count = survivors.count_in(family, start, part)
    division.layouts += 1
    division.largest = max(division.largest, count)
    division.sum_of_squares += i128(count) * count
  }

  Scored { records, division }
}

// There's one of each for every member that a candidate can have.
const member_names = "abcdefgh"
const helper_names = "stuvwxyz"

fn unused_name(notebook: Notebook) -> Text {
  var number = 1
  loop {
    name = "try{number}"
    names = helper_names.char_list().map(letter => "{name}{letter}") + [name]
    if names.all(it => notebook.catalog.find(it) is none) { return name }
    number += 1
  }
}

// Declares a candidate, after the helpers that it uses. No two members have the same name, as the
// first compilers kept all records' members in one table.
fn with_names(members: [Member], helpers: [List<Member>], name: Str) -> List<Record> {
  used = Set.of(members.filter_map(member => member.inner())).keys()
  var records = List<Record>()
  for index, id in used {
    letter = helper_names[index..index + 1]
    names = helpers[id].map(member => if member.is_named() { copy letter } else { "" })
    records.push(Record { name: "{name}{letter}", members: helpers[id], names })
  }

  var renumbered = List<Member>(), names = List<Text>(), named = 0
  for member in members {
    id = member.inner().map(inner => used.find(inner) else panic("each helper was listed"))
    renumbered.push(match (member, id) {
      (:single(_), some(inner)) => :single(:record(inner))
      (:array(_, length), some(inner)) => :array(:record(inner), length)
      else => member
    })

    names.push(if member.is_named() { member_names[named..named + 1] } else { "" })
    named += Int(member.is_named())
  }

  records.push(Record { name, members: renumbered, names })
  records
}

// Whether both witnesses explain the whole notebook, and the machine can only agree with one of
// them. It lays records out directly, and uses none of the solver.
pub fn is_worth_running(experiment: Experiment, notebook: Notebook) -> Bool {
  (first, second) = experiment.witnesses
  explains(first, notebook)
    and explains(second, notebook)
    and difference(experiment.records, notebook.machine, first, second) is not none
}

fn explains(rules: Rules, book: Notebook) -> Bool {
  spec compiler = Compiler { records: book.catalog.records, machine: book.machine, rules }
  claim result == notebook.explains(compiler, book.measurements)

  layouts = layout.lay_out_all(book.catalog.records, book.machine, rules)
  book.measurements.all(it => it.quantity.value_in(layouts[it.record]) == it.value)
}

// Returns the first quantity of the last record on which two sets of rules disagree, and its
// values.
pub fn difference(
  records: [Record],
  machine: Machine,
  first: Rules,
  second: Rules,
) -> (Quantity, Int, Int)? {
  spec by_first = Compiler { records, machine, rules: first }
  spec by_second = Compiler { records, machine, rules: second }
  claim if result is some((quantity, one, other)) {
    one != other
      and quantity.printed_by(by_first, records.size - 1) == one
      and quantity.printed_by(by_second, records.size - 1) == other
  }

  last = records.size - 1
  one = layout.lay_out_all(records, machine, first)[last]
  other = layout.lay_out_all(records, machine, second)[last]
  for quantity in quantities(records[last]) {
    if quantity.value_in(one) != quantity.value_in(other) {
      return (quantity, quantity.value_in(one), quantity.value_in(other))
    }
  }

  none
}
