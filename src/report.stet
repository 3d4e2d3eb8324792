// The text that each command prints.
import unicode
import ./conflict { Suspect }
import ./diagram { everything }
import ./experiment { Experiment }
import ./family { Family }
import ./headers { LeftOut }
import ./machine { Machine }
import ./notebook { Clash, Measurement, Notebook }
import ./prediction { Prediction }
import ./record { Listed, Record }
import ./search { Limits }
import ./subject { follow }
import ./survivors { Group, Survivors }
import ./wording { describe, series, title }
import ./writer { declaration }

// Longer lists than these are only summarized.
const most_combinations = 12
const most_values = 6

pub fn status(notebook: Notebook, survivors: Survivors, edit family: Family) -> Text {
  proved require survivors.are_exact(family, notebook.catalog.records, notebook.measurements)

  var settled = List<List<Text>>(), open = List<List<Text>>()
  for level in reverse 0..family.questions.size {
    name = title(family.questions[level].choice)
    match survivors.verdict(edit family, level) {
      :settled(answer) => {
        (only, meaning) = describe(answer)
        settled.push([name, only, meaning])
      }
      :open(answers) => open.push([name, series(answers.map(it => describe(it).0), "or")])
    }
  }

  var text = "Measurements: {notebook.measurements.size.with_commas()}\n"
  text.add("Surviving sets of rules: {survivors.count(family).with_commas()}")
  text.add(" of {family.count(everything).with_commas()}\n")
  if not settled.is_empty() { text.add("\nSettled\n{indented(settled)}") }
  if not open.is_empty() { text.add("\nOpen\n{indented(open)}") }
  for group in reverse survivors.groups {
    if group.level_list().size > 1 { text.add(linked(group, edit family)) }
  }

  text
}

fn linked(group: Group, edit family: Family) -> Text {
  titles = group.level_list().reversed().map(level => title(family.questions[level].choice))
  count = group.count(family)
  heading = "\nLinked, with {count.with_commas()} combinations left\n"
  if count > most_combinations { return heading + indented(titles.map(it => [it])) }
  rows = group.combinations(edit family).map(answers => answers.map(answer => describe(answer).0))
  heading + indented([titles] + rows)
}

pub fn predictions(records: [Record], it: Listed, found: [Prediction], machine: Machine) -> Text {
  rows: List<List<Text>> = found.map(prediction => {
    verdict = if prediction.certain() is none { "open" } else { "certain" }
    owner = records[follow(prediction.subject.route, records, it.id)]
    [prediction.subject.label(it.name, records, it.id), verdict, values(prediction, owner, machine)]
  })

  "{records[it.id].kind.name} {it.name}\n{indented(rows)}"
}

pub fn left_out(it: LeftOut) -> Text {
  cause = if it.cause == it.line { "" } else { " (line {it.cause})" }
  "{it.file}, line {it.line}: {it.subject} is left out: {it.reason}{cause}"
}

// `owner` is the record at the end of the subject's route.
fn values(prediction: Prediction, owner: Record, machine: Machine) -> Text {
  quantity = prediction.subject.quantity
  shown = prediction.shares.map(share => quantity.show(share.value, owner, machine))
  if shown is [only] { return only }
  if shown.size > most_values {
    return "{shown.size.with_commas()} values from {shown[0]} to {shown[shown.size - 1]}"
  }

  total = prediction.survivors
  series(
    List.filled_by(
      shown.size,
      i => "{shown[i]} ({percent(prediction.shares[i].survivors, total)})",
    ),
    "or",
  )
}

// Only for a part that's neither none nor all, which rounding mustn't make it seem.
fn percent(part: Int, total: Int) -> Text {
  rounded = (i128(part) * 200 + total) / (i128(total) * 2)
  if rounded == 0 { "<1%" } else if rounded == 100 { ">99%" } else { "{rounded}%" }
}

expect [percent(1, 1000), percent(1, 3), percent(2, 3), percent(999, 1000)]
  == ["<1%", "33%", "67%", ">99%"]

pub fn proposal(found: Experiment, survivors: Int, machine: Machine) -> Text {
  record = found.records[found.records.size - 1]
  (quantity, one, other) = experiment.difference(
    found.records, machine, found.witnesses.0, found.witnesses.1,
  ) else panic("the witnesses disagree")
  division = found.division
  tenths = Int((division.sum_of_squares * 20 + survivors) / (i128(survivors) * 2))
  average = "{(tenths / 10).with_commas()}.{tenths % 10}"

  var text = "Measure the size of {record.name}, and where each of its named members is:\n\n"
  for each in found.records { text.add("  {declaration(each, found.records)}\n") }
  text.add(
    "\nThe {survivors.with_commas()} survivors lay it out in {division.layouts.with_commas()} ways.\n"
  )
  text.add("It will leave {average} on average, and at most {division.largest.with_commas()}.\n")
  text.add(
    "For example, one says {quantity.label(record.name, record)} = {quantity.show(one, record, machine)}, "
  )
  text + "and another {quantity.show(other, record, machine)}.\n"
}

pub fn no_proposal(survivors: Int, limits: Limits) -> Text {
  if survivors == 1 {
    return "Only one set of rules survives, so there's nothing left to try.\n"
  }

  advice = if limits.bit_fields is not :all {
    "If the compiler takes bit fields of every integer type, try --bit-fields all."
  } else if limits.members < search.max_members {
    "Try --members {search.max_members}."
  } else {
    "They may differ only in ways that no layout shows."
  }

  "Found no record that separates the {survivors.with_commas()} survivors.\n{advice}\n"
}

pub fn contradiction(suspects: [Suspect], notebook: Notebook) -> Text {
  rows: List<List<Text>> = suspects.map(suspect => {
    Measurement { record: id, quantity, value, line } = suspect.measurement
    record = notebook.catalog.records[id]
    advice = if suspect.otherwise is some(prediction) {
      "the rest of the notebook gives {values(prediction, record, notebook.machine)}"
    } else {
      "the rest has a contradiction even without it"
    }

    [
      "line {line}",
      "{quantity.label(record.name, record)} = {quantity.show(value, record, notebook.machine)}",
      advice,
    ]
  })

  heading = if suspects.size == 1 {
    "No set of rules explains this line:"
  } else {
    "These lines contradict each other:"
  }

  "{heading}\n{indented(rows)}Something was miscopied, or the compiler has a rule that relic doesn't know.\n"
}

pub fn clash(found: Clash) -> Text {
  "These lines contradict each other:\n" + indented([found.first, found.second].map(it => [
    "line {it.line}",
    "{found.subject} = {it.value}",
  ]))
}

fn indented(rows: [List<Text>]) -> Text {
  var text = ""
  for line in unicode.format_table(rows, []).lines() { text.add("  {line.trim_end()}\n") }
  text
}
