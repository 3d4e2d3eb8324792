// relic: infers an old C compiler's alignment and packing rules from what it printed.
import cli
import io
import scan
import system
import ./conflict
import ./declarations
import ./experiment
import ./family { Family, TooManyNodes }
import ./headers { Headers }
import ./notebook { Clash, Notebook }
import ./prediction
import ./probe
import ./record { Listed, Record, RecordId }
import ./report
import ./search { FieldTypes, Limits, MemberLimit, max_members }
import ./survivors { Survivors, is_explicable }

const contradiction_code = 1
const error_code = 2
const nothing_to_try_code = 3

// Infers an old C compiler's alignment and packing rules from the offsets that it printed.
data Options { command: Command }

type Command =
  // print a C program whose output begins a notebook
  | start
  // show which rules are settled, and which are open
  | status(notebook: cli.File)
  // propose a record to try
  | next(notebook: cli.File, Next)
  // lay out a record, given its name or declaration
  | predict(notebook: cli.File, record: Text, Rows)
  // lay out every record that C headers define
  | header(notebook: cli.File, files: Files, Rows)

type Files = List<cli.File> where it.size > 0

data Next {
  program: Bool,                       // print a C program that runs the experiment
  members: MemberLimit = max_members,  // use at most N members
  bit_fields: FieldTypes = :int,       // the types of bit field that the compiler takes
}

data Rows {
  inner: Bool,  // also show where each inner record's members are
}

Options is cli.Cli { command as "COMMAND" }
Rows is cli.Cli { inner as "--inner" }

Next is cli.Cli {
  program as "--program", members as "--members N", bit_fields as "--bit-fields"
}

// A report is for standard output, and a message for standard error.
type Failure =
  | contradiction(report: Text)
  | nothing_to_try(report: Text)
  | mistake(message: Text)
  | left_out(report: Text, messages: List<Text>)

fn read_notebook(file: cli.File) -> Notebook {
  text = io.read_text(file.path()) catch e { fail Failure.mistake("{e}") }
  notebook.parse(text) catch e {
    match e {
      scan.ParseError(at) =>
        fail Failure.mistake("line {at.line}, column {at.column}: {at.message}")
      Clash(clash) => fail Failure.contradiction(report.clash(clash))
    }
  }
}

fn solve(book: Notebook, edit family: Family) -> Survivors {
  claim if succeeds {
    result.are_exact(family, book.catalog.records, book.measurements)
  }

  claim if fails Failure.contradiction(_) {
    not is_explicable(old family, book.catalog.records, book.measurements)
  }

  survivors.solve(edit family, book.catalog.records, book.measurements) else {
    suspects = conflict.suspects(edit family, book.catalog.records, book.measurements)
    fail Failure.contradiction(report.contradiction(suspects, book))
  }
}

fn status(book: Notebook) -> Text {
  var family = Family.new(book.machine)
  left = solve(book, edit family)
  report.status(book, left, edit family)
}

fn next(book: Notebook, options: Next) -> Text {
  var family = Family.new(book.machine)
  left = solve(book, edit family)
  limits = Limits { members: options.members, bit_fields: options.bit_fields }
  found = experiment.propose(edit family, left, book, limits)
    else fail Failure.nothing_to_try(report.no_proposal(left.count(family), limits))
  if options.program { return probe.measuring_program(found.records) }
  report.proposal(found, left.count(family), book.machine)
}

// Returns the record with this name, or those that this text declares, adding any that are new.
fn named_or_declared(edit book: Notebook, text: Str) -> List<RecordId> {
  if not text.has('{') {
    return [
      book.catalog.find(text) else fail Failure.mistake("the notebook has no record called {text}"),
    ]
  }

  ids = declarations.read_all(edit book.catalog, text, book.machine) catch at {
    fail Failure.mistake("the declaration, line {at.line}, column {at.column}: {at.message}")
  }

  if ids.is_empty() {
    fail Failure.mistake("expected a record's name or declaration")
  }

  ids
}

fn predict(take book: Notebook, record: Str, rows: Rows) -> Text {
  ids = named_or_declared(edit book, record)
  records = book.catalog.records
  predictions(book, records, ids.map(id => Listed { id, name: records[id].name }), rows)
}

// The records needn't be the notebook's.
fn predictions(book: Notebook, records: [Record], listed: [Listed], rows: Rows) -> Text {
  var family = Family.new(book.machine)
  left = solve(book, edit family)
  reports = listed.map(it => {
    found = prediction.predict(edit family, left, records, it.id, shows_inner: rows.inner)
    report.predictions(records, it, found, book.machine)
  })

  reports.join("\n")
}

fn header(book: Notebook, files: [cli.File], rows: Rows) -> Text {
  var found = Headers.new(book.machine)
  for file in files {
    contents = io.read(file.path()) catch e { fail Failure.mistake("{e}") }
    found.read(file.text(), contents) catch e {
      fail Failure.mistake("{file.text()}, line {e.line}: {e.message}")
    }
  }

  if found.listed().is_empty() and found.left_out.is_empty() {
    fail Failure.mistake("no record is defined in {files.map(file => file.text()).join(", ")}")
  }

  text = predictions(book, found.records(), found.listed(), rows)
  if found.left_out.is_empty() { return text }
  fail Failure.left_out(text, found.left_out.map(report.left_out))
}

fn run(command: Command) -> Text {
  // Nothing is concluded from a notebook unless some rules explain it.
  claim if command is not :start
      and (succeeds or fails Failure.nothing_to_try(_) or fails Failure.left_out(_, _)) {
    solve returned _
  }

  match command {
    :start => probe.sizes_program
    :status(file) => status(read_notebook(file))
    :next(file, options) => next(read_notebook(file), options)
    :predict(file, record, rows) => predict(read_notebook(file), record, rows)
    :header(file, files, rows) => header(read_notebook(file), files, rows)
  } catch TooManyNodes(_) {
    panic("only the copy of a family that scores a record has a limit")
  }
}

fn print(text: Str, exit_code: u8) -> u8 {
  claim result == exit_code or (io.with_stdout failed _ and result == error_code)

  io.with_stdout(add => add(text)) catch e {
    return io.report(error_code, "relic: output was lost: {e}")
  }

  exit_code
}

fn complain(messages: [Text]) -> u8 {
  for message in messages { Log.line("relic: {system.unquoted_line(message)}") }
  error_code
}

fn main() -> u8 {
  // All that's printed after a contradiction is its report, with its exit code.
  claim never uses Stdout except [print, cli.read, cli.report]
  claim print.calls.size <= 1
  claim after solve failed _ { last print returned code and result == code }
  claim before print(text, exit_code) {
    every solve failed problem {
      problem is Failure.contradiction(shown) and text == shown and exit_code == contradiction_code
    }
  }

  options = cli.read<Options>("relic") catch e { return cli.report(e) }
  output = run(options.command) catch failure {
    return match failure {
      :contradiction(text) => print(text, contradiction_code)
      :nothing_to_try(text) => print(text, nothing_to_try_code)
      :mistake(message) => complain([message])
      :left_out(text, messages) => {
        _ = print(text, error_code)
        complain(messages)
      }
    }
  }

  print(output, 0)
}
