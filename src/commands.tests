// Runs the real main on a simulated machine, for the tests of each command. Also here are the
// notebooks that several of those use.
import server/scenarios { CommandResult, run_command }
import ./main

// Runs a command, where the file `book` holds this notebook, and each header is a name and a text.
pub fn run_on(arguments: Str, book: Str, headers: [(Str, Str)] = []) -> CommandResult {
  var ended = CommandResult {}
  scenarios.run(main.main, autostart: false, files: [("book", book)], () => {
    for (name, contents) in headers { scenarios.write_file(name, contents) }
    ended = run_command(arguments)
  })

  ended
}

pub fn expect_run_on(arguments: Str, book: Str, expected: CommandResult) {
  expect run_on(arguments, book) == expected
}

// The same, for a notebook that has `sizes` on its first three lines, and then `text`.
pub fn expect_run(arguments: Str, text: Str, expected: CommandResult) {
  expect_run_on(arguments, sizes + text, expected)
}

pub fn expect_header(book: Str, headers: [(Str, Str)], expected: CommandResult, options: Str = "") {
  names = headers.map(it => it.0).join(" ")
  expect run_on("header book {names} {options}", book, headers) == expected
}

pub const sizes = "CHAR_BIT = 8\nsizeof int = 2\nsizeof long = 4\n"

// A machine that addresses words, with nothing measured.
pub const word_notebook =
  "CHAR_BIT = 8\nsizeof int = 2\nsizeof pointer = 6\nsizeof word pointer = 4\n"

// This settles each type's alignment, that of arrays, and the trailing padding.
pub const pdp11_notebook = """
  CHAR_BIT = 8
  sizeof short = 2
  sizeof int = 2
  sizeof long = 4
  sizeof pointer = 2
  struct s \{ char c; };
  struct a \{ char c; short h; char d; int i; char e; long l; char f; char * p; char g; char v[2]; };
  a.h = 2
  a.d = 4
  a.i = 6
  a.l = 10
  a.p = 16
  a.v = 19
  sizeof s = 2
  sizeof a = 22

  """

// This settles everything but some of the choices about bit fields.
pub const measured = """
  CHAR_BIT = 8
  sizeof int = 2
  sizeof long = 4
  sizeof pointer = 2
  struct s \{ char c; };
  struct a \{ char c; int i; char d; long l; char e; char * p; char f; char v[2]; char g; char h; struct s x; };
  struct b \{ unsigned int m:3; unsigned int n:9; unsigned int o:6; int i; };
  sizeof s = 2
  a.i = 2
  a.d = 4
  a.l = 6
  a.e = 10
  a.p = 12
  a.f = 14
  a.v = 15
  a.g = 17
  a.h = 18
  a.x = 20
  sizeof a = 22
  b.m = 0 bit 0
  b.n = 0 bit 3
  b.o = 2 bit 0
  b.i = 4
  sizeof b = 6

  """

// The ends of messages that several commands print.
pub const blame = "Something was miscopied, or the compiler has a rule that relic doesn't know.\n"

pub const two_readings = "may be this bit field's name, or a part of its type\n"
