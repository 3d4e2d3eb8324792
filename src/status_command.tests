// Runs `relic status`.
import server/scenarios { CommandResult }
import ./commands { blame, expect_run, expect_run_on, two_readings, word_notebook }

test "status shows what's settled, open and linked" with scenarios {
  stdout = """
    Measurements: 2
    Surviving sets of rules: 48,600 of 194,400

    Settled
      char alignment  1

    Open
      int alignment           1 or 2
      long alignment          1 or 2
      array alignment         1, 2 or 4
      inner record alignment  1, 2 or 4
      trailing padding        none, 1, 2 or 4
      bit-field packing       tight, shared, opened, whole or mirrored
      bit-field unit          declared, apart, int, char or long
      bit order               low first or high first
      zero-width fields       always, after bits or ignored
      fields that align       named, all or none

    Linked, with 3 combinations left
      int alignment  long alignment
      1              2
      2              1
      2              2

    """
  text = each(
    "struct t \{ char a, b, c; int d; long e; }; t.b = 1 t.e = 6",
    "struct t \{ char a; char b; char c; int d; long e; };\nt.b = 1\nt.e = 6\n",
  )
  expect_run("status book", text, CommandResult { stdout })
}

test "a word pointer has its own alignment, and its size gives boundaries" with scenarios {
  stdout = """
    Measurements: 0
    Surviving sets of rules: 2,592,000 of 2,592,000

    Open
      char alignment          1 or 2
      int alignment           1 or 2
      pointer alignment       1, 2, 3 or 6
      word pointer alignment  1, 2 or 4
      array alignment         1, 2, 3, 4 or 6
      inner record alignment  1, 2, 3, 4 or 6
      trailing padding        none, 1, 2, 3, 4 or 6
      bit-field packing       tight, shared, opened, whole or mirrored
      bit-field unit          declared, apart, int or char
      bit order               low first or high first
      zero-width fields       always, after bits or ignored
      fields that align       named, all or none

    """
  expect_run_on("status book", word_notebook, CommandResult { stdout })
}

// Contradictions

test "a line can be impossible by itself, and there can be more than one" with scenarios {
  lines = """
    No set of rules explains this line:
      line 5  t.b = 3  the rest has a contradiction even without it

    """
  text = "struct t \{ char a; long b; };\nt.b = 3\nt.a = 1"
  expect_run("status book", text, CommandResult { exit_code: 1, stdout: lines + blame })
}

test "an experiment's second printout is about the same record as its first" with scenarios {
  book = """
    CHAR_BIT = 8
    sizeof int = 2
    struct a \{ char c; int i; };
    a.i = 2
    struct a \{ char c; int i; };
    a.i = 1
    """
  lines = """
    These lines contradict each other:
      line 4  a.i = 2  the rest of the notebook gives 1
      line 6  a.i = 1  the rest of the notebook gives 2

    """
  expect_run_on("status book", book, CommandResult { exit_code: 1, stdout: lines + blame })
}

test "a comment ends with its line, even if that's a lone carriage return" with scenarios {
  lines = """
    These lines contradict each other:
      line 5  t.b = 2  the rest of the notebook gives 1
      line 6  t.b = 1  the rest of the notebook gives 2

    """
  text = "struct t \{ char a; int b; };\rt.b = 2 // Monday\rt.b = 1\r"
  expect_run("status book", text, CommandResult { exit_code: 1, stdout: lines + blame })
}

// Mistakes

test "a notebook that can't be read" with scenarios {
  stderr = "relic: line 4, column 1: no record called t has been declared\n"
  expect_run("status book", "t.a = 0", CommandResult { exit_code: 2, stderr })
  expect_run("status x", "", CommandResult {
    exit_code: 2,
    stderr: "relic: \"x\": no such file or folder\n",
  })
}

test "a differing size can't come after a record with a word pointer" with scenarios {
  book = """
    CHAR_BIT = 8
    sizeof int = 2
    sizeof pointer = 6
    struct node \{ struct node *next; int key; };
    sizeof word pointer = 4
    """
  stderr =
    "relic: line 5, column 8: this size comes after a record with a word pointer, so move it up\n"
  expect_run_on("status book", book, CommandResult { exit_code: 2, stderr })
}

test "a second declaration that differs is refused" with scenarios {
  book = """
    CHAR_BIT = 8
    sizeof int = 2
    struct a \{ char c; int i[2]; };
    struct a \{ char c; int i[3]; };
    """
  stderr = "relic: line 4, column 8: there's already a record called a\n"
  expect_run_on("status book", book, CommandResult { exit_code: 2, stderr })
}

test "a bit field that may be called const is a mistake after a comma too" with scenarios {
  expect_run("status book", "struct t \{ char c; unsigned a:1, const:1; };\n", CommandResult {
    exit_code: 2,
    stderr: "relic: line 4, column 34: `const` {two_readings}",
  })
}
