// What several commands have to do alike. Each command's own tests are in a file such as
// status_command.tests.
import server/scenarios { CommandResult }
import ./commands { blame, expect_run, expect_run_on, pdp11_notebook, two_readings }

const forgotten_end = "this comment has `/*` inside it, so it may be missing its `*/`\n"

test "two sizes for one type are a contradiction" with scenarios {
  stdout =
    "These lines contradict each other:\n  line 3  sizeof long = 4\n  line 4  sizeof long = 8\n"
  command = each("status book", "next book", "predict book 'struct t \{ long a; };'")
  expect_run(command, "sizeof long = 8", CommandResult { exit_code: 1, stdout })
}

test "a contradiction names only the lines that it needs, and nothing is concluded" with scenarios {
  text = """
    struct t \{ char a; long b; }; struct u \{ char a[1]; int b; char c; long d; };
    t.b = 4
    u.b = 2
    u.c = 4
    u.d = 6
    """
  lines = """
    These lines contradict each other:
      line 5  t.b = 4  the rest of the notebook gives 2
      line 8  u.d = 6  the rest of the notebook gives 8

    """
  expected = CommandResult { exit_code: 1, stdout: lines + blame }
  expect_run("status book", text, expected)
  expect_run("predict book t", text, expected)
  expect_run("predict book 'struct v \{ char a; };'", text, expected)
  expect_run("next book", text, expected)
  expect_run("next book --program", text, expected)
}

test "a comment that's left open doesn't hide the measurements up to the next one" with scenarios {
  book = """
    CHAR_BIT = 8
    sizeof int = 2
    struct a \{ char c; int i; };
    /* first afternoon
    a.i = 2
    /* second afternoon */
    a.i = 1
    """
  expect_run_on(each("predict book a", "status book", "next book"), book, CommandResult {
    exit_code: 2,
    stderr: "relic: line 4, column 1: {forgotten_end}",
  })
}

test "nor does a comment hide members in the declarations that predict is given" with scenarios {
  declaration = "struct u \{\nchar a; /* tag\nlong b; /* key */\n};"
  expect_run("predict book '{declaration}'", "", CommandResult {
    exit_code: 2,
    stderr: "relic: the declaration, line 2, column 9: {forgotten_end}",
  })
}

test "a notebook and predict take no trigraphs" with scenarios {
  expect_run("status book", "struct s ??< int a; ??>;", CommandResult {
    exit_code: 2,
    stderr: "relic: line 4, column 10: expected `\{`\n",
  })

  expect_run("predict book 'struct s \{ int a??(2??); };'", "", CommandResult {
    exit_code: 2,
    stderr: "relic: the declaration, line 1, column 17: expected `;`\n",
  })
}

test "a bit field that may be called signed is a mistake, in a notebook or for predict"
    with scenarios {
  text = "struct b \{ char c; unsigned signed:1; };"
  expect_run_on("predict book '{text}'", pdp11_notebook, CommandResult {
    exit_code: 2,
    stderr: "relic: the declaration, line 1, column 29: `signed` {two_readings}",
  })

  expect_run("status book", text, CommandResult {
    exit_code: 2,
    stderr: "relic: line 4, column 29: `signed` {two_readings}",
  })
}
