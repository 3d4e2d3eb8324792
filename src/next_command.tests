// Runs `relic next`.
import server/scenarios { CommandResult }
import ./commands { expect_run, expect_run_on, word_notebook }

// This settles everything but int's alignment and the five choices about bit fields.
const nearly_settled = """
  struct x \{ char x; }; sizeof x = 4
  struct t \{ char a; long b; char c; struct x d; }; t.b = 4 t.d = 12
  struct u \{ char a, b[1], c; int d; }; u.b = 1 u.c = 2

  """

// Of the choices that aren't about bit fields, this only leaves long's alignment open.
const first_afternoon = """
  struct x \{ char x; };
  struct t \{ char a; char b[1]; char c; struct x d; char e; int f; char g; };
  sizeof x = 1
  t.b = 1
  t.d = 3
  t.f = 6
  sizeof t = 9

  """

test "next proposes a record, and says what it will teach" with scenarios {
  stdout = """
    Measure the size of try1, and where each of its named members is:

      struct try1 \{ char a; int b; };

    The 900 survivors lay it out in 2 ways.
    It will leave 450.0 on average, and at most 450.
    For example, one says try1.b = 1, and another 2.

    """
  expect_run("next book --bit-fields off", nearly_settled, CommandResult { stdout })
}

test "next can print its experiment as a C program" with scenarios {
  stdout = """
    /* Add what this prints to the notebook. */
    #include <stdio.h>

    struct try1 \{ char a; int b; };
    struct try1 v;

    int main()
    \{
        printf("struct try1 \{ char a; int b; };\\n");
        printf("try1.a = %d\\n", (int) ((char *) &v.a - (char *) &v));
        printf("try1.b = %d\\n", (int) ((char *) &v.b - (char *) &v));
        printf("sizeof try1 = %d\\n", (int) sizeof(v));
        return 0;
    }

    """
  expect_run("next book --bit-fields off --program", nearly_settled, CommandResult { stdout })
}

test "next uses a word pointer to settle its alignment" with scenarios {
  text = """
    struct x \{ char x; };
    struct t \{ char a; char *b; char c; int d; char e, f[3], g; struct x h; char i; };
    t.b = 2 t.d = 10 t.f = 13 t.h = 17 sizeof t = 19
    """
  stdout = """
    Measure the size of try1, and where each of its named members is:

      struct try1 \{ char a; int *b; };

    The 1,080 survivors lay it out in 3 ways.
    It will leave 360.0 on average, and at most 360.
    For example, one says try1.b = 1, and another 2.

    """
  expect_run_on("next book --bit-fields off", word_notebook + text, CommandResult { stdout })
}

test "next proposes nothing if it can't separate any survivors" with scenarios {
  stdout = """
    Found no record that separates the 450 survivors.
    If the compiler takes bit fields of every integer type, try --bit-fields all.

    """
  expect_run("next book --bit-fields off", nearly_settled + "u.d = 4", CommandResult {
    exit_code: 3,
    stdout,
  })
}

test "next has nothing more to propose once its record has been measured" with scenarios {
  set_time_limit(120s)
  proposal = """
    Measure the size of try1, and where each of its named members is:

      struct try1 \{ char a; long b; };

    The 1,350 survivors lay it out in 3 ways.
    It will leave 450.0 on average, and at most 450.
    For example, one says try1.b = 1, and another 2.

    """
  expect_run("next book --bit-fields off", first_afternoon, CommandResult { stdout: proposal })

  printout = "struct try1 \{ char a; long b; };\ntry1.a = 0\ntry1.b = 2\nsizeof try1 = 6\n"
  stdout = """
    Found no record that separates the 450 survivors.
    If the compiler takes bit fields of every integer type, try --bit-fields all.

    """
  expect_run("next book --bit-fields off", first_afternoon + printout, CommandResult {
    exit_code: 3,
    stdout,
  })
}

test "an unsigned type's size has to be the same as its signed twin's" with scenarios {
  text = "struct t \{ char a; long b; };\nt.b = 2\nsizeof unsigned long = 8\n"
  stdout =
    "These lines contradict each other:\n  line 3  sizeof long = 4\n  line 6  sizeof long = 8\n"
  expect_run("next book", text, CommandResult { exit_code: 1, stdout })
}
