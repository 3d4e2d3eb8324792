// Runs `relic predict`.
import server/scenarios { CommandResult }
import ./commands { blame, expect_run, expect_run_on, measured, word_notebook }

test "predict says what's certain, and how the survivors divide on the rest" with scenarios {
  stdout = """
    struct u
      u.a       certain  0
      u.b       certain  2
      u.c       certain  4
      sizeof u  open     5 (25%), 6 (50%) or 8 (25%)

    """
  text = "struct t \{ char a; int b; }; t.b = 2\n"
  declaration = "struct u \{ char a; int b; char c; };"
  expect_run("predict book u", text + declaration, CommandResult { stdout })
  expect_run("predict book '{declaration}'", text, CommandResult { stdout })
}

// If short is the unit and is aligned on 2, then v.b is at 2.
test "a bit-field unit of int's size needn't have int's alignment" with scenarios {
  text = """
    sizeof short = 2
    struct t \{ char a; int b; char c; }; t.b = 1 t.c = 3
    struct u \{ unsigned a:1; char b; }; u.a = 0 bit 0 u.b = 2
    struct v \{ char a; unsigned b:1; };
    """
  stdout = """
    struct v
      v.a       certain  0
      v.b       open     1 bit 0 (88%) or 2 bit 0 (13%)
      sizeof v  open     3 (44%) or 4 (56%)

    """
  expect_run("predict book v", text, CommandResult { stdout })
}

test "a union's measurements count like any others" with scenarios {
  book = """
    CHAR_BIT = 8
    sizeof int = 2
    struct a \{ char c; char d; char e; int i; };
    union u \{ char t[3]; int i; };
    a.d = 1
    a.i = 4
    u.i = 0
    sizeof u = 3
    """
  declarations = "union v \{ int i; char t[5]; }; struct b \{ char c; union v x; char d; };"
  stdout = """
    union v
      v.i       certain  0
      v.t       certain  0
      sizeof v  certain  5

    struct b
      b.c       certain  0
      b.x       certain  2
      b.d       certain  7
      sizeof b  certain  8

    """
  expect_run_on("predict book '{declarations}'", book, CommandResult { stdout })
}

test "on a machine that addresses words, each pointer is laid out as its own kind" with scenarios {
  text = """
    struct a \{ char c; char *p; char d; int *q; int i; };
    a.p = 2
    a.d = 8
    a.q = 10
    a.i = 14
    sizeof a = 16
    """
  node = "struct node \{ struct node *next; void *v; char **w; unsigned char *s; int key; };"
  stdout = """
    struct node
      node.next    certain  0
      node.v       certain  4
      node.w       certain  10
      node.s       certain  14
      node.key     certain  20
      sizeof node  open     22 (75%) or 24 (25%)

    """
  expect_run_on("predict book '{node}'", word_notebook + text, CommandResult { stdout })
}

test "pointers of one size are one type, however late the notebook says so" with scenarios {
  book = """
    CHAR_BIT = 8
    sizeof int = 2
    sizeof pointer = 2
    struct a \{ char c; int *q; };
    a.q = 2
    sizeof word pointer = 2
    """
  stdout = """
    struct b
      b.c       certain  0
      b.p       certain  2
      sizeof b  certain  4

    """
  expect_run_on("predict book 'struct b \{ char c; char *p; };'", book, CommandResult { stdout })
}

// The declarations that it's given

test "a record that predict can't find or read" with scenarios {
  missing = "relic: the notebook has no record called u\n"
  expect_run("predict book u", "", CommandResult { exit_code: 2, stderr: missing })
  unsized =
    "relic: the declaration, line 1, column 18: give `sizeof short` before using that type\n"
  expect_run("predict book 'struct u \{ short a; };'", "", CommandResult {
    exit_code: 2,
    stderr: unsized,
  })
}

test "a repeat may be spelled differently, and predict prints its record once" with scenarios {
  book = """
    CHAR_BIT = 8
    sizeof int = 2
    struct a \{ char c; int i; int j; };
    a.i = 2  // see /* below
    struct a \{
      char c; /* again */
      unsigned i, j;
    };
    sizeof a = 6
    """
  stdout = """
    struct a
      a.c       certain  0
      a.i       certain  2
      a.j       certain  4
      sizeof a  certain  6

    """
  declarations = "struct a \{ char c; int i; int j; };".repeat(each(1, 2))
  expect_run_on("predict book '{declarations}'", book, CommandResult { stdout })
}

test "a comment in the declarations that predict is given ends at a lone carriage return"
    with scenarios {
  stdout = """
    struct u
      u.a       certain  0
      sizeof u  certain  4

    """
  expect_run("predict book 'struct u \{ // one long\rlong a; };'", "", CommandResult { stdout })
}

// Inner records

test "--inner follows a record with its members, and adds no row for anything else" with scenarios {
  holding = """
    struct a
      a.c       certain  0
      a.i       certain  2
      a.d       certain  4
      a.l       certain  6
      a.e       certain  10
      a.p       certain  12
      a.f       certain  14
      a.v       certain  15
      a.g       certain  17
      a.h       certain  18
      a.x       certain  20
      a.x.c     certain  20
      sizeof a  certain  22

    """
  expect_run_on("predict book a --inner", measured, CommandResult { stdout: holding })
  plain = """
    struct b
      b.m       certain  0 bit 0
      b.n       certain  0 bit 3
      b.o       certain  2 bit 0
      b.i       certain  4
      sizeof b  certain  6

    """
  expect_run_on("predict book b --inner", measured, CommandResult { stdout: plain })
}

test "--inner adds up offsets at any depth, and follows no pointer" with scenarios {
  declarations = """
    struct stamp \{ char zone; long secs; };
    struct node \{ int mode; struct stamp made; long size; };
    struct dump \{ char kind; struct node file; struct stamp when; struct node *next; };
    """
  stdout = """
    struct stamp
      stamp.zone    certain  0
      stamp.secs    certain  2
      sizeof stamp  certain  6

    struct node
      node.mode       certain  0
      node.made       certain  2
      node.made.zone  certain  2
      node.made.secs  certain  4
      node.size       certain  8
      sizeof node     certain  12

    struct dump
      dump.kind            certain  0
      dump.file            certain  2
      dump.file.mode       certain  2
      dump.file.made       certain  4
      dump.file.made.zone  certain  4
      dump.file.made.secs  certain  6
      dump.file.size       certain  10
      dump.when            certain  14
      dump.when.zone       certain  14
      dump.when.secs       certain  16
      dump.next            certain  20
      sizeof dump          certain  22

    """
  expect_run_on("predict book '{declarations}' --inner", measured, CommandResult { stdout })
}

test "--inner moves a bit field's char, and not its bit" with scenarios {
  declarations = """
    struct flags \{ unsigned on:1, :9, unit:4; int count; };
    struct drive \{ long blocks; struct flags state; };
    """
  stdout = """
    struct flags
      flags.on      certain  0 bit 0
      flags.unit    certain  1 bit 2
      flags.count   certain  2
      sizeof flags  certain  4

    struct drive
      drive.blocks       certain  0
      drive.state        certain  4
      drive.state.on     certain  4 bit 0
      drive.state.unit   certain  5 bit 2
      drive.state.count  certain  6
      sizeof drive       certain  8

    """
  expect_run_on("predict book '{declarations}' --inner", measured, CommandResult { stdout })
}

// If int is aligned on 2, then v.n is at 6 and n.b is at 2. If it's on 1, they're at 4 and 1.
test "--inner lists no sum of offsets that come from different survivors" with scenarios {
  book = """
    CHAR_BIT = 8
    sizeof int = 2
    struct x \{ char a; };
    struct t \{ char a, b[1], c; struct x d; };
    t.b = 1 t.d = 3 sizeof t = 4
    struct n \{ char a; int b; };
    struct v \{ char a; int i; char c; struct n n; };
    """
  stdout = """
    struct v
      v.a       certain  0
      v.i       open     1 (50%) or 2 (50%)
      v.c       open     3 (50%) or 4 (50%)
      v.n       open     4 (50%) or 6 (50%)
      v.n.a     open     4 (50%) or 6 (50%)
      v.n.b     open     5 (50%) or 8 (50%)
      sizeof v  open     7 (50%) or 10 (50%)

    """
  expect_run_on("predict book v --inner", book, CommandResult { stdout })
}

test "--inner concludes nothing from a contradiction" with scenarios {
  book = """
    CHAR_BIT = 8
    sizeof int = 2
    struct s \{ char c; };
    union u \{ struct s x; int i; };
    u.x = 2

    """
  lines = """
    No set of rules explains this line:
      line 5  u.x = 2  the rest of the notebook gives 0

    """
  expected = CommandResult { exit_code: 1, stdout: lines + blame }
  expect_run_on("predict book u --inner", book, expected)
}

test "a notebook takes no path, even with --inner" with scenarios {
  text = "struct n \{ char a; }; struct v \{ struct n n; };\nv.n.a = 0"
  stderr = "relic: line 5, column 4: expected `=`\n"
  expect_run("predict book v --inner", text, CommandResult { exit_code: 2, stderr })
}
