// These tests run the real main on a simulated machine.
import random
import server/scenarios { CommandResult }
import ./commands {
  blame, expect_header, expect_run, expect_run_on, measured, pdp11_notebook, sizes, two_readings,
  word_notebook,
}
import ./model

test "status shows what's settled, open and linked" with scenarios {
  stdout = """
    Measurements: 2
    Surviving sets of rules: 48,600 of 194,400

    Settled
      char alignment  1

    Open
      int alignment           1 or 2
      long alignment          1 or 2
      array alignment         1, 2 or 4
      inner record alignment  1, 2 or 4
      trailing padding        none, 1, 2 or 4
      bit-field packing       tight, shared, opened, whole or mirrored
      bit-field unit          declared, apart, int, char or long
      bit order               low first or high first
      zero-width fields       always, after bits or ignored
      fields that align       named, all or none

    Linked, with 3 combinations left
      int alignment  long alignment
      1              2
      2              1
      2              2

    """
  text = each(
    "struct t \{ char a, b, c; int d; long e; }; t.b = 1 t.e = 6",
    "struct t \{ char a; char b; char c; int d; long e; };\nt.b = 1\nt.e = 6\n",
  )
  expect_run("status book", text, CommandResult { stdout })
}

test "two sizes for one type are a contradiction" with scenarios {
  stdout =
    "These lines contradict each other:\n  line 3  sizeof long = 4\n  line 4  sizeof long = 8\n"
  command = each("status book", "next book", "predict book 'struct t \{ long a; };'")
  expect_run(command, "sizeof long = 8", CommandResult { exit_code: 1, stdout })
}

test "a notebook that can't be read" with scenarios {
  stderr = "relic: line 4, column 1: no record called t has been declared\n"
  expect_run("status book", "t.a = 0", CommandResult { exit_code: 2, stderr })
  expect_run("status x", "", CommandResult {
    exit_code: 2,
    stderr: "relic: \"x\": no such file or folder\n",
  })
}

test "predict says what's certain, and how the survivors divide on the rest" with scenarios {
  stdout = """
    struct u
      u.a       certain  0
      u.b       certain  2
      u.c       certain  4
      sizeof u  open     5 (25%), 6 (50%) or 8 (25%)

    """
  text = "struct t \{ char a; int b; }; t.b = 2\n"
  declaration = "struct u \{ char a; int b; char c; };"
  expect_run("predict book u", text + declaration, CommandResult { stdout })
  expect_run("predict book '{declaration}'", text, CommandResult { stdout })
}

test "a record that predict can't find or read" with scenarios {
  missing = "relic: the notebook has no record called u\n"
  expect_run("predict book u", "", CommandResult { exit_code: 2, stderr: missing })
  unsized =
    "relic: the declaration, line 1, column 18: give `sizeof short` before using that type\n"
  expect_run("predict book 'struct u \{ short a; };'", "", CommandResult {
    exit_code: 2,
    stderr: unsized,
  })
}

test "a contradiction names only the lines that it needs, and nothing is concluded" with scenarios {
  text = """
    struct t \{ char a; long b; }; struct u \{ char a[1]; int b; char c; long d; };
    t.b = 4
    u.b = 2
    u.c = 4
    u.d = 6
    """
  lines = """
    These lines contradict each other:
      line 5  t.b = 4  the rest of the notebook gives 2
      line 8  u.d = 6  the rest of the notebook gives 8

    """
  expected = CommandResult { exit_code: 1, stdout: lines + blame }
  expect_run("status book", text, expected)
  expect_run("predict book t", text, expected)
  expect_run("predict book 'struct v \{ char a; };'", text, expected)
  expect_run("next book", text, expected)
  expect_run("next book --program", text, expected)
}

test "a line can be impossible by itself, and there can be more than one" with scenarios {
  lines = """
    No set of rules explains this line:
      line 5  t.b = 3  the rest has a contradiction even without it

    """
  text = "struct t \{ char a; long b; };\nt.b = 3\nt.a = 1"
  expect_run("status book", text, CommandResult { exit_code: 1, stdout: lines + blame })
}

// This settles everything but int's alignment and the five choices about bit fields.
const nearly_settled = """
  struct x \{ char x; }; sizeof x = 4
  struct t \{ char a; long b; char c; struct x d; }; t.b = 4 t.d = 12
  struct u \{ char a, b[1], c; int d; }; u.b = 1 u.c = 2

  """

test "next proposes a record, and says what it will teach" with scenarios {
  stdout = """
    Measure the size of try1, and where each of its named members is:

      struct try1 \{ char a; int b; };

    The 900 survivors lay it out in 2 ways.
    It will leave 450.0 on average, and at most 450.
    For example, one says try1.b = 1, and another 2.

    """
  expect_run("next book --bit-fields off", nearly_settled, CommandResult { stdout })
}

test "next proposes nothing if it can't separate any survivors" with scenarios {
  stdout = """
    Found no record that separates the 450 survivors.
    If the compiler takes bit fields of every integer type, try --bit-fields all.

    """
  expect_run("next book --bit-fields off", nearly_settled + "u.d = 4", CommandResult {
    exit_code: 3,
    stdout,
  })
}

test "next can print its experiment as a C program" with scenarios {
  stdout = """
    /* Add what this prints to the notebook. */
    #include <stdio.h>

    struct try1 \{ char a; int b; };
    struct try1 v;

    int main()
    \{
        printf("struct try1 \{ char a; int b; };\\n");
        printf("try1.a = %d\\n", (int) ((char *) &v.a - (char *) &v));
        printf("try1.b = %d\\n", (int) ((char *) &v.b - (char *) &v));
        printf("sizeof try1 = %d\\n", (int) sizeof(v));
        return 0;
    }

    """
  expect_run("next book --bit-fields off --program", nearly_settled, CommandResult { stdout })
}

test "a comment ends with its line, even if that's a lone carriage return" with scenarios {
  lines = """
    These lines contradict each other:
      line 5  t.b = 2  the rest of the notebook gives 1
      line 6  t.b = 1  the rest of the notebook gives 2

    """
  text = "struct t \{ char a; int b; };\rt.b = 2 // Monday\rt.b = 1\r"
  expect_run("status book", text, CommandResult { exit_code: 1, stdout: lines + blame })
}

test "so does a comment in the declarations that predict is given" with scenarios {
  stdout = """
    struct u
      u.a       certain  0
      sizeof u  certain  4

    """
  expect_run("predict book 'struct u \{ // one long\rlong a; };'", "", CommandResult { stdout })
}

// If short is the unit and is aligned on 2, then v.b is at 2.
test "a bit-field unit of int's size needn't have int's alignment" with scenarios {
  text = """
    sizeof short = 2
    struct t \{ char a; int b; char c; }; t.b = 1 t.c = 3
    struct u \{ unsigned a:1; char b; }; u.a = 0 bit 0 u.b = 2
    struct v \{ char a; unsigned b:1; };
    """
  stdout = """
    struct v
      v.a       certain  0
      v.b       open     1 bit 0 (88%) or 2 bit 0 (13%)
      sizeof v  open     3 (44%) or 4 (56%)

    """
  expect_run("predict book v", text, CommandResult { stdout })
}

test "on a machine that addresses words, each pointer is laid out as its own kind" with scenarios {
  text = """
    struct a \{ char c; char *p; char d; int *q; int i; };
    a.p = 2
    a.d = 8
    a.q = 10
    a.i = 14
    sizeof a = 16
    """
  node = "struct node \{ struct node *next; void *v; char **w; unsigned char *s; int key; };"
  stdout = """
    struct node
      node.next    certain  0
      node.v       certain  4
      node.w       certain  10
      node.s       certain  14
      node.key     certain  20
      sizeof node  open     22 (75%) or 24 (25%)

    """
  expect_run_on("predict book '{node}'", word_notebook + text, CommandResult { stdout })
}

test "a word pointer has its own alignment, and its size gives boundaries" with scenarios {
  stdout = """
    Measurements: 0
    Surviving sets of rules: 2,592,000 of 2,592,000

    Open
      char alignment          1 or 2
      int alignment           1 or 2
      pointer alignment       1, 2, 3 or 6
      word pointer alignment  1, 2 or 4
      array alignment         1, 2, 3, 4 or 6
      inner record alignment  1, 2, 3, 4 or 6
      trailing padding        none, 1, 2, 3, 4 or 6
      bit-field packing       tight, shared, opened, whole or mirrored
      bit-field unit          declared, apart, int or char
      bit order               low first or high first
      zero-width fields       always, after bits or ignored
      fields that align       named, all or none

    """
  expect_run_on("status book", word_notebook, CommandResult { stdout })
}

test "pointers of one size are one type, however late the notebook says so" with scenarios {
  book = """
    CHAR_BIT = 8
    sizeof int = 2
    sizeof pointer = 2
    struct a \{ char c; int *q; };
    a.q = 2
    sizeof word pointer = 2
    """
  stdout = """
    struct b
      b.c       certain  0
      b.p       certain  2
      sizeof b  certain  4

    """
  expect_run_on("predict book 'struct b \{ char c; char *p; };'", book, CommandResult { stdout })
}

test "a differing size can't come after a record with a word pointer" with scenarios {
  book = """
    CHAR_BIT = 8
    sizeof int = 2
    sizeof pointer = 6
    struct node \{ struct node *next; int key; };
    sizeof word pointer = 4
    """
  stderr =
    "relic: line 5, column 8: this size comes after a record with a word pointer, so move it up\n"
  expect_run_on("status book", book, CommandResult { exit_code: 2, stderr })
}

test "next uses a word pointer to settle its alignment" with scenarios {
  text = """
    struct x \{ char x; };
    struct t \{ char a; char *b; char c; int d; char e, f[3], g; struct x h; char i; };
    t.b = 2 t.d = 10 t.f = 13 t.h = 17 sizeof t = 19
    """
  stdout = """
    Measure the size of try1, and where each of its named members is:

      struct try1 \{ char a; int *b; };

    The 1,080 survivors lay it out in 3 ways.
    It will leave 360.0 on average, and at most 360.
    For example, one says try1.b = 1, and another 2.

    """
  expect_run_on("next book --bit-fields off", word_notebook + text, CommandResult { stdout })
}

const forgotten_end = "this comment has `/*` inside it, so it may be missing its `*/`\n"

test "a comment that's left open doesn't hide the measurements up to the next one" with scenarios {
  book = """
    CHAR_BIT = 8
    sizeof int = 2
    struct a \{ char c; int i; };
    /* first afternoon
    a.i = 2
    /* second afternoon */
    a.i = 1
    """
  expect_run_on(each("predict book a", "status book", "next book"), book, CommandResult {
    exit_code: 2,
    stderr: "relic: line 4, column 1: {forgotten_end}",
  })
}

test "nor does a comment hide members in the declarations that predict is given" with scenarios {
  declaration = "struct u \{\nchar a; /* tag\nlong b; /* key */\n};"
  expect_run("predict book '{declaration}'", "", CommandResult {
    exit_code: 2,
    stderr: "relic: the declaration, line 2, column 9: {forgotten_end}",
  })
}

test "an experiment's second printout is about the same record as its first" with scenarios {
  book = """
    CHAR_BIT = 8
    sizeof int = 2
    struct a \{ char c; int i; };
    a.i = 2
    struct a \{ char c; int i; };
    a.i = 1
    """
  lines = """
    These lines contradict each other:
      line 4  a.i = 2  the rest of the notebook gives 1
      line 6  a.i = 1  the rest of the notebook gives 2

    """
  expect_run_on("status book", book, CommandResult { exit_code: 1, stdout: lines + blame })
}

test "a repeat may be spelled differently, and predict prints its record once" with scenarios {
  book = """
    CHAR_BIT = 8
    sizeof int = 2
    struct a \{ char c; int i; int j; };
    a.i = 2  // see /* below
    struct a \{
      char c; /* again */
      unsigned i, j;
    };
    sizeof a = 6
    """
  stdout = """
    struct a
      a.c       certain  0
      a.i       certain  2
      a.j       certain  4
      sizeof a  certain  6

    """
  declarations = "struct a \{ char c; int i; int j; };".repeat(each(1, 2))
  expect_run_on("predict book '{declarations}'", book, CommandResult { stdout })
}

test "a second declaration that differs is refused" with scenarios {
  book = """
    CHAR_BIT = 8
    sizeof int = 2
    struct a \{ char c; int i[2]; };
    struct a \{ char c; int i[3]; };
    """
  stderr = "relic: line 4, column 8: there's already a record called a\n"
  expect_run_on("status book", book, CommandResult { exit_code: 2, stderr })
}

test "a union's measurements count like any others" with scenarios {
  book = """
    CHAR_BIT = 8
    sizeof int = 2
    struct a \{ char c; char d; char e; int i; };
    union u \{ char t[3]; int i; };
    a.d = 1
    a.i = 4
    u.i = 0
    sizeof u = 3
    """
  declarations = "union v \{ int i; char t[5]; }; struct b \{ char c; union v x; char d; };"
  stdout = """
    union v
      v.i       certain  0
      v.t       certain  0
      sizeof v  certain  5

    struct b
      b.c       certain  0
      b.x       certain  2
      b.d       certain  7
      sizeof b  certain  8

    """
  expect_run_on("predict book '{declarations}'", book, CommandResult { stdout })
}

test "header follows macros and conditionals from one file to the next" with scenarios {
  site_h = """
    #define pdp11 1

    """
  a_h = """
    #define N 2+3
    #define SHIFT 3
    #define BYTES \\
    \t((1 << SHIFT) - 0x2)
    #undef SHIFT
    #define SHIFT 4
    #if vax
    #pragma pack(1)
    #define WORD long
    #elif defined(pdp11) && !defined KERNEL
    #define WORD int
    #else
    #define WORD char
    #endif
    struct b \{
    \tchar text[N*2];
    \tchar mode[010];
    #ifdef KERNEL
    #if pdp11
    \tlong lock;
    #else
    \tint lock;
    #endif
    #endif
    \tchar map[BYTES];
    \tWORD count;
    };

    """
  stdout = """
    struct b
      b.text    certain  0
      b.mode    certain  8
      b.map     certain  16
      b.count   certain  30
      sizeof b  certain  32

    """
  expect_header(pdp11_notebook, [("site.h", site_h), ("a.h", a_h)], CommandResult { stdout })
}

test "header names each record that it leaves out, and prints the others" with scenarios {
  a_h = """
    enum color \{ red, green };
    struct cdevsw \{ int (*d_open)(); int d_flags; };
    struct driver \{ struct cdevsw sw; int unit; };
    struct lamp \{ enum color c; };
    struct disk \{ daddr_t first; };
    struct gauge \{ double level; };
    struct tty \{ char t_state; struct cdevsw *t_dev; };

    """
  stdout = """
    struct tty
      tty.t_state  certain  0
      tty.t_dev    certain  2
      sizeof tty   certain  4

    """
  stderr = """
    relic: a.h, line 2: struct cdevsw is left out: a function pointer's size is unknown
    relic: a.h, line 3: struct driver is left out: it holds struct cdevsw, which is left out
    relic: a.h, line 4: struct lamp is left out: an enum's size is unknown
    relic: a.h, line 5: struct disk is left out: the type name daddr_t is unknown
    relic: a.h, line 6: struct gauge is left out: the notebook doesn't give `sizeof double`

    """
  expect_header(pdp11_notebook, [("a.h", a_h)], CommandResult { exit_code: 2, stdout, stderr })
}

test "after a mistake in any header, no record is printed" with scenarios {
  a_h = """
    struct b \{ char c; int i; };

    """
  packed_h = """
    /* On tape. */
    #pragma pack(1)
    struct c \{ char c; int i; };

    """
  stderr = """
    relic: packed.h, line 2: `#pragma` isn't a directive that relic follows

    """
  expect_header(pdp11_notebook, [("a.h", a_h), ("packed.h", packed_h)], CommandResult {
    exit_code: 2,
    stderr,
  })
}

test "each header balances by itself, and together they have to define a record" with scenarios {
  (first, second, message) = each(
    ("\nstruct a \{ int x;", "};", "a.h, line 2: this `\{` is never closed"),
    ("#if 1", "#endif", "a.h, line 1: this conditional has no `#endif`"),
    ("struct a \{ int x; };", "\n\n/*", "b.h, line 3: this comment never ends"),
    ("struct a;", "", "no record is defined in a.h, b.h"),
  )
  expected = CommandResult { exit_code: 2, stderr: "relic: {message}\n" }
  expect_header(sizes, [("a.h", first), ("b.h", second)], expected)
}

test "a header that's missing, or whose only record is left out" with scenarios {
  expect_run("header book x.h", "", CommandResult {
    exit_code: 2,
    stderr: "relic: \"x.h\": no such file or folder\n",
  })

  expect_header(sizes, [("a.h", "struct a \{\nfoo x;\n};")], CommandResult {
    exit_code: 2,
    stderr: "relic: a.h, line 1: struct a is left out: the type name foo is unknown (line 2)\n",
  })
}

test "header reports a contradiction as usual, whatever it leaves out" with scenarios {
  book = "CHAR_BIT = 8\nsizeof int = 2\nunion u \{ char c; int i; };\nu.i = 2\n"
  lines = """
    No set of rules explains this line:
      line 4  u.i = 2  the rest of the notebook gives 0

    """
  text = each("struct b \{ char c; };\n", "struct b \{ foo c; };\n")
  expect_header(book, [("a.h", text)], CommandResult { exit_code: 1, stdout: lines + blame })
}

test "header reads typedefs from one file to the next, and has its own names for records"
    with scenarios {
  types_h = """
    typedef long daddr_t;
    typedef unsigned int ino_t;
    typedef long time_t, off_t;
    typedef int label_t[6];
    #define major(x) (int)(((unsigned)x>>8))
    #define NOTE "struct no \{ int x; };"

    """
  dir_h = """
    #include <sys/types.h>
    /*#define DIRSIZ 30 /* too long */
    #ifndef DIRSIZ
    #define DIRSIZ 14 /* chars */
    #endif
    \u{c}
    struct direct
    \{
    \tino_t\td_ino;
    \tchar\td_name[DIRSIZ];
    };
    extern struct direct *readdir();
    struct a \{
    \tchar flag;
    \toff_t size;
    \tlabel_t saved[2];
    \ttime_t when;
    } mount[8];

    """
  stdout = """
    struct direct
      direct.d_ino   certain  0
      direct.d_name  certain  2
      sizeof direct  certain  16

    struct a
      a.flag    certain  0
      a.size    certain  2
      a.saved   certain  6
      a.when    certain  30
      sizeof a  certain  34

    """
  expect_header(pdp11_notebook, [("types.h", types_h), ("dir.h", dir_h)], CommandResult { stdout })
}

test "header prints inner records first, and one without a tag under its first name"
    with scenarios {
  a_h = """
    typedef struct \{
    \tunion \{ char *n_name; long n_strx; char n_text[5]; } n_un;
    \tchar n_type;
    \tstruct pair \{ char lo, hi; } n_desc;
    \tint n_value;
    } nlist, *nlistp;
    union block \{ char raw[13]; nlist first; struct pair both[7]; };

    """
  stdout = """
    union n_un
      n_un.n_name  certain  0
      n_un.n_strx  certain  0
      n_un.n_text  certain  0
      sizeof n_un  certain  6

    struct pair
      pair.lo      certain  0
      pair.hi      certain  1
      sizeof pair  certain  2

    struct nlist
      nlist.n_un     certain  0
      nlist.n_type   certain  6
      nlist.n_desc   open     7 (33%) or 8 (67%)
      nlist.n_value  certain  10
      sizeof nlist   certain  12

    union block
      block.raw     certain  0
      block.first   certain  0
      block.both    certain  0
      sizeof block  open     14 (67%) or 16 (33%)

    """
  expect_header(pdp11_notebook, [("a.h", a_h)], CommandResult { stdout })
}

test "a typedef's pointer has the kind of what it really points to" with scenarios {
  book = """
    CHAR_BIT = 8
    sizeof int = 2
    sizeof pointer = 6
    sizeof word pointer = 4
    struct a \{ char c; char * p; char d; int * q; int i; };
    a.p = 2
    a.d = 8
    a.q = 10
    a.i = 14
    sizeof a = 16

    """
  a_h = """
    typedef unsigned char byte;
    typedef byte *caddr_t;
    typedef struct node node_t;
    struct node \{ node_t *next; caddr_t text, *lines; byte *end; int key; };

    """
  stdout = """
    struct node
      node.next    certain  0
      node.text    certain  4
      node.lines   certain  10
      node.end     certain  14
      node.key     certain  20
      sizeof node  open     22 (75%) or 24 (25%)

    """
  expect_header(book, [("a.h", a_h)], CommandResult { stdout })
}

test "--inner follows a record with its members, and adds no row for anything else" with scenarios {
  holding = """
    struct a
      a.c       certain  0
      a.i       certain  2
      a.d       certain  4
      a.l       certain  6
      a.e       certain  10
      a.p       certain  12
      a.f       certain  14
      a.v       certain  15
      a.g       certain  17
      a.h       certain  18
      a.x       certain  20
      a.x.c     certain  20
      sizeof a  certain  22

    """
  expect_run_on("predict book a --inner", measured, CommandResult { stdout: holding })
  plain = """
    struct b
      b.m       certain  0 bit 0
      b.n       certain  0 bit 3
      b.o       certain  2 bit 0
      b.i       certain  4
      sizeof b  certain  6

    """
  expect_run_on("predict book b --inner", measured, CommandResult { stdout: plain })
}

test "--inner adds up offsets at any depth, and follows no pointer" with scenarios {
  declarations = """
    struct stamp \{ char zone; long secs; };
    struct node \{ int mode; struct stamp made; long size; };
    struct dump \{ char kind; struct node file; struct stamp when; struct node *next; };
    """
  stdout = """
    struct stamp
      stamp.zone    certain  0
      stamp.secs    certain  2
      sizeof stamp  certain  6

    struct node
      node.mode       certain  0
      node.made       certain  2
      node.made.zone  certain  2
      node.made.secs  certain  4
      node.size       certain  8
      sizeof node     certain  12

    struct dump
      dump.kind            certain  0
      dump.file            certain  2
      dump.file.mode       certain  2
      dump.file.made       certain  4
      dump.file.made.zone  certain  4
      dump.file.made.secs  certain  6
      dump.file.size       certain  10
      dump.when            certain  14
      dump.when.zone       certain  14
      dump.when.secs       certain  16
      dump.next            certain  20
      sizeof dump          certain  22

    """
  expect_run_on("predict book '{declarations}' --inner", measured, CommandResult { stdout })
}

test "--inner moves a bit field's char, and not its bit" with scenarios {
  declarations = """
    struct flags \{ unsigned on:1, :9, unit:4; int count; };
    struct drive \{ long blocks; struct flags state; };
    """
  stdout = """
    struct flags
      flags.on      certain  0 bit 0
      flags.unit    certain  1 bit 2
      flags.count   certain  2
      sizeof flags  certain  4

    struct drive
      drive.blocks       certain  0
      drive.state        certain  4
      drive.state.on     certain  4 bit 0
      drive.state.unit   certain  5 bit 2
      drive.state.count  certain  6
      sizeof drive       certain  8

    """
  expect_run_on("predict book '{declarations}' --inner", measured, CommandResult { stdout })
}

test "header --inner shows the first item of an array of records" with scenarios {
  a_h = """
    #define DIRSIZ 14
    typedef struct \{ int ino; char name[DIRSIZ]; } entry;
    struct block \{
    \tlong number;
    \tunion \{ char raw[96]; entry dir[2][3]; } body;
    \tint sum;
    };

    """
  stdout = """
    struct entry
      entry.ino     certain  0
      entry.name    certain  2
      sizeof entry  certain  16

    union body
      body.raw          certain  0
      body.dir          certain  0
      body.dir[0].ino   certain  0
      body.dir[0].name  certain  2
      sizeof body       certain  96

    struct block
      block.number            certain  0
      block.body              certain  4
      block.body.raw          certain  4
      block.body.dir          certain  4
      block.body.dir[0].ino   certain  4
      block.body.dir[0].name  certain  6
      block.sum               certain  100
      sizeof block            certain  102

    """
  expect_header(measured, [("a.h", a_h)], CommandResult { stdout }, "--inner")
}

test "header --inner leaves out the same records" with scenarios {
  a_h = """
    struct pos \{ char row, col; };
    struct driver \{ struct pos at; int (*open)(); };
    struct tty \{ char state; struct pos at; };

    """
  stdout = """
    struct pos
      pos.row     certain  0
      pos.col     certain  1
      sizeof pos  certain  2

    struct tty
      tty.state   certain  0
      tty.at      certain  2
      tty.at.row  certain  2
      tty.at.col  certain  3
      sizeof tty  certain  4

    """
  stderr = "relic: a.h, line 2: struct driver is left out: a function pointer's size is unknown\n"
  expected = CommandResult { exit_code: 2, stdout, stderr }
  expect_header(measured, [("a.h", a_h)], expected, "--inner")
}

test "--inner concludes nothing from a contradiction" with scenarios {
  book = """
    CHAR_BIT = 8
    sizeof int = 2
    struct s \{ char c; };
    union u \{ struct s x; int i; };
    u.x = 2

    """
  lines = """
    No set of rules explains this line:
      line 5  u.x = 2  the rest of the notebook gives 0

    """
  expected = CommandResult { exit_code: 1, stdout: lines + blame }
  expect_run_on("predict book u --inner", book, expected)
}

// If int is aligned on 2, then v.n is at 6 and n.b is at 2. If it's on 1, they're at 4 and 1.
test "--inner lists no sum of offsets that come from different survivors" with scenarios {
  book = """
    CHAR_BIT = 8
    sizeof int = 2
    struct x \{ char a; };
    struct t \{ char a, b[1], c; struct x d; };
    t.b = 1 t.d = 3 sizeof t = 4
    struct n \{ char a; int b; };
    struct v \{ char a; int i; char c; struct n n; };
    """
  stdout = """
    struct v
      v.a       certain  0
      v.i       open     1 (50%) or 2 (50%)
      v.c       open     3 (50%) or 4 (50%)
      v.n       open     4 (50%) or 6 (50%)
      v.n.a     open     4 (50%) or 6 (50%)
      v.n.b     open     5 (50%) or 8 (50%)
      sizeof v  open     7 (50%) or 10 (50%)

    """
  expect_run_on("predict book v --inner", book, CommandResult { stdout })
}

test "a notebook takes no path, even with --inner" with scenarios {
  text = "struct n \{ char a; }; struct v \{ struct n n; };\nv.n.a = 0"
  stderr = "relic: line 5, column 4: expected `=`\n"
  expect_run("predict book v --inner", text, CommandResult { exit_code: 2, stderr })
}

test "a record with an #include in it is left out, even if that file is listed" with scenarios {
  a_h = """
    #include <sys/types.h>
    struct inode \{
    \tint i_mode;
    #include "site.h"
    \tlong i_size;
    };
    struct file \{ char f_flag; struct inode f_node; };
    struct mount \{ char m_flag; struct inode *m_root; };

    """
  stdout = """
    struct mount
      mount.m_flag  certain  0
      mount.m_root  certain  2
      sizeof mount  certain  4

    """
  stderr = """
    relic: a.h, line 2: struct inode is left out: the `#include` on line 4 may add to it
    relic: a.h, line 7: struct file is left out: it holds struct inode, which is left out

    """
  expected = CommandResult { exit_code: 2, stdout, stderr }
  expect_header(pdp11_notebook, [("site.h", "int i_site;\n"), ("a.h", a_h)], expected)
}

test "an #include or a _Pragma that no record reads is passed over" with scenarios {
  a_h = """
    int table[] = \{
    #include "table.h"
    };
    #define PACK _Pragma("pack(1)")
    struct buf \{
    \tchar b_flags;
    #ifdef KERNEL
    #include "kbuf.h"
    \t_Pragma("pack(1)")
    #endif
    \tlong b_blkno;
    };
    #include "more.h"

    """
  stdout = """
    struct buf
      buf.b_flags  certain  0
      buf.b_blkno  certain  2
      sizeof buf   certain  6

    """
  expect_header(pdp11_notebook, [("a.h", a_h)], CommandResult { stdout })
}

test "a record without a tag isn't printed under the bare name of an array or a pointer"
    with scenarios {
  a_h = """
    typedef struct \{ int r[1]; } *physadr;
    struct \{ char c; int n; } tab[10][2], one;
    union \{ char lo; int all; } word, words[4];
    struct event \{ long when; } events[5];
    struct disk \{ long size; struct \{ int start, count; } part[8]; };

    """
  stdout = """
    struct physadr[0]
      physadr[0].r       certain  0
      sizeof physadr[0]  certain  2

    struct tab[0][0]
      tab[0][0].c       certain  0
      tab[0][0].n       certain  2
      sizeof tab[0][0]  certain  4

    union word
      word.lo      certain  0
      word.all     certain  0
      sizeof word  certain  2

    struct event
      event.when    certain  0
      sizeof event  certain  4

    struct part[0]
      part[0].start   certain  0
      part[0].count   certain  2
      sizeof part[0]  certain  4

    struct disk
      disk.size           certain  0
      disk.part           certain  4
      disk.part[0].start  certain  4
      disk.part[0].count  certain  6
      sizeof disk         certain  36

    """
  expect_header(pdp11_notebook, [("a.h", a_h)], CommandResult { stdout }, "--inner")
}

// Each type is built up from the name outward, so every step takes one `[0]` to undo.
test "a record without a tag is printed as the expression that reaches it" with scenarios {
  var rng = random.new(u64(each(0..60))), declarator = "v", label = "v"
  for _ in 0..rng.below(5) {
    if rng.chance(0.2) { declarator = "({declarator})" }
    if rng.chance(0.5) {
      declarator = "*{model.pick(edit rng, ["", "const "])}{declarator}"
    } else {
      if declarator.starts_with("*") { declarator = "({declarator})" }
      declarator.add(model.pick(edit rng, ["[1]", "[2 * 3]", "[sizeof t[0]]", "[N]"]))
    }

    label.add("[0]")
  }

  (before, after) =
    model.pick(edit rng, [("", ""), ("typedef", ", *w[2]"), ("static", " = \{ t[1] }")])
  a_h = "struct n \{ int i; }; {before} union \{ struct n m; } {declarator}{after};"
  stdout = """
    struct n
      n.i       certain  0
      sizeof n  certain  2

    union {label}
      {label}.m       certain  0
      {label}.m.i     certain  0
      sizeof {label}  certain  2

    """
  expect_header(measured, [("a.h", a_h)], CommandResult { stdout }, "--inner")
}

test "an extension at the front leaves out its own declaration's records" with scenarios {
  a_h = """
    __packed typedef struct \{ char a; int b; } tape;
    __declspec(align(16)) struct page \{ char a; };
    __attribute__((aligned(16))) typedef int wide;
    struct slot \{ char a; wide b; };
    __declspec(dllimport) int open();
    EXTERN struct plain \{ char a; int b; } one;

    """
  stdout = """
    struct plain
      plain.a       certain  0
      plain.b       certain  2
      sizeof plain  certain  4

    """
  stderr = """
    relic: a.h, line 1: struct tape is left out: __packed may change a layout
    relic: a.h, line 2: struct page is left out: __declspec may change a layout
    relic: a.h, line 4: struct slot is left out: __attribute__ may change a layout

    """
  expect_header(pdp11_notebook, [("a.h", a_h)], CommandResult { exit_code: 2, stdout, stderr })
}

test "after a _Pragma in any header, no record is printed" with scenarios {
  a_h = "struct b \{ char c; int i; };\n"
  packed_h = """
    /* On tape. */
    _Pragma("pack(1)")
    struct c \{ char c; int i; };

    """
  stderr = "relic: packed.h, line 2: `_Pragma` isn't an operator that relic follows\n"
  expected = CommandResult { exit_code: 2, stderr }
  expect_header(pdp11_notebook, [("a.h", a_h), ("packed.h", packed_h)], expected)
}

test "header reads trigraphs" with scenarios {
  a_h = """
    ??=define N (1 ??! ??/
    \t2)
    ??=ifdef vax
    ??=pragma pack(1)
    ??=define WORD long
    ??=else
    ??=define WORD int
    ??=endif
    struct card ??< char text??(N??); WORD seq; ??>; /* why??? */

    """
  stdout = """
    struct card
      card.text    certain  0
      card.seq     certain  4
      sizeof card  certain  6

    """
  expect_header(pdp11_notebook, [("a.h", a_h)], CommandResult { stdout })

  stderr = "relic: a.h, line 1: `#pragma` isn't a directive that relic follows\n"
  packed = "??=pragma pack(1)\nstruct s \{ char a; int b; };"
  expect_header(pdp11_notebook, [("a.h", packed)], CommandResult { exit_code: 2, stderr })
}

test "a notebook and predict take no trigraphs" with scenarios {
  expect_run("status book", "struct s ??< int a; ??>;", CommandResult {
    exit_code: 2,
    stderr: "relic: line 4, column 10: expected `\{`\n",
  })

  expect_run("predict book 'struct s \{ int a??(2??); };'", "", CommandResult {
    exit_code: 2,
    stderr: "relic: the declaration, line 1, column 17: expected `;`\n",
  })
}

test "a bit field that may be called signed is a mistake, in a notebook or for predict"
    with scenarios {
  text = "struct b \{ char c; unsigned signed:1; };"
  expect_run_on("predict book '{text}'", pdp11_notebook, CommandResult {
    exit_code: 2,
    stderr: "relic: the declaration, line 1, column 29: `signed` {two_readings}",
  })

  expect_run("status book", text, CommandResult {
    exit_code: 2,
    stderr: "relic: line 4, column 29: `signed` {two_readings}",
  })
}

test "a bit field that may be called volatile leaves its record out of a header" with scenarios {
  a_h = """
    struct sym \{ char class; unsigned used:1; unsigned volatile:1; };
    struct ref \{ struct sym *to; signed char kind; int const line; };

    """
  stdout = """
    struct ref
      ref.to      certain  0
      ref.kind    certain  2
      ref.line    certain  4
      sizeof ref  certain  6

    """
  stderr = "relic: a.h, line 1: struct sym is left out: `volatile` {two_readings}"
  expect_header(pdp11_notebook, [("a.h", a_h)], CommandResult { exit_code: 2, stdout, stderr })
}

// Of the choices that aren't about bit fields, this only leaves long's alignment open.
const first_afternoon = """
  struct x \{ char x; };
  struct t \{ char a; char b[1]; char c; struct x d; char e; int f; char g; };
  sizeof x = 1
  t.b = 1
  t.d = 3
  t.f = 6
  sizeof t = 9

  """

test "next has nothing more to propose once its record has been measured" with scenarios {
  set_time_limit(120s)
  proposal = """
    Measure the size of try1, and where each of its named members is:

      struct try1 \{ char a; long b; };

    The 1,350 survivors lay it out in 3 ways.
    It will leave 450.0 on average, and at most 450.
    For example, one says try1.b = 1, and another 2.

    """
  expect_run("next book --bit-fields off", first_afternoon, CommandResult { stdout: proposal })

  printout = "struct try1 \{ char a; long b; };\ntry1.a = 0\ntry1.b = 2\nsizeof try1 = 6\n"
  stdout = """
    Found no record that separates the 450 survivors.
    If the compiler takes bit fields of every integer type, try --bit-fields all.

    """
  expect_run("next book --bit-fields off", first_afternoon + printout, CommandResult {
    exit_code: 3,
    stdout,
  })
}

test "an unsigned type's size has to be the same as its signed twin's" with scenarios {
  text = "struct t \{ char a; long b; };\nt.b = 2\nsizeof unsigned long = 8\n"
  stdout =
    "These lines contradict each other:\n  line 3  sizeof long = 4\n  line 6  sizeof long = 8\n"
  expect_run("next book", text, CommandResult { exit_code: 1, stdout })
}

test "a header that's listed twice has each of its records printed once" with scenarios {
  a_h = """
    typedef struct \{ union \{ char c[3]; int i; } u; long l; } cell, *cellp;
    struct \{ char c; } one;

    """
  stdout = """
    union u
      u.c       certain  0
      u.i       certain  0
      sizeof u  certain  4

    struct cell
      cell.u       certain  0
      cell.l       certain  4
      sizeof cell  certain  8

    struct one
      one.c       certain  0
      sizeof one  certain  2

    """
  expect_header(pdp11_notebook, [("a.h", a_h), ("a.h", a_h)], CommandResult { stdout })
}

test "a tag with two meanings can be pointed to, but not held" with scenarios {
  a_h = """
    struct pos \{ int at; };
    struct pos \{ long at; };
    struct mark \{ struct pos p; };
    struct link \{ char kind; struct pos *p; };

    """
  stdout = """
    struct pos
      pos.at      certain  0
      sizeof pos  certain  2

    struct link
      link.kind    certain  0
      link.p       certain  2
      sizeof link  certain  4

    """
  stderr = """
    relic: a.h, line 2: struct pos is left out: there's already a record called pos
    relic: a.h, line 3: struct mark is left out: the tag pos has two meanings

    """
  expect_header(pdp11_notebook, [("a.h", a_h)], CommandResult { exit_code: 2, stdout, stderr })
}

test "what follows a record's brace can leave it out, but an #include in a plain typedef can't"
    with scenarios {
  a_h = """
    struct head \{ char c; long l; }
    #include "attr.h"
    ;
    struct \{ int n; } tab[2] __attribute__((unused));
    typedef
    #include "empty.h"
    long off;
    struct tail \{ char c; off at; };

    """
  stdout = """
    struct tail
      tail.c       certain  0
      tail.at      certain  2
      sizeof tail  certain  6

    """
  stderr = """
    relic: a.h, line 1: struct head is left out: the `#include` on line 2 may add to it
    relic: a.h, line 4: struct tab is left out: __attribute__ may change a layout

    """
  expect_header(pdp11_notebook, [("a.h", a_h)], CommandResult { exit_code: 2, stdout, stderr })
}

test "a bit field that may be called const is a mistake after a comma too" with scenarios {
  expect_run("status book", "struct t \{ char c; unsigned a:1, const:1; };\n", CommandResult {
    exit_code: 2,
    stderr: "relic: line 4, column 34: `const` {two_readings}",
  })
}
