// Runs `relic header`.
import random
import server/scenarios { CommandResult }
import ./commands {
  blame, expect_header, expect_run, measured, pdp11_notebook, sizes, two_readings,
}
import ./model

// What it reads

test "header follows macros and conditionals from one file to the next" with scenarios {
  site_h = """
    #define pdp11 1

    """
  a_h = """
    #define N 2+3
    #define SHIFT 3
    #define BYTES \\
    \t((1 << SHIFT) - 0x2)
    #undef SHIFT
    #define SHIFT 4
    #if vax
    #pragma pack(1)
    #define WORD long
    #elif defined(pdp11) && !defined KERNEL
    #define WORD int
    #else
    #define WORD char
    #endif
    struct b \{
    \tchar text[N*2];
    \tchar mode[010];
    #ifdef KERNEL
    #if pdp11
    \tlong lock;
    #else
    \tint lock;
    #endif
    #endif
    \tchar map[BYTES];
    \tWORD count;
    };

    """
  stdout = """
    struct b
      b.text    certain  0
      b.mode    certain  8
      b.map     certain  16
      b.count   certain  30
      sizeof b  certain  32

    """
  expect_header(pdp11_notebook, [("site.h", site_h), ("a.h", a_h)], CommandResult { stdout })
}

test "header reads typedefs from one file to the next, and has its own names for records"
    with scenarios {
  types_h = """
    typedef long daddr_t;
    typedef unsigned int ino_t;
    typedef long time_t, off_t;
    typedef int label_t[6];
    #define major(x) (int)(((unsigned)x>>8))
    #define NOTE "struct no \{ int x; };"

    """
  dir_h = """
    #include <sys/types.h>
    /*#define DIRSIZ 30 /* too long */
    #ifndef DIRSIZ
    #define DIRSIZ 14 /* chars */
    #endif
    \u{c}
    struct direct
    \{
    \tino_t\td_ino;
    \tchar\td_name[DIRSIZ];
    };
    extern struct direct *readdir();
    struct a \{
    \tchar flag;
    \toff_t size;
    \tlabel_t saved[2];
    \ttime_t when;
    } mount[8];

    """
  stdout = """
    struct direct
      direct.d_ino   certain  0
      direct.d_name  certain  2
      sizeof direct  certain  16

    struct a
      a.flag    certain  0
      a.size    certain  2
      a.saved   certain  6
      a.when    certain  30
      sizeof a  certain  34

    """
  expect_header(pdp11_notebook, [("types.h", types_h), ("dir.h", dir_h)], CommandResult { stdout })
}

test "a typedef's pointer has the kind of what it really points to" with scenarios {
  book = """
    CHAR_BIT = 8
    sizeof int = 2
    sizeof pointer = 6
    sizeof word pointer = 4
    struct a \{ char c; char * p; char d; int * q; int i; };
    a.p = 2
    a.d = 8
    a.q = 10
    a.i = 14
    sizeof a = 16

    """
  a_h = """
    typedef unsigned char byte;
    typedef byte *caddr_t;
    typedef struct node node_t;
    struct node \{ node_t *next; caddr_t text, *lines; byte *end; int key; };

    """
  stdout = """
    struct node
      node.next    certain  0
      node.text    certain  4
      node.lines   certain  10
      node.end     certain  14
      node.key     certain  20
      sizeof node  open     22 (75%) or 24 (25%)

    """
  expect_header(book, [("a.h", a_h)], CommandResult { stdout })
}

test "header reads trigraphs" with scenarios {
  a_h = """
    ??=define N (1 ??! ??/
    \t2)
    ??=ifdef vax
    ??=pragma pack(1)
    ??=define WORD long
    ??=else
    ??=define WORD int
    ??=endif
    struct card ??< char text??(N??); WORD seq; ??>; /* why??? */

    """
  stdout = """
    struct card
      card.text    certain  0
      card.seq     certain  4
      sizeof card  certain  6

    """
  expect_header(pdp11_notebook, [("a.h", a_h)], CommandResult { stdout })

  stderr = "relic: a.h, line 1: `#pragma` isn't a directive that relic follows\n"
  packed = "??=pragma pack(1)\nstruct s \{ char a; int b; };"
  expect_header(pdp11_notebook, [("a.h", packed)], CommandResult { exit_code: 2, stderr })
}

test "an #include or a _Pragma that no record reads is passed over" with scenarios {
  a_h = """
    int table[] = \{
    #include "table.h"
    };
    #define PACK _Pragma("pack(1)")
    struct buf \{
    \tchar b_flags;
    #ifdef KERNEL
    #include "kbuf.h"
    \t_Pragma("pack(1)")
    #endif
    \tlong b_blkno;
    };
    #include "more.h"

    """
  stdout = """
    struct buf
      buf.b_flags  certain  0
      buf.b_blkno  certain  2
      sizeof buf   certain  6

    """
  expect_header(pdp11_notebook, [("a.h", a_h)], CommandResult { stdout })
}

// Which records it prints, and under what names

test "header prints inner records first, and one without a tag under its first name"
    with scenarios {
  a_h = """
    typedef struct \{
    \tunion \{ char *n_name; long n_strx; char n_text[5]; } n_un;
    \tchar n_type;
    \tstruct pair \{ char lo, hi; } n_desc;
    \tint n_value;
    } nlist, *nlistp;
    union block \{ char raw[13]; nlist first; struct pair both[7]; };

    """
  stdout = """
    union n_un
      n_un.n_name  certain  0
      n_un.n_strx  certain  0
      n_un.n_text  certain  0
      sizeof n_un  certain  6

    struct pair
      pair.lo      certain  0
      pair.hi      certain  1
      sizeof pair  certain  2

    struct nlist
      nlist.n_un     certain  0
      nlist.n_type   certain  6
      nlist.n_desc   open     7 (33%) or 8 (67%)
      nlist.n_value  certain  10
      sizeof nlist   certain  12

    union block
      block.raw     certain  0
      block.first   certain  0
      block.both    certain  0
      sizeof block  open     14 (67%) or 16 (33%)

    """
  expect_header(pdp11_notebook, [("a.h", a_h)], CommandResult { stdout })
}

test "a header that's listed twice has each of its records printed once" with scenarios {
  a_h = """
    typedef struct \{ union \{ char c[3]; int i; } u; long l; } cell, *cellp;
    struct \{ char c; } one;

    """
  stdout = """
    union u
      u.c       certain  0
      u.i       certain  0
      sizeof u  certain  4

    struct cell
      cell.u       certain  0
      cell.l       certain  4
      sizeof cell  certain  8

    struct one
      one.c       certain  0
      sizeof one  certain  2

    """
  expect_header(pdp11_notebook, [("a.h", a_h), ("a.h", a_h)], CommandResult { stdout })
}

test "a record without a tag isn't printed under the bare name of an array or a pointer"
    with scenarios {
  a_h = """
    typedef struct \{ int r[1]; } *physadr;
    struct \{ char c; int n; } tab[10][2], one;
    union \{ char lo; int all; } word, words[4];
    struct event \{ long when; } events[5];
    struct disk \{ long size; struct \{ int start, count; } part[8]; };

    """
  stdout = """
    struct physadr[0]
      physadr[0].r       certain  0
      sizeof physadr[0]  certain  2

    struct tab[0][0]
      tab[0][0].c       certain  0
      tab[0][0].n       certain  2
      sizeof tab[0][0]  certain  4

    union word
      word.lo      certain  0
      word.all     certain  0
      sizeof word  certain  2

    struct event
      event.when    certain  0
      sizeof event  certain  4

    struct part[0]
      part[0].start   certain  0
      part[0].count   certain  2
      sizeof part[0]  certain  4

    struct disk
      disk.size           certain  0
      disk.part           certain  4
      disk.part[0].start  certain  4
      disk.part[0].count  certain  6
      sizeof disk         certain  36

    """
  expect_header(pdp11_notebook, [("a.h", a_h)], CommandResult { stdout }, "--inner")
}

// Each type is built up from the name outward, so every step takes one `[0]` to undo.
test "a record without a tag is printed as the expression that reaches it" with scenarios {
  var rng = random.new(u64(each(0..60))), declarator = "v", label = "v"
  for _ in 0..rng.below(5) {
    if rng.chance(0.2) { declarator = "({declarator})" }
    if rng.chance(0.5) {
      declarator = "*{model.pick(edit rng, ["", "const "])}{declarator}"
    } else {
      if declarator.starts_with("*") { declarator = "({declarator})" }
      declarator.add(model.pick(edit rng, ["[1]", "[2 * 3]", "[sizeof t[0]]", "[N]"]))
    }

    label.add("[0]")
  }

  (before, after) =
    model.pick(edit rng, [("", ""), ("typedef", ", *w[2]"), ("static", " = \{ t[1] }")])
  a_h = "struct n \{ int i; }; {before} union \{ struct n m; } {declarator}{after};"
  stdout = """
    struct n
      n.i       certain  0
      sizeof n  certain  2

    union {label}
      {label}.m       certain  0
      {label}.m.i     certain  0
      sizeof {label}  certain  2

    """
  expect_header(measured, [("a.h", a_h)], CommandResult { stdout }, "--inner")
}

test "header --inner shows the first item of an array of records" with scenarios {
  a_h = """
    #define DIRSIZ 14
    typedef struct \{ int ino; char name[DIRSIZ]; } entry;
    struct block \{
    \tlong number;
    \tunion \{ char raw[96]; entry dir[2][3]; } body;
    \tint sum;
    };

    """
  stdout = """
    struct entry
      entry.ino     certain  0
      entry.name    certain  2
      sizeof entry  certain  16

    union body
      body.raw          certain  0
      body.dir          certain  0
      body.dir[0].ino   certain  0
      body.dir[0].name  certain  2
      sizeof body       certain  96

    struct block
      block.number            certain  0
      block.body              certain  4
      block.body.raw          certain  4
      block.body.dir          certain  4
      block.body.dir[0].ino   certain  4
      block.body.dir[0].name  certain  6
      block.sum               certain  100
      sizeof block            certain  102

    """
  expect_header(measured, [("a.h", a_h)], CommandResult { stdout }, "--inner")
}

// Records that it leaves out

test "header names each record that it leaves out, and prints the others" with scenarios {
  a_h = """
    enum color \{ red, green };
    struct cdevsw \{ int (*d_open)(); int d_flags; };
    struct driver \{ struct cdevsw sw; int unit; };
    struct lamp \{ enum color c; };
    struct disk \{ daddr_t first; };
    struct gauge \{ double level; };
    struct tty \{ char t_state; struct cdevsw *t_dev; };

    """
  stdout = """
    struct tty
      tty.t_state  certain  0
      tty.t_dev    certain  2
      sizeof tty   certain  4

    """
  stderr = """
    relic: a.h, line 2: struct cdevsw is left out: a function pointer's size is unknown
    relic: a.h, line 3: struct driver is left out: it holds struct cdevsw, which is left out
    relic: a.h, line 4: struct lamp is left out: an enum's size is unknown
    relic: a.h, line 5: struct disk is left out: the type name daddr_t is unknown
    relic: a.h, line 6: struct gauge is left out: the notebook doesn't give `sizeof double`

    """
  expect_header(pdp11_notebook, [("a.h", a_h)], CommandResult { exit_code: 2, stdout, stderr })
}

test "header --inner leaves out the same records" with scenarios {
  a_h = """
    struct pos \{ char row, col; };
    struct driver \{ struct pos at; int (*open)(); };
    struct tty \{ char state; struct pos at; };

    """
  stdout = """
    struct pos
      pos.row     certain  0
      pos.col     certain  1
      sizeof pos  certain  2

    struct tty
      tty.state   certain  0
      tty.at      certain  2
      tty.at.row  certain  2
      tty.at.col  certain  3
      sizeof tty  certain  4

    """
  stderr = "relic: a.h, line 2: struct driver is left out: a function pointer's size is unknown\n"
  expected = CommandResult { exit_code: 2, stdout, stderr }
  expect_header(measured, [("a.h", a_h)], expected, "--inner")
}

test "a tag with two meanings can be pointed to, but not held" with scenarios {
  a_h = """
    struct pos \{ int at; };
    struct pos \{ long at; };
    struct mark \{ struct pos p; };
    struct link \{ char kind; struct pos *p; };

    """
  stdout = """
    struct pos
      pos.at      certain  0
      sizeof pos  certain  2

    struct link
      link.kind    certain  0
      link.p       certain  2
      sizeof link  certain  4

    """
  stderr = """
    relic: a.h, line 2: struct pos is left out: there's already a record called pos
    relic: a.h, line 3: struct mark is left out: the tag pos has two meanings

    """
  expect_header(pdp11_notebook, [("a.h", a_h)], CommandResult { exit_code: 2, stdout, stderr })
}

test "a record with an #include in it is left out, even if that file is listed" with scenarios {
  a_h = """
    #include <sys/types.h>
    struct inode \{
    \tint i_mode;
    #include "site.h"
    \tlong i_size;
    };
    struct file \{ char f_flag; struct inode f_node; };
    struct mount \{ char m_flag; struct inode *m_root; };

    """
  stdout = """
    struct mount
      mount.m_flag  certain  0
      mount.m_root  certain  2
      sizeof mount  certain  4

    """
  stderr = """
    relic: a.h, line 2: struct inode is left out: the `#include` on line 4 may add to it
    relic: a.h, line 7: struct file is left out: it holds struct inode, which is left out

    """
  expected = CommandResult { exit_code: 2, stdout, stderr }
  expect_header(pdp11_notebook, [("site.h", "int i_site;\n"), ("a.h", a_h)], expected)
}

test "an extension at the front leaves out its own declaration's records" with scenarios {
  a_h = """
    __packed typedef struct \{ char a; int b; } tape;
    __declspec(align(16)) struct page \{ char a; };
    __attribute__((aligned(16))) typedef int wide;
    struct slot \{ char a; wide b; };
    __declspec(dllimport) int open();
    EXTERN struct plain \{ char a; int b; } one;

    """
  stdout = """
    struct plain
      plain.a       certain  0
      plain.b       certain  2
      sizeof plain  certain  4

    """
  stderr = """
    relic: a.h, line 1: struct tape is left out: __packed may change a layout
    relic: a.h, line 2: struct page is left out: __declspec may change a layout
    relic: a.h, line 4: struct slot is left out: __attribute__ may change a layout

    """
  expect_header(pdp11_notebook, [("a.h", a_h)], CommandResult { exit_code: 2, stdout, stderr })
}

test "what follows a record's brace can leave it out, but an #include in a plain typedef can't"
    with scenarios {
  a_h = """
    struct head \{ char c; long l; }
    #include "attr.h"
    ;
    struct \{ int n; } tab[2] __attribute__((unused));
    typedef
    #include "empty.h"
    long off;
    struct tail \{ char c; off at; };

    """
  stdout = """
    struct tail
      tail.c       certain  0
      tail.at      certain  2
      sizeof tail  certain  6

    """
  stderr = """
    relic: a.h, line 1: struct head is left out: the `#include` on line 2 may add to it
    relic: a.h, line 4: struct tab is left out: __attribute__ may change a layout

    """
  expect_header(pdp11_notebook, [("a.h", a_h)], CommandResult { exit_code: 2, stdout, stderr })
}

test "a bit field that may be called volatile leaves its record out of a header" with scenarios {
  a_h = """
    struct sym \{ char class; unsigned used:1; unsigned volatile:1; };
    struct ref \{ struct sym *to; signed char kind; int const line; };

    """
  stdout = """
    struct ref
      ref.to      certain  0
      ref.kind    certain  2
      ref.line    certain  4
      sizeof ref  certain  6

    """
  stderr = "relic: a.h, line 1: struct sym is left out: `volatile` {two_readings}"
  expect_header(pdp11_notebook, [("a.h", a_h)], CommandResult { exit_code: 2, stdout, stderr })
}

// Mistakes and contradictions

test "a header that's missing, or whose only record is left out" with scenarios {
  expect_run("header book x.h", "", CommandResult {
    exit_code: 2,
    stderr: "relic: \"x.h\": no such file or folder\n",
  })

  expect_header(sizes, [("a.h", "struct a \{\nfoo x;\n};")], CommandResult {
    exit_code: 2,
    stderr: "relic: a.h, line 1: struct a is left out: the type name foo is unknown (line 2)\n",
  })
}

test "after a mistake in any header, no record is printed" with scenarios {
  a_h = """
    struct b \{ char c; int i; };

    """
  packed_h = """
    /* On tape. */
    #pragma pack(1)
    struct c \{ char c; int i; };

    """
  stderr = """
    relic: packed.h, line 2: `#pragma` isn't a directive that relic follows

    """
  expect_header(pdp11_notebook, [("a.h", a_h), ("packed.h", packed_h)], CommandResult {
    exit_code: 2,
    stderr,
  })
}

test "after a _Pragma in any header, no record is printed" with scenarios {
  a_h = "struct b \{ char c; int i; };\n"
  packed_h = """
    /* On tape. */
    _Pragma("pack(1)")
    struct c \{ char c; int i; };

    """
  stderr = "relic: packed.h, line 2: `_Pragma` isn't an operator that relic follows\n"
  expected = CommandResult { exit_code: 2, stderr }
  expect_header(pdp11_notebook, [("a.h", a_h), ("packed.h", packed_h)], expected)
}

test "each header balances by itself, and together they have to define a record" with scenarios {
  (first, second, message) = each(
    ("\nstruct a \{ int x;", "};", "a.h, line 2: this `\{` is never closed"),
    ("#if 1", "#endif", "a.h, line 1: this conditional has no `#endif`"),
    ("struct a \{ int x; };", "\n\n/*", "b.h, line 3: this comment never ends"),
    ("struct a;", "", "no record is defined in a.h, b.h"),
  )
  expected = CommandResult { exit_code: 2, stderr: "relic: {message}\n" }
  expect_header(sizes, [("a.h", first), ("b.h", second)], expected)
}

test "header reports a contradiction as usual, whatever it leaves out" with scenarios {
  book = "CHAR_BIT = 8\nsizeof int = 2\nunion u \{ char c; int i; };\nu.i = 2\n"
  lines = """
    No set of rules explains this line:
      line 4  u.i = 2  the rest of the notebook gives 0

    """
  text = each("struct b \{ char c; };\n", "struct b \{ foo c; };\n")
  expect_header(book, [("a.h", text)], CommandResult { exit_code: 1, stdout: lines + blame })
}
