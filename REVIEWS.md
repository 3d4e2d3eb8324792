# Reviews

## 2027-01-09, at 03cea29

Five bugs, all in reading C, and none in the solver or in `--inner`. "The gcc notebook" below is
what `start` and `next --program --bit-fields all` lead to with gcc on x86-64. It has one survivor.

### What was tried

- 895 system headers, as they are and after gcc's preprocessor, with `--inner`. Some 44,000 offsets
  and sizes were compared with gcc's, and all agreed. Bit fields' own rows weren't compared.
- 128 investigations on five machines, with chars of 6, 8, 9 and 16 bits. No experiment left more
  survivors than `next` had promised. Whenever it had nothing more to propose, 1,500 random structs
  and unions, with the same kinds of bit field, were all certain.
- 30,000 randomly damaged headers and notebooks, a binary file, 100,000 members and 100,000 levels
  of nesting. Nothing panicked.
- By hand: records in the style of Seventh Edition Unix, a header or notebook given twice, word
  pointers, odd comments and bytes, contradictions, the largest sizes, a pipe and a full disk.

### Bugs, worst first

**1. An `#include` inside a record gives wrong values, called certain.** Run `header` with the gcc
notebook on this, where fields.h is `long when;`:

    struct s { char a;
    #include "fields.h"
    char z; };

gcc has `z` at 16 and a size of 24. As relic doesn't know the members, it should name `s` as left
out, since no record is to be guessed at (rule 9 of NOTES.md). It prints `s.z certain 1` and
`sizeof s certain 2`, with no message and exit code 0. README.md does say that `#include` is passed
over, but its remedy of listing fields.h first changes nothing.

**2. An extension that comes before a declaration is ignored.** README.md says that a record that
needs an extension is left out. With the gcc notebook, `header` prints each of these as certain,
with no message and exit code 0:

| Header | relic | gcc |
|-|-|-|
| `__attribute__((aligned(16))) typedef int T; struct s { char a; T b; };` | `b` at 4, size 8 | 16 and 32 |
| `_Pragma("pack(1)") struct s { char a; int b; };` | `b` at 4, size 8 | 1 and 5 |
| `__packed typedef struct { char a; int b; } T;` | `b` at 4, size 8 | not gcc's dialect |
| `__declspec(align(16)) struct s { char a; };` | size 1 | not gcc's dialect |

The record is rightly left out if the attribute follows `T`, or if `__packed` follows `typedef`. And
`#pragma pack(1)` is refused.

**3. A bit field called `signed` loses its row, and the size can be wrong.** That's an ordinary name
to a compiler from before ANSI C, and a later one refuses `unsigned signed`. With the gcc notebook,
give `header` or `predict` this:

    struct s { char c; unsigned signed:1; };

It should be refused, as `int signed;` is, or else get what it gets under another name: a row with
`1 bit 0`, and a size of 4. It gets no such row and `sizeof s certain 2`, with exit code 0. Fields
called `const` or `volatile` vanish too, though ANSI C does read those as having no name.

**4. A record with two unknown words before its brace can be dropped without a word.**

    struct o { int a; };
    typedef struct PACKED ALIGN(4) { char a; } T;

With neither macro defined, `T` should be named as left out (rule 9), as it is if a tag follows
`ALIGN(4)`. `header` prints only `o`, with no message and exit code 0.

**5. A repeated record is printed twice if it's inside one that's left out.** Run
`relic header examples/minicomputer.txt t.h t.h`, where t.h is:

    struct a { struct { int x; } u; int (*f)(); };

NOTES.md says that a record that headers repeat is printed once, and `u` is if `f` is an `int`. Here
its table is printed twice. The values are right.

### Known gaps, for the owner to decide

README.md or NOTES.md names each of these. The first five give a value that's called certain and may
be wrong, with no warning when it happens.

- **No `sizeof word pointer` line.** With `sizeof pointer = 6`, `c` in `struct a { int *p; char c; }`
  is certainly at 6, even if the machine's `int *` takes 4.
- **A type's size is missing.** With only `sizeof int = 2`, and a record of 3 chars whose size is 4,
  `struct t { char a; }` certainly takes 2. With `sizeof long = 4` it's 2 or 4.
- **A predefined macro isn't given.** `#ifdef pdp11` reads the `#else` branch.
- **A macro that changes a layout isn't given.** `struct s { char a; int b; } PACKED;` is laid out
  unpacked.
- **Arithmetic doesn't wrap.** `#if 0177777 == -1` is false, even if the notebook's int has 16 bits.
- **Large reports have no limit.** With `--inner`, 20 records that each hold two of the last give 3
  million lines, in 6 seconds and 1 GB. Each further level doubles the lines.

The slow case that README.md names took 7 seconds and 400 MB here, for 200 members with bit fields
and a new 64-bit notebook.

One thing that neither file mentions: a row with more than six values only gives their number and
range, as in `9 values from 10 to 20`, and no option lists them.

## 2027-01-09, at 3e79af4

A second look at the same code, where the first didn't go. Five more bugs, all in reading headers,
and all on uncommon input. None is in the solver, `next`, the notebook or `--inner`.

### What was tried

- Investigations under 13 of gcc's layout modes, 32-bit ones among them. After every experiment, 150
  random records were predicted with `--inner`. In 12 modes, all 39,000 rows allowed gcc's value,
  whether they were open or certain. The other mode is among the gaps below.
- 323 bit fields' rows from system headers, and 50,000 rows from 2,620 random headers that mix
  conditionals, redefined macros, comments, joined lines and line endings. All agreed with gcc.
- 512 finished notebooks with one value miscopied. The 505 that became contradictions each blamed
  that line.
- `next` on 245 odd machines, with chars of 1 to 64 bits, and on 24 notebooks that give only sizes.
  Nothing panicked, and none took 20 seconds. Its C programs print the same under `-ansi` and `-O3`.
- 764 system headers with `--inner` and a notebook that has no measurements. None took over 3
  seconds.
- By hand: C from before and after ANSI, odd names in a notebook, and odd arguments and file names.

### Bugs, worst first

Each is `relic header` with the gcc notebook. Except in bug 4, there's no message, and the exit code
is 0.

**1. Trigraphs are passed over, so directives and records go missing.** They're how ANSI C spells
`#`, `{` and `[` on a machine that lacks those. Each of these should be read, refused or named as
left out (rule 9 of NOTES.md), and `#pragma pack(1)` is refused. `\n` is a line break.

| Header | relic | `gcc -ansi` |
|-|-|-|
| `??=pragma pack(1)\nstruct s { char a; int b; };` | `b` certain 4, size 8 | 1 and 5 |
| `??=define W\nstruct s { char a;\n#ifdef W\nlong b;\n#endif\n};` | no `b`, size certain 1 | size 16 |
| `struct o { int a; };\nstruct s ??< char a; int b; ??>;` | only `o` | `s` has size 8 |

**2. Prose in a skipped part can hide the `#else`.**

    struct s { char a;
    #if 0
    we don't scan /dev/* any more
    #else /* new */
    long b;
    #endif
    char z; };

To gcc, the apostrophe takes the rest of its line, so no comment begins there, and it reads
`long b`. That's so with `-ansi` and `-traditional-cpp` too, though ANSI C leaves it undefined. So
`z` is at 16 and the size is 24, or else the header should be refused. relic has no row for `b`, and
prints `s.z certain 1` and `sizeof s certain 2`.

**3. A typedef name with two meanings keeps the first, if the second has an extra word.**

    typedef int off;
    typedef unsigned __int64 off;
    struct s { off a; };

NOTES.md says that neither meaning is guessed at, so `s` should be left out. It is, if `unsigned` is
removed. relic prints `sizeof s certain 4`. The same goes for `typedef char *addr;` followed by
`typedef char far *addr;`.

**4. A record among an old-style function's parameters takes the place of the real one.**

    f(p) struct s { int x; } *p; { return p->x; }
    struct s { char c; long y; };
    struct t { struct s m; };

NOTES.md says that a record in a parameter list is named as left out. So the first `s` should be,
and the second and `t` should each have size 16, as they do in gcc, and in relic if line 1 is a
prototype. relic prints the parameter's record, with `sizeof s certain 4`. It leaves out the real
`s` and `t`, and exits with 2.

**5. A name is cut off at its first letter that isn't ASCII.** gcc takes such names. relic needn't,
but should then say so, as it does for `struct sys$rec`.
- In `struct o { int a; }; struct größe { int a; };`, the second record is neither printed nor named
  as left out (rule 9). Nor is `struct [[gnu::packed]] s { … };`, or a record with a no-break space
  before its brace.
- After `#define GRÜN`, `#ifdef GRÖSSE` is true. So `struct s { char a; … };` with `long b;` inside
  that conditional gets `sizeof s certain 16`, where gcc has 1.

### More gaps, for the owner to decide

An owner could have wanted each of these, but the first four can mislead with no warning.

- **A record without a tag lends its size to a pointer or an array.** It's printed under the first
  name that's declared with it, as README.md says. So `typedef struct { int r[1]; } *physadr;` gives
  `sizeof physadr certain 4`, and `struct { char c; int n; } tab[10];` gives `sizeof tab certain 8`.
  In C, those two expressions are 8 and 80. Such declarations are common in early Unix.
- **`//` always begins a comment in a header,** which it didn't before C99. After
  `#define N 64//* two halves */2`, `N` is 64, where `gcc -ansi` has 32. README.md doesn't say.
- **An unknown directive in a skipped part is ignored, even one that would end it.** With only `B`
  defined, `#ifdef A … #elifdef B … #else …` reads the last branch, and gcc reads the second.
- **A compiler outside the family can look certain for a while.** gcc's `-fpack-struct` is one. After
  two experiments, a member that follows `unsigned long :0` was certainly at 86, where gcc has 90.
  The contradiction only came with the fourth experiment.
- **Arrays of inner records are slower than README.md's figures suggest.** The notebook had no
  measurements, and the sizes from `gcc -m32`, with `long long` and `long double`. Six nested records
  with 48 members in all, five of them bit fields, took 17 seconds, or 38 with `--inner`. Six with
  90 members and no bit field took 5, or 26. README.md has 6 seconds for 100 members with bit fields.
