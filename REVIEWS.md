# Reviews

## 2027-01-09, at 03cea29

Five bugs, all in reading C, and none in the solver or in `--inner`. "The gcc notebook" below is
what `start` and `next --program --bit-fields all` lead to with gcc on x86-64. It has one survivor.

### What was tried

- 895 system headers, as they are and after gcc's preprocessor, with `--inner`. Some 44,000 offsets
  and sizes were compared with gcc's, and all agreed. Bit fields' own rows weren't compared.
- 128 investigations on five machines, with chars of 6, 8, 9 and 16 bits. No experiment left more
  survivors than `next` had promised. Whenever it had nothing more to propose, 1,500 random structs
  and unions, with the same kinds of bit field, were all certain.
- 30,000 randomly damaged headers and notebooks, a binary file, 100,000 members and 100,000 levels
  of nesting. Nothing panicked.
- By hand: records in the style of Seventh Edition Unix, a header or notebook given twice, word
  pointers, odd comments and bytes, contradictions, the largest sizes, a pipe and a full disk.

### Bugs, worst first

**1. An `#include` inside a record gives wrong values, called certain.** Run `header` with the gcc
notebook on this, where fields.h is `long when;`:

    struct s { char a;
    #include "fields.h"
    char z; };

gcc has `z` at 16 and a size of 24. As relic doesn't know the members, it should name `s` as left
out, since no record is to be guessed at (rule 9 of NOTES.md). It prints `s.z certain 1` and
`sizeof s certain 2`, with no message and exit code 0. README.md does say that `#include` is passed
over, but its remedy of listing fields.h first changes nothing.

**2. An extension that comes before a declaration is ignored.** README.md says that a record that
needs an extension is left out. With the gcc notebook, `header` prints each of these as certain,
with no message and exit code 0:

| Header | relic | gcc |
|-|-|-|
| `__attribute__((aligned(16))) typedef int T; struct s { char a; T b; };` | `b` at 4, size 8 | 16 and 32 |
| `_Pragma("pack(1)") struct s { char a; int b; };` | `b` at 4, size 8 | 1 and 5 |
| `__packed typedef struct { char a; int b; } T;` | `b` at 4, size 8 | not gcc's dialect |
| `__declspec(align(16)) struct s { char a; };` | size 1 | not gcc's dialect |

The record is rightly left out if the attribute follows `T`, or if `__packed` follows `typedef`. And
`#pragma pack(1)` is refused.

**3. A bit field called `signed` loses its row, and the size can be wrong.** That's an ordinary name
to a compiler from before ANSI C, and a later one refuses `unsigned signed`. With the gcc notebook,
give `header` or `predict` this:

    struct s { char c; unsigned signed:1; };

It should be refused, as `int signed;` is, or else get what it gets under another name: a row with
`1 bit 0`, and a size of 4. It gets no such row and `sizeof s certain 2`, with exit code 0. Fields
called `const` or `volatile` vanish too, though ANSI C does read those as having no name.

**4. A record with two unknown words before its brace can be dropped without a word.**

    struct o { int a; };
    typedef struct PACKED ALIGN(4) { char a; } T;

With neither macro defined, `T` should be named as left out (rule 9), as it is if a tag follows
`ALIGN(4)`. `header` prints only `o`, with no message and exit code 0.

**5. A repeated record is printed twice if it's inside one that's left out.** Run
`relic header examples/minicomputer.txt t.h t.h`, where t.h is:

    struct a { struct { int x; } u; int (*f)(); };

NOTES.md says that a record that headers repeat is printed once, and `u` is if `f` is an `int`. Here
its table is printed twice. The values are right.

### Known gaps, for the owner to decide

README.md or NOTES.md names each of these. The first five give a value that's called certain and may
be wrong, with no warning when it happens.

- **No `sizeof word pointer` line.** With `sizeof pointer = 6`, `c` in `struct a { int *p; char c; }`
  is certainly at 6, even if the machine's `int *` takes 4.
- **A type's size is missing.** With only `sizeof int = 2`, and a record of 3 chars whose size is 4,
  `struct t { char a; }` certainly takes 2. With `sizeof long = 4` it's 2 or 4.
- **A predefined macro isn't given.** `#ifdef pdp11` reads the `#else` branch.
- **A macro that changes a layout isn't given.** `struct s { char a; int b; } PACKED;` is laid out
  unpacked.
- **Arithmetic doesn't wrap.** `#if 0177777 == -1` is false, even if the notebook's int has 16 bits.
- **Large reports have no limit.** With `--inner`, 20 records that each hold two of the last give 3
  million lines, in 6 seconds and 1 GB. Each further level doubles the lines.

The slow case that README.md names took 7 seconds and 400 MB here, for 200 members with bit fields
and a new 64-bit notebook.

One thing that neither file mentions: a row with more than six values only gives their number and
range, as in `9 values from 10 to 20`, and no option lists them.
