# relic

relic works out how an old C compiler lays out its structs and unions, when you have the compiler
but no manual. You try small records on the old machine, and keep the sizes and offsets that it
prints in a notebook. relic starts with a large family of possible rules for alignment, padding and
bit fields, and keeps the sets of rules that explain your notebook. Those are the *survivors*. It
tells you what they agree on, and since each experiment may cost you an afternoon, it searches for a
small record that will tell many of them apart.

Build it with `stet release -o out/relic`, and put out/ on your PATH.

## One afternoon

**Begin a notebook.** `relic start` prints a C program that measures the basic types. Run that on
the old machine, and save what it prints. For this example, we type in the printout of a 16-bit
machine.

```
$ relic start > sizes.c
$ cat > notebook.txt <<END
CHAR_BIT = 8
sizeof short = 2
sizeof int = 2
sizeof long = 4
sizeof float = 4
sizeof double = 8
sizeof pointer = 2
sizeof word pointer = 2
END
```

**Ask what to try.** `next` proposes a record, and says how much you can expect to learn from it.
With `--program`, it prints a C program that measures the same record.

```
$ relic next notebook.txt
Measure the size of try1, and where each of its named members is:

  struct try1s { char s; };
  struct try1 { char a; struct try1s b; unsigned c:7; unsigned d:11; char e[1]; double f; char g[1]; long h; };

The 24,883,200 survivors lay it out in 7,195 ways.
It will leave 12,887.7 on average, and at most 75,060.
For example, one says try1.b = 2, and another 8.
$ relic next notebook.txt --program > try1.c
```

**Add the printout.** Run try1.c on the old machine, and add all that it prints to the notebook.

```
$ cat >> notebook.txt <<END
struct try1s { char s; };
struct try1 { char a; struct try1s b; unsigned c:7; unsigned d:11; char e[1]; double f; char g[1]; long h; };
try1.a = 0
try1.b = 2
try1.c = 4 bit 0
try1.d = 6 bit 0
try1.e = 8
try1.f = 10
try1.g = 18
try1.h = 20
sizeof try1 = 24
END
```

**See what you've learned.** A choice is *settled* if all the survivors agree on it, and otherwise
it's *open*. Open choices are *linked* if only some combinations of their answers are left.
[The family of rules](#the-family-of-rules) explains each choice.

```
$ relic status notebook.txt
Measurements: 9
Surviving sets of rules: 74,088 of 24,883,200

Settled
  double alignment  2
  bit order         low first  a char's lowest bit is used first

Open
  char alignment          1 or 2
  short alignment         1 or 2
  int alignment           1 or 2
  long alignment          2 or 4
  float alignment         1, 2 or 4
  pointer alignment       1 or 2
  array alignment         1 or 2
  inner record alignment  1 or 2
  trailing padding        none, 1 or 2
  bit-field packing       shared, opened, whole or mirrored
  bit-field unit          declared, apart, int, char or short
  zero-width fields       always, after bits or ignored
  fields that align       named, all or none

Linked, with 686 combinations left
  char alignment
  short alignment
  int alignment
  array alignment
  inner record alignment
  trailing padding
  bit-field packing
  bit-field unit
```

On another afternoon, begin again at `next`, and go on until it has nothing to propose. With gcc in
the old compiler's place and `--bit-fields all`, a handful of experiments narrow nearly 10 billion
sets of rules to one. If you miscopy a number and the notebook contradicts itself, relic lists the
lines that clash, with what the rest of the notebook says each should be.

## Using what you've learned

At any stage, `predict` lays out a record that you haven't tried. A value is *certain* if all the
survivors give it. Otherwise you see each value, with the share of the survivors that give it. This
example is run from the project's folder.

```
$ relic predict examples/minicomputer.txt 'struct entry { char kind; long key; double value; };'
struct entry
  entry.kind    certain  0
  entry.key     certain  2
  entry.value   open     6 (50%) or 8 (50%)
  sizeof entry  open     14 (50%) or 16 (50%)
```

`header` does the same for every struct and union in the old machine's own header files.

## How far you can trust it

It's proved that the survivors are exactly the sets of rules that explain your measurements, that
nothing is called settled or certain unless they all agree on it, and that nothing is concluded from
measurements that contradict each other. Each time that relic proposes a record, it checks that two
survivors lay it out differently.

Reading notebooks and headers is only tested. So are the wording of the reports, the search for a
good record, the C programs, and whether the family's layouts are the ones that this page describes.
Nothing can prove that your compiler is in the family, and if it isn't, a certain value can be
wrong. [What's proved, checked and tested](#whats-proved-checked-and-tested) has the details.

The rest of this page is the fine print.

## The commands

| Command | What it prints |
|-|-|
| `relic start` | A C program whose output begins a notebook |
| `relic status NOTEBOOK` | Which rules are settled, which are open, and which depend on each other |
| `relic next NOTEBOOK` | A small record to try next. With `--program`, a C program that measures it |
| `relic predict NOTEBOOK RECORD` | The layout of a record, given its name or its declaration |
| `relic header NOTEBOOK FILE...` | The layout of every struct and union that these C headers define |

`next` uses at most 8 members, or fewer with `--members N`. Its only bit fields are `unsigned`, as
early compilers take no others. Pass `--bit-fields all` if yours takes every integer type, or
`--bit-fields off` if it has none.

`predict` and `header` take `--inner`, which also shows where each inner record's members are. If a
row has more than six possible values, they give only how many there are and their range, and no
option lists them.

The exit code is 1 for a contradiction, 2 for a mistake in the input or a record that `header`
leaves out, and 3 if `next` has nothing to propose.

## The notebook

The notebook is a text file, which relic only reads. Here is a short one, and there's another in
examples/minicomputer.txt.

    CHAR_BIT = 8        // This comes first.
    sizeof int = 2      // Give int's size, and each other type's before it's used.
    sizeof pointer = 2

    struct t { char a; int b[2]; unsigned c:3, :0; char *d; };
    t.b = 2             // This is an offset, in chars.
    t.c = 6 bit 0       // This char and bit change when c goes from 0 to 1.
    sizeof t = 10

Give the size of every type that the compiler has, even if no record uses it. Those sizes and
`CHAR_BIT` are facts that relic never infers. The family of rules comes from them, so leaving one
out can make a wrong value look certain. With only `sizeof int = 2`, a record of 3 chars whose size
is 4 makes `struct t { char a; }` certainly take 2, but once you add `sizeof long = 4` it may take 2
or 4. The program from `relic start` only prints `long long` and `long double` if you define
`NEWER_TYPES`.

`sizeof pointer` is measured on `char *`. After it, you may give `sizeof word pointer`, which is
measured on `int *`. If that line is missing or the sizes are equal, all pointers are one type. So
do give it if the machine addresses words, or a wrong offset after an `int *` can look certain.

If the sizes differ, `pointer` means only a pointer to `void` or to a plain, signed or unsigned
`char`. Every other, including `char **` and a pointer to a struct, is a word pointer. That's a
basic type like the rest, and its size has to come before any record that has one. There are two
kinds of pointer at most, and pointers of one size share one alignment.

Bit 0 is a char's lowest. Enter as much or as little of each record as you know. A member can be a
basic type, a pointer, an earlier struct or union, an array or a bit field. Enums, typedefs,
function pointers and `#pragma` lines are refused.

A bit field is refused if `signed`, `const` or `volatile` comes just before its colon and after
another word, as in `unsigned signed:1`. That's its name before ANSI C, and part of its type since,
so rename it or reorder the words. `signed :1` and `signed int :1` are fields with no name.

A union is declared and measured like a struct, but can't have a bit field of its own. Every member
is at 0, and the size is the largest member's, plus trailing padding. Padding and alignment follow
the same choices as for a struct. The two share one set of names, and the wrong keyword for a
declared record is a mistake. `next` proposes no unions.

A declaration may be repeated, here or for `predict`, if it has the same members, with the same
names, in the same order. Spelling that can't affect a layout doesn't matter. So if you run an
experiment again, add its whole printout: the measurements after each copy belong to the one record.

Comments are as in C, except that `/*` inside a `/* … */` comment is a mistake, since a forgotten
`*/` would hide measurements. That goes for the declarations given to `predict` too.

## Headers

`relic header` reads the files in order, and prints each record as `predict` would, in the order of
the closing braces. One without a tag is printed under the first name that's declared with it. If
that's an array or a pointer, it gets `[0]` for each dimension and each `*`, so
`struct { … } tab[10];` has the rows `tab[0].n` and `sizeof tab[0]`. A message about a record that's
left out has the bare name. The headers' names for records are separate from the notebook's.

It follows `typedef`, `#define`, `#undef`, `#if`, `#ifdef`, `#ifndef`, `#elif`, `#else` and
`#endif`, and passes over other declarations. Lengths, widths and conditions may use decimal, octal
and hexadecimal numbers, parentheses and C's integer operators. A comment may hold any bytes.

- **`#include` isn't followed,** so list the included files yourself, before those that need them.
  One that's anywhere in a record's declaration leaves that record out, even if the file is listed.
  The declaration runs from `struct` or `union`, or a word such as `typedef` just before that, to
  its `;` or its first initializer. Any other `#include` is passed over, including one in an
  initializer or in the middle of a plain typedef.
- **Trigraphs are always read,** though a compiler from before ANSI C wouldn't. All nine, such as
  `??=` for `#`, are replaced before anything else, even in comments and skipped parts. Notebooks
  and `predict` don't take them.
- **No macro is defined beforehand.** If the old compiler predefines any, such as `pdp11` or `unix`,
  define them in a file of your own and list it first. Define any macro that changes a layout, too.
- Arithmetic is exact, and doesn't wrap as the machine's might. An expression can't be worked out if
  it needs more than 64 bits, divides by zero, has a cast or a character such as `'a'`, or has both
  a negative value and a number such as `1u`.
- Records and expressions may nest about 750 deep, and one use of a macro may lead to a million
  tokens.

A record is left out if it needs any of these:
- an enum or a function pointer;
- an unknown type name or length, or a type with no size in the notebook;
- `sizeof`, or a macro with parameters;
- an extension, even at the front of its declaration, after a variable that's declared with it, or
  in a typedef that it uses. The extensions are `__attribute__`, `__attribute`, `__declspec`,
  `_Packed`, `__packed` and `__aligned`. Any other unknown word at the front, such as `EXTERN`, is
  passed over;
- anything else that a notebook would refuse.

So is one that's defined inside a function, and any record that holds one that's left out, but not
one that only points to it. Each is named on standard error, with its file, line and reason. The
others are still printed, and the exit code is 2.

These are mistakes, after which no record is printed: any other directive in a part that's read,
such as `#pragma`; a `_Pragma` there, unless it's in a macro that's never used; a condition that
can't be worked out, as when it uses a macro with parameters; a brace or a conditional that isn't
balanced within its file; a comment that never ends; and files that define no record.

### What can mislead in a header

relic gives no warning of any of these.
- An unknown name in a condition is 0. So if you haven't defined a macro that the old compiler
  predefines, relic may read the wrong branch.
- Without its definition, the `PACKED` in `struct t { … } PACKED;` looks like a variable, so the
  record is laid out as usual.
- Since arithmetic doesn't wrap, `#if 0177777 == -1` is false, even if an int has 16 bits.
- An `#include` in the middle of a plain typedef is passed over, though it could change that type.
  So is an `#include` or an extension that comes after a declaration's first initializer.
- An extension that stands where a member's name would, as in `int __packed;`, is taken as its name.
- `//` always begins a comment, though it didn't before C99. So `64//* halves */2` is 64, not 32.
- An apostrophe doesn't hide a later `/*` on its line. So in a skipped part, prose such as
  `we don't scan /dev/* any more` begins a comment, which can swallow the `#else`.
- In a skipped part, an unknown directive is ignored, even one such as `#elifdef` that would end it.
- C95's digraphs aren't read, so `%:pragma` is passed over, and so is `struct s <% … %>`.
- A typedef name that's defined again keeps its first meaning if the second has an unknown word
  among its type's, as in `typedef unsigned __int64 off;` or `typedef char far *addr;`.
- A record that's defined among an old-style function's parameters is printed, and takes the place
  of a later one with its tag.
- A name ends at its first letter that isn't ASCII, so `#define GRÜN` makes `#ifdef GRÖSSE` true.
- A record can be dropped if it has something odd before its brace: such a letter, a no-break space,
  `[[gnu::packed]]`, or two unknown words and no tag, as in `struct PACKED ALIGN(4) { … }`.
- A function's name gets no `[0]`, so for `struct { … } *f();`, `sizeof f` is the record's size.
- A repeated record without a tag is printed twice if it's inside one that's left out. The values in
  both copies are right.
- A record that's defined inside a repeated one isn't printed if an earlier record has the same name
  and members, even if only one of the two has a tag, or they differ in their number of `[0]`.

## Inner records

With `--inner`, `predict` and `header` follow the row of a struct or union member with a row for
each of that record's named members, in order, at any depth.

```
$ relic predict examples/minicomputer.txt --inner \
    'struct stamp { char zone; long secs; }; struct dump { long id; struct stamp when[2][3]; };'
struct stamp
  stamp.zone    certain  0
  stamp.secs    certain  2
  sizeof stamp  certain  6

struct dump
  dump.id            certain  0
  dump.when          open     4 (56%) or 8 (44%)
  dump.when[0].zone  open     4 (56%) or 8 (44%)
  dump.when[0].secs  open     6 (56%) or 10 (44%)
  sizeof dump        open     40 (56%) or 48 (44%)
```

Each offset counts from the start of the record in the heading. For a bit field, that changes the
char and not the bit. The offsets are added up under each survivor, so only the sums that some
survivor gives are listed.

An array of records shows only its first item, with one `[0]` however many dimensions it has.
Pointers aren't followed, and only the record in the heading has a `sizeof` row. A notebook doesn't
take these paths.

## The family of rules

A set of rules has one answer to each of these. "Settled" and "certain" assume that the compiler is
in this family. One that isn't, such as gcc with `-fpack-struct`, can get wrong values called
certain for several experiments before a contradiction shows, if one ever does.

A *boundary* is any number that divides the size of one of the notebook's types, so words of 3 or 6
chars work too.

| Choice | Answers |
|-|-|
| each type's alignment | any number that divides its size or int's |
| array alignment | a boundary, used if it's larger than the items' alignment |
| inner record alignment | a boundary, used if it's larger than the strictest member's alignment |
| trailing padding | `none`, or up to a multiple of a boundary, or of the strictest member's alignment if that's larger |
| bit-field packing | `tight`: at the next free bit. `shared`: the same, unless the field wouldn't fit in an aligned unit there (System V). `opened`: a run of fields starts a new unit, and other members may use the chars that it leaves. `whole`: a run takes whole units (Microsoft). `mirrored`: as `whole`, but each unit is filled from its last char |
| bit-field unit | `declared`: the field's type. `apart`: the same, and a change of size starts a new unit. Or one integer type, for every field that fits in it |
| bit order | a char's `low` or `high` bit `first` |
| zero-width fields | they end the unit and move on to its alignment `always`, only `after bits`, or are `ignored` |
| fields that align | `named`, `all` or `none` of the bit fields give the record their unit's alignment |

## How it works, and how long it takes

The survivors are kept as independent groups of choices, each in a decision diagram, so they're
counted exactly and never listed. A measurement joins only the groups that its record may depend on,
and they're split again as soon as they can be.

`next` screens 12,000 records against a sample of about 2,000 survivors. It scores up to 8 finalists
against all the survivors, and proposes the one that leaves fewest on average. If none of them
separates the sample, it tries again with shorter records, down to one member. The search isn't
exhaustive, so a better record may exist, even when it finds none.

On four cores, `next` takes about 4 seconds on a new notebook for a 64-bit machine, and up to 80
seconds and 2 GB if all ten types have unrelated sizes. `status` reads 37,000 measurements in 0.1
seconds, and `header` reads 40,000 short records in 0.4.

With `--inner`, the rows double with each level at which a record holds two of the one below.
There's no limit on a report's size, and all of it is kept in memory. Twenty such levels make 3
million rows, which take 7 seconds and 2 GB.

The slow case is a long record with bit fields, while little is settled and only its size is known
or it's being predicted. 100 members take 6 seconds, and 200 take 45 seconds and 2 GB, counting
those of the records inside it. A contradiction that involves such a record can be as slow in any
notebook, since the blamed lines are tried without the others. Arrays of inner records are slower
still: with nothing measured, six nested records with 48 members in all took 17 seconds, or 38 with
`--inner`. Six with 90 members and no bit field took 5 seconds, or 26.

## What's proved, checked and tested

The proofs start from the notebook and the headers as they were read, and stop at the values that a
report is worded from. They take the family from src/family.stet, and what each set of rules does
with a member from src/layout.stet. They cover runs that finish: they don't rule out a panic, or
running out of time or memory.

**Proved**
- The survivors are exactly the sets of rules that explain every measurement. None is kept or thrown
  away wrongly, and their number is right (`solve` and `Survivors.count`).
- A choice is settled exactly when all the survivors agree on it. An open one lists just the answers
  that some survivor gives (`Survivors.verdict`).
- A predicted value is certain exactly when all the survivors give it. Otherwise relic finds every
  value that a survivor gives, and how many give it (`Prediction.is_right`), though it prints only
  the range if there are more than six. That holds for an inner record's members too, whose value is
  the sum of the offsets along their path.
- With `--inner`, each path to a named member has exactly one prediction, and so has the record's
  size. There are no others (`predict`). Their order and their labels are only tested.
- The measurements count as a contradiction exactly when no set of rules explains them all. No set
  explains the ones that are blamed, and one does as soon as any of those is left out (`suspects`).
- If the measurements contradict each other, `status`, `next`, `predict` and `header` conclude
  nothing from them. They print only the report of it and exit with 1, unless they stop first at a
  mistake in the input, or the output is lost (`main`).
- No two named members of a struct share a bit of memory, and no named member lies outside its
  struct or union. That includes bit fields, at the positions that are reported for them, under any
  packing and bit order (`members_are_apart`).
- Every member of a union is at 0 (`union_members_are_at_zero`).
- Given each member's size and alignment, a union takes the room of its largest member, before
  trailing padding. A struct's member, unless it's a bit field, goes at the first multiple of its
  alignment that's past the earlier members (`place_object`). That those sizes and alignments are
  the right ones is only tested, and so is the amount of trailing padding.
- Given the finalists' scores, none is better than the one that's picked (`best_of`). That a score
  measures how many survivors would be left on average is only tested.

**Checked on every call**
- Before a record is proposed, relic takes two sets of rules and works out their layouts directly,
  without the solver. Both must explain the whole notebook, and they must disagree about the record.
- A prediction's counts add up to the number of survivors.
- The family lists no choice twice, and no answer twice.

**Only tested**
- The family and its layouts are compared with a separate, plain model of the table above.
- Reading the notebook is only tested. That includes noticing two sizes for one type, telling the
  two kinds of pointer apart, and noticing an unclosed comment, a repeated declaration or a bit
  field that may be called `signed`.
- Reading headers is only tested. Random records that are disguised by typedefs, macros and
  conditionals have to read back as they are plainly, or be left out if they were made hard. Records
  among random scraps of C each have to be listed or named once. With gcc, a random header's layouts
  are compared too. An `#include`, an extension and a `_Pragma` are each tried between every two
  words of random headers. Random text has to give the same tokens with trigraphs as without, and a
  record without a tag has to get the right number of `[0]` for random stars and dimensions.
- It's only tested that `predict`, `header` and `next` work from the survivors of the whole
  notebook. For `status`, that's proved.
- For random notebooks, the reports are compared with trying every set of rules on the model. That
  covers their words, line numbers and percentages, that `predict` without `--inner` has a row for
  each named member and the size, the linked choices' combinations, and what the rest of a notebook
  gives for a blamed line. It's done for three small machines, of which one has words of 3 chars and
  one has three types. The survivors are also compared there, and in random slices of six larger
  machines' families.
- It's only tested that `next` finds a record when there is one, and that its scores are right.
  They're compared with the model on one small machine, and the search with short records on six
  larger ones.
- The C programs are only tested. The statements that measure a record are run on the model, and one
  program with bit fields is compared with its expected text. The rest needs gcc on x86-64, and is
  skipped without it: whole investigations are played under four layout options, from `relic start`
  on, and gcc's layouts of other records are then predicted, with and without `--inner`. The
  programs have been run on no older compiler.
- The examples on this page are run by test/readme.py. The printouts in them are made up.
