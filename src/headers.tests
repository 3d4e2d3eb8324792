// Plain examples. Random headers are in headers_disguised.tests, headers_sketched.tests and
// headers_scrambled.tests.
import scan
import ./declarations
import ./header_helpers { headers_of, listed_names, word_machine }
import ./writer { declaration }

// Returns the plain declaration of each record that's listed, and then each that's left out.
fn plain(text: Str, machine: Machine = word_machine()) -> List<Text> {
  headers = headers_of(text, machine)
  records = headers.records()
  headers.listed().map(it => declaration(records[it.id], records))
    + headers.left_out.map(it => "{it.subject}: {it.reason}")
}

test "members are read as in a notebook, with expressions for numbers" {
  expect plain(
    `struct a { unsigned long int x, *y, z[1+1][03]; const char *const (w); int :0, v:0x3; };`
  ) == [`struct a { long x; int *y; long z[6]; char *w; unsigned :0; unsigned v:3; };`]
  expect plain(`union u { char (*row)[N], *rows[2]; struct none *p; }; struct b { union u x[2]; };`)
    == [`union u { int *row; char *rows[2]; int *p; };`, `struct b { union u x[2]; };`]
}

test "other declarations are passed over" {
  other = each(
    `extern struct a *f(), v[N];`,
    `enum e { x = 1 << 2, y } z;`,
    `f(p) struct a *p; { for (;;) { g("}"); } }`,
    `int t[] = { 1, '{' };`,
    `struct a;`,
    `UNKNOWN(x) WORDS`,
    `int f(;`,
  )
  expect plain(other + ` struct a { int x; } v = { 1 }; ` + other) == [`struct a { int x; };`]
}

test "a hard record is left out, with those that hold it but not those that point to it" {
  (members, reason) = each(
    (`enum e x;`, "an enum's size is unknown"),
    (`enum { p, q } *x;`, "an enum's size is unknown"),
    (`int (*x[2])();`, "a function pointer's size is unknown"),
    (`FILE *x;`, "the type name FILE is unknown"),
    (`far char *x;`, "the type name far is unknown"),
    (`char x[N];`, "the value of N is unknown"),
    (`char x[];`, "a number or a bracket is missing"),
    (`double x[2];`, "the notebook doesn't give `sizeof double`"),
    (`char x[sizeof(int)];`, "`sizeof` isn't worked out"),
    (`char x[F(1)];`, "F is a macro with parameters"),
    (`int x:F(1);`, "F is a macro with parameters"),
    (`F(int) x;`, "F is a macro with parameters"),
    (`int x; F()`, "F is a macro with parameters"),
    (`int (*x)[END()`, "END is a macro with parameters"),
    (`int x F();`, "F is a macro with parameters"),
    (`char x[2;`, "a bracket is never closed"),
    (`char far *x;`, "expected `;`, and not `*`"),
  )
  others = `struct holder { struct a x[2]; }; struct link { struct a *p; struct holder *q; };`
  macros = "#define F(x) x\n#define END() ];\n"
  expect plain("{macros}struct a \{ int before; {members} }; {others}") == [
    `struct link { int *p; int *q; };`,
    "struct a: {reason}",
    "struct holder: it holds struct a, which is left out",
  ]
}

test "whatever a notebook would refuse is left out" {
  text = each(
    `struct a { };`,
    `struct a { int :3; };`,
    `struct a { int x, x; };`,
    `struct a { int x };`,
    `struct a { int x;; };`,
    `struct a { x; };`,
    `struct a { void x; };`,
    `struct a { void x[2]; };`,
    `struct a { short long x; };`,
    `struct a { unsigned struct s x; };`,
    `struct a { int x:17; };`,
    `struct a { int x:0; };`,
    `struct a { int x, :-1; };`,
    `struct a { char *x:1; };`,
    `struct a { int x[2]:1; };`,
    `union a { int x:1; };`,
    `struct a { int x[0]; };`,
    `struct a { int x[-1][-1]; };`,
    `struct a { char x[1048576][1048577]; };`,
    `struct a { struct s x[1099511627776]; };`,
    `struct a { struct a x; };`,
    `struct a { struct b x; };`,
    `struct a { union s x; };`,
    `struct a { union s *x; };`,
    `union a { struct a *x; };`,
    `struct a { int CHAR_BIT; };`,
    `struct a { int x$y; };`,
    `struct a { struct int *x; };`,
    `struct pointer { int x; };`,
    `struct void { int x; };`,
    `struct s { long x; };`,
    `union s { int x; };`,
  )
  first = `struct s { int x; };`
  var catalog = Catalog.new()
  expect declarations.read_all(edit catalog, first + text, word_machine()) fails scan.ParseError {
    ..,
  }

  headers = headers_of(first + text)
  expect headers.listed().map(it => it.id) == [0] and headers.left_out.size == 1
}

// Returns what `predict` and `header` each make of a record: its declaration, or why it's refused.
fn both_readings(text: Str, machine: Machine = word_machine()) -> List<Text> {
  var catalog = Catalog.new()
  in_notebook = {
    ids = declarations.read_all(edit catalog, text, machine)
    declaration(catalog.records[ids[0]], catalog.records)
  } catch e {
    e.message
  }

  [in_notebook] + plain(text, machine)
}

test "a notebook and a header each have their own words for a missing size and a wrong width" {
  expect both_readings(`struct a { double x; };`) == [
    "give `sizeof double` before using that type",
    "struct a: the notebook doesn't give `sizeof double`",
  ]

  wide = Machine.new(64, [(:int, 16)])
  expect both_readings(`struct a { int x:0; };`, wide)
    == ["expected a width from 1 to 1,024", "struct a: expected a width from 1 to 1024"]
}

test "a bit field that may be called signed is a notebook's first complaint, but not a header's" {
  expect both_readings(`struct a { void x; unsigned signed:1; };`) == [
    "`signed` may be this bit field's name, or a part of its type",
    "struct a: a member can't be void",
  ]
}

// The first compilers had no `signed`, `const` or `volatile`, so to them these are all names.
test "a bit field with a name keeps it, or is refused with a message that gives it" {
  name = each("x", "sign", "constant", "signed", "const", "volatile")
  before = each("unsigned", "int", "unsigned long", "char", "signed int", "int y:1,", "int y,")
  gap = each("", " ", " /* : */\n")
  for reading in both_readings("struct a \{ char c; {before} {gap}{name}{gap}:1, z:1; };") {
    if name is "signed" | "const" | "volatile" {
      expect reading.contains("`{name}` may be this bit field's name")
    } else {
      expect reading.contains(" {name}:1;")
    }
  }
}

test "a bit field has no name only if its last word can't be one" {
  words = each("signed", "signed int", "const unsigned", "unsigned volatile int")
  read = `struct a { char c; unsigned :1; unsigned :2; };`
  expect both_readings("struct a \{ char c; {words} :1, :2; };") == [read, read]
  expect both_readings(`struct a { char c; const signed :1; };`).all(it => it.contains("`signed`"))
}

test "a record that's only made by a macro with parameters, or is in a function, is still named" {
  expect plain("#define LIST(t) struct t##_list \{ int n; };\nLIST(disk) struct a \{ int x; };")
    == [`struct a { int x; };`, "struct disk_list: LIST is a macro with parameters"]
  expect plain("#define BEGIN(t) struct t \{\nBEGIN(a) int x; };")
    == ["struct a: BEGIN is a macro with parameters"]
  expect plain(`f() { struct a { long x; } v; } struct a { int x; };`)
    == [`struct a { int x; };`, "struct a: it's inside a part that's passed over"]

  doubling = List.filled_by(40, i => "#define A{i + 1} A{i} A{i}\n").join("")
  expect plain("{doubling}A40 struct a \{ int x; };")
    == [`struct a { int x; };`, "any record in A40: a macro's text has more than 1,000,000 tokens"]
}

test "a record that's left out has its own line, and that of the cause" {
  expect headers_of("/*\n*/ struct a\n\{\nint x;\nfoo y;\nbar z;\n};").left_out
      .map(it => (it.line, it.cause))
    == [(2, 5)]
}

test "a typedef name stands for its type, which may be an array or a pointer" {
  typedefs = "typedef long n, *np, row[3]; typedef row grid[2]; unsigned typedef char byte;"
    + "typedef byte *text, line[80]; typedef void none; typedef struct later later;"
  (member, meaning) = each(
    (`n x`, `long x`),
    (`const np x`, `int *x`),
    (`grid x[4]`, `long x[24]`),
    (`row *x`, `int *x`),
    (`byte *x`, `char *x`),
    (`text x[2]`, `char *x[2]`),
    (`text *x`, `int *x`),
    (`line *x`, `int *x`),
    (`none *x`, `char *x`),
    (`later *x`, `int *x`),
    (`byte x:8`, `unsigned char x:8`),
    (`n n, :0`, `long n; unsigned long :0`),
    (`unsigned byte`, `int byte`),
  )
  expect plain("{typedefs} struct a \{ {member}; };") == ["struct a \{ {meaning}; };"]
}

test "a typedef's tag is looked up when it's used" {
  expect plain(`typedef struct b t; struct a { t x; }; struct b { t *p; }; struct c { t x; };`) == [
    `struct b { int *p; };`,
    `struct c { struct b x; };`,
    "struct a: struct b has to be declared before it's used",
  ]
}

test "a hard typedef only matters to the records that use it" {
  (typedef, reason) = each(
    (`typedef int (*t)();`, "a function pointer's size is unknown"),
    (`typedef enum { no, yes } t;`, "an enum's size is unknown"),
    (`typedef other *t;`, "the type name other is unknown"),
    (`typedef char t[N];`, "the value of N is unknown"),
    (`typedef F(int) t;`, "F is a macro with parameters"),
    (`F(typedef int t;)`, "F is a macro with parameters"),
    (`typedef int t __attribute__((aligned(8)));`, "the typedef of t can't be read"),
    (`typedef int t; typedef long t; typedef int t;`, "the type name t has two meanings"),
    (`f() { typedef int t; }`, "the type name t is unknown"),
  )
  expect plain("#define F(x) x\n{typedef} typedef int u; struct a \{ t x; }; struct b \{ u x; };")
    == [`struct b { int x; };`, "struct a: {reason}"]
}

test "a typedef may be repeated, and may define void" {
  expect plain(`typedef long t; typedef long int t; typedef int void; struct a { t x; void *p; };`)
    == [`struct a { long x; int *p; };`]
}

test "records inside others come first, and those without tags may share a name" {
  expect plain(
    `typedef struct { union { int x; } u; struct b { int y; } *p; } *ap, a;`
      + `struct c { union { long z; } u[2]; a one; struct b two; };`
  )
    == [
      `union u { int x; };`,
      `struct b { int y; };`,
      `struct ap { union u u; int *p; };`,
      `union u { long z; };`,
      `struct c { union u u[2]; struct ap one; struct b two; };`,
    ]

  expect plain(`struct { int x; } a; struct b { struct a y; };`)
    == [`struct a { int x; };`, "struct b: struct a has to be declared before it's used"]
}

test "a record and one inside it are each left out only if they have to be" {
  expect plain(`struct a { struct b { int x; } y; foo z; struct c { int x; } w; };`)
    == [`struct b { int x; };`, `struct c { int x; };`, "struct a: the type name foo is unknown"]
  expect plain("#define F(x) x\n" + `struct a { struct b { F(int) x; } *p; };`)
    == [`struct a { int *p; };`, "struct b: F is a macro with parameters"]
  expect plain(`struct a { int x; union { int y; }; };`) == [
    "a union: it has no tag, and no name is declared with it",
    "struct a: expected a name, and not `;`",
  ]
}

test "records that are nested too deeply are left out, and never overflow the stack" {
  depth = each(max_nesting, max_nesting + 5)
  headers = headers_of("struct \{ ".repeat(depth) + "int x;" + " } x;".repeat(depth))
  expect (headers.listed().size, headers.left_out.size)
    == if depth == max_nesting { (depth, 0) } else { (0, depth) }
}

test "a record that's repeated is listed once, with the records inside it" {
  text = each(
    `struct a { union { int x; } u; struct b { int y; } v; };`,
    `typedef struct { struct { int x; } in; } t, *tp;`,
    `typedef struct a t; typedef struct a { t *next; } t;`,
  )
  user = `struct user { struct a *p; }; struct other { int x; } v;`
  expect plain(text + user + text.replace("int", "unsigned") + user) == plain(text + user)
  expect headers_of(text + text).left_out == []
  expect plain(`typedef struct a t; typedef struct a { int x; } t; struct b { t y; };`)
    == [`struct a { int x; };`, `struct b { struct a y; };`]
}

test "a repeat may define a new record that it points to" {
  text = `struct a { struct { int x; } *p; };`
  expect plain(text + text.replace("int", "long"))
    == [`struct p { int x; };`, `struct a { int *p; };`, `struct p { long x; };`]
}

test "equal records without tags aren't repeats if they're in different records" {
  inner = `union { int x; } u;`
  expect plain("struct a \{ {inner} }; struct b \{ {inner} }; {inner}") == [
    `union u { int x; };`,
    `struct a { union u u; };`,
    `union u { int x; };`,
    `struct b { union u u; };`,
    `union u { int x; };`,
  ]
}

test "a name has no subscripts for a function's parameters, or if it's a function itself" {
  (declarator, name) = each(
    (`*f(char *p, int a[2])`, "f"),
    (`(*(f)())[2]`, "f"),
    (`(*f)(char *p, int a[2])`, "f[0]"),
    (`*(*f[2])()`, "f[0][0][0]"),
    (`t[] { 1, 2 }`, "t[0]"),
  )
  expect listed_names(headers_of("struct \{ int x; } {declarator};")) == [name]
}

test "subscripts don't stop a record that holds one from being a repeat" {
  (one, other) = each(("u[6]", "u[2][3]"), ("*u", "**u"))
  text = "struct a \{ struct \{ int x; } {one}; };"
  headers = headers_of(text + text.replace(one, other))
  expect listed_names(headers) == ["u[0]", "a"] and headers.left_out == []
}

test "equal records are each listed if they're printed under different names" {
  text = `struct { int x; } v; struct { int x; } v[2];`
  expect listed_names(headers_of(text + text)) == ["v", "v[0]"]
}

test "once a tag has two meanings, nothing that holds it is guessed at" {
  (first, second) = (`struct a { int x; };`, `struct a { long x; };`)
  expect plain(first + second + first + `struct b { struct a x; }; struct c { struct a *p; };`) == [
    first,
    `struct c { int *p; };`,
    "struct a: there's already a record called a",
    "struct b: the tag a has two meanings",
  ]

  expect plain(`struct a { foo x; };` + first)
    == ["struct a: the type name foo is unknown", "struct a: there's already a record called a"]
}
