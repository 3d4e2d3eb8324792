import ./declarations { declaration }

fn word_machine() -> Machine {
  Machine.new(8, [(:short, 2), (:int, 2), (:long, 4), (:pointer, 6), (:word_pointer, 4)])
}

fn headers_of(text: Str) -> Headers {
  var headers = Headers.new(word_machine())
  headers.read("a.h", text)
  headers
}

// Returns the plain declaration of each record that's listed, and then each that's left out.
fn plain(text: Str) -> List<Text> {
  headers = headers_of(text)
  records = headers.records()
  headers.listed.map(id => declaration(records[id], records))
    + headers.left_out.map(it => "{it.subject}: {it.reason}")
}

test "members are read as in a notebook, with expressions for numbers" {
  expect plain(
    `struct a { unsigned long int x, *y, z[1+1][03]; const char *const (w); int :0, v:0x3; };`
  ) == [`struct a { long x; int *y; long z[6]; char *w; unsigned :0; unsigned v:3; };`]
  expect plain(`union u { char (*row)[N], *rows[2]; struct none *p; }; struct b { union u x[2]; };`)
    == [`union u { int *row; char *rows[2]; int *p; };`, `struct b { union u x[2]; };`]
}

test "other declarations are passed over" {
  other = each(
    `extern struct a *f(), v[N];`,
    `enum e { x = 1 << 2, y } z;`,
    `f(p) struct a *p; { for (;;) { g("}"); } }`,
    `int t[] = { 1, '{' };`,
    `struct a;`,
    `UNKNOWN(x) WORDS`,
    `int f(;`,
  )
  expect plain(other + ` struct a { int x; } v = { 1 }; ` + other) == [`struct a { int x; };`]
}

test "a hard record is left out, with those that hold it but not those that point to it" {
  (members, reason) = each(
    (`enum e x;`, "an enum's size is unknown"),
    (`enum { p, q } *x;`, "an enum's size is unknown"),
    (`int (*x[2])();`, "a function pointer's size is unknown"),
    (`FILE *x;`, "the type name FILE is unknown"),
    (`far char *x;`, "the type name far is unknown"),
    (`char x[N];`, "the value of N is unknown"),
    (`char x[];`, "a number or a bracket is missing"),
    (`double x[2];`, "the notebook doesn't give `sizeof double`"),
    (`char x[sizeof(int)];`, "`sizeof` isn't worked out"),
    (`char x[F(1)];`, "F is a macro with parameters"),
    (`int x:F(1);`, "F is a macro with parameters"),
    (`F(int) x;`, "F is a macro with parameters"),
    (`int x; F()`, "F is a macro with parameters"),
    (`int x F();`, "F is a macro with parameters"),
    (`char x[2;`, "a bracket is never closed"),
    (`char far *x;`, "expected `;`, and not `*`"),
  )
  others = `struct holder { struct a x[2]; }; struct link { struct a *p; struct holder *q; };`
  expect plain("#define F(x) x\nstruct a \{ int before; {members} }; {others}") == [
    `struct link { int *p; int *q; };`,
    "struct a: {reason}",
    "struct holder: it holds struct a, which is left out",
  ]
}

test "whatever a notebook would refuse is left out" {
  text = each(
    `struct a { };`,
    `struct a { int :3; };`,
    `struct a { int x, x; };`,
    `struct a { int x };`,
    `struct a { int x;; };`,
    `struct a { x; };`,
    `struct a { void x; };`,
    `struct a { void x[2]; };`,
    `struct a { short long x; };`,
    `struct a { unsigned struct s x; };`,
    `struct a { int x:17; };`,
    `struct a { int x:0; };`,
    `struct a { int x, :-1; };`,
    `struct a { char *x:1; };`,
    `struct a { int x[2]:1; };`,
    `union a { int x:1; };`,
    `struct a { int x[0]; };`,
    `struct a { int x[-1][-1]; };`,
    `struct a { char x[1048576][1048577]; };`,
    `struct a { struct s x[1099511627776]; };`,
    `struct a { struct a x; };`,
    `struct a { struct b x; };`,
    `struct a { union s x; };`,
    `struct a { union s *x; };`,
    `union a { struct a *x; };`,
    `struct a { int CHAR_BIT; };`,
    `struct a { int x$y; };`,
    `struct a { struct int *x; };`,
    `struct pointer { int x; };`,
    `struct void { int x; };`,
    `struct s { long x; };`,
    `union s { int x; };`,
  )
  first = `struct s { int x; };`
  var catalog = Catalog.new()
  expect catalog.read_all(first + text, word_machine()) fails scan.ParseError { .. }
  headers = headers_of(first + text)
  expect headers.listed == [0] and headers.left_out.size == 1
}

test "a record that's only made by a macro with parameters, or is in a function, is still named" {
  expect plain("#define LIST(t) struct t##_list \{ int n; };\nLIST(disk) struct a \{ int x; };")
    == [`struct a { int x; };`, "struct disk_list: LIST is a macro with parameters"]
  expect plain("#define BEGIN(t) struct t \{\nBEGIN(a) int x; };")
    == ["struct a: BEGIN is a macro with parameters"]
  expect plain(`f() { struct a { long x; } v; } struct a { int x; };`)
    == [`struct a { int x; };`, "struct a: it's inside a part that's passed over"]

  doubling = List.filled_by(40, i => "#define A{i + 1} A{i} A{i}\n").join("")
  expect plain("{doubling}A40 struct a \{ int x; };")
    == [`struct a { int x; };`, "any record in A40: a macro's text has more than 1,000,000 tokens"]
}

test "a record that's left out has its own line, and that of the cause" {
  expect headers_of("/*\n*/ struct a\n\{\nint x;\nfoo y;\nbar z;\n};").left_out
      .map(it => (it.line, it.cause))
    == [(2, 5)]
}
