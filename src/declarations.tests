import random
import ./model
import ./writer { declaration }

fn one_pointer_machine() -> Machine {
  Machine.new(8, [(:int, 2), (:long, 4), (:double, 8), (:pointer, 2)])
}

// Reads declarations, and writes them out again, or says what's wrong with them.
fn rewritten(text: Str) -> Text {
  var catalog = Catalog.new(), input = scanner(text)
  while input.skip_to_token() is not none {
    _ = read_one(edit catalog, edit input, one_pointer_machine()) catch e {
      return "{e.column}: {e.message}"
    }
  }

  catalog.records.map(record => declaration(record, catalog.records)).join("\n")
}

test "C's ways of writing a member" {
  expect rewritten("struct a \{ unsigned long int x, *y, z[2][3]; /* note */ const signed w; };")
    == "struct a \{ long x; char *y; long z[6]; int w; };"
  expect rewritten("struct a \{ struct a *next; void **p; long float f; float *g; };")
    == "struct a \{ char *next; char *p; double f; char *g; };"
  expect rewritten("struct a \{ int x : 16, : 2, : 0; char y : 1; };")
    == "struct a \{ unsigned x:16; unsigned :2; unsigned :0; unsigned char y:1; };"
}

test "mistakes in a declaration" {
  expect rewritten("struct a \{ short x; };") == "18: give `sizeof short` before using that type"
  expect rewritten("struct a \{ struct a x; };")
    == "21: struct a has to be declared before it's used"
  expect rewritten("struct a \{ int x, x; };") == "19: a already has a member x"
  expect rewritten("struct a \{ int : 3; };") == "8: a has no member with a name"
  expect rewritten("struct a \{ int x : 17; };") == "20: expected a width from 1 to 16"
  expect rewritten("struct a \{ int x : 0; };") == "20: expected a width from 1 to 16"
  expect rewritten("struct a \{ double x : 1; };") == "22: a bit field needs an integer type"
  expect rewritten("struct a \{ int x[010]; };")
    == "18: write numbers in decimal, with no leading zero"
  expect rewritten("struct a \{ enum e x; };") == "12: expected a basic type or a struct"
  expect rewritten("struct a \{ int x; }; struct a \{ int y; };")
    == "29: there's already a record called a"
  expect rewritten("struct pointer \{ int x; };") == "8: `pointer` is the name of a basic type here"
  expect rewritten("struct int \{ int x; };") == "8: expected a name, and not `int`"
}

test "a bit field that may have a keyword for its name is refused by that name, even in a repeat" {
  expect rewritten("struct a \{ int x, :1; }; struct a \{ int x; const signed :1; };")
    == "50: `signed` may be this bit field's name, or a part of its type"
}

test "a union is declared like a struct, but has no bit fields of its own" {
  text = "struct s \{ unsigned x:3; };\nunion u \{ struct s a; char b[3]; };\nstruct t \{ union u c[2]; };"
  expect rewritten(text) == text
  expect rewritten("union u \{ int a; int {each("b:3", ":3", ":0")}; };")
    == "22: a bit field can't be directly in a union"
  expect rewritten("struct a \{ union u x; };") == "20: union u has to be declared before it's used"
}

test "structs and unions share their names, and each needs its own keyword" {
  (right, wrong) = each(("struct", "union "), ("union ", "struct"))
  first = "{right} a \{ int x; };"
  refusal = "a wasn't declared as a {wrong.trim()}"
  expect rewritten("{first} {wrong} a \{ int x; };") == "29: there's already a record called a"
  expect rewritten("{first} struct b \{ {wrong} a {each("x", "*x", "x[2]")}; };") == "33: {refusal}"
  expect rewritten("{right} a \{ {wrong} a *x; };") == "12: {refusal}"
}

test "a pointer's keyword isn't checked against a later record, even in a repeat" {
  early = "struct a \{ struct u *p; };"
  expect rewritten("{early} union u \{ int x; }; {early}")
    == "struct a \{ char *p; };\nunion u \{ int x; };"
}

test "a record whose size could overflow is refused" {
  expect rewritten("struct a \{ char x[1048576][1048577]; };")
    == "28: expected a length from 1 to 1,048,576"
  expect rewritten("struct a \{ char x[1000000000]; }; struct b \{ struct a x[1099511627776]; };")
    == "55: b is too large"
}

test "what's written reads back the same" (seed: u64) {
  var rng = random.new(seed), catalog = Catalog.new()
  machine = model.random_machine(edit rng)
  for id, record in model.random_records(edit rng, machine, 3, 6) {
    text = declaration(record, catalog.records)
    var input = scanner(text)
    expect read_one(edit catalog, edit input, machine) == id
    expect catalog.records[id] == record
  }
}
