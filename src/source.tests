import ./token_reader { TokenReader }

fn source_of(text: Str) -> Source { Source.new(tokens.lines(text).flat_map(line => line), []) }

// Lists each record's name, with the doubt around it if there is one.
fn records_in(text: Str) -> List<Text> {
  source = source_of(text)
  var input = TokenReader.new(source, 0), found = List<Heading>()
  while input.at < source.end() { found.append(input.pass_over()) }
  found.map(it => {
    remark = source.doubt_around(it).map(doubt => ": {doubt.reason()}") else ""
    "{it.kind.name} {it.name else "?"}{remark}"
  })
}

test "braces have to balance" {
  expect source_of("\{\n\{ }\n") fails Mistake { line: 1, message: "this `\{` is never closed" }
  expect source_of("\{ ( }\n) }") fails Mistake { line: 2, message: "this `}` closes nothing" }
}

test "a bracket is passed over with all that it holds, unless it's left open" {
  (text, next) =
    each(("(a[1]) b", "b"), ("\{ for (;;) \{} } b", "b"), ("(a; b)", "a"), ("[a) b", "a"))
  source = source_of(text)
  var input = TokenReader.new(source, 0)
  _ = input.pass_over()
  expect input.next().text == next
}

test "a record is named by its tag, or by the first name that's declared with it" {
  expect records_in(`struct a { union { int x; } const *b, c; } d; struct { int y; } (*e)[2];`)
    == ["struct a", "union b", "struct e"]
  expect records_in(`struct { char lobyte, hibyte; };`) == ["struct ?"]
}

test "other braces aren't records" {
  expect records_in(`struct a f() { x; } struct a (*g())() { x; } struct a v { 1, 2 }, w = { 3 };`)
    == []
  expect records_in(`f(p) struct a *p; { x; } enum e { g }; char *s = "struct b {";`) == []
}

test "a record with something odd around its braces is still found" {
  (text, found) = each(
    (`struct PACKED a { int x; };`, "a: it has more than a tag before its brace"),
    (`struct ALIGN(8) { int x; } a;`, "?: it has more than a tag before its brace"),
    (`struct __attribute__((packed)) a { int x; };`, "a: __attribute__ may change a layout"),
    (`struct a { int x; } __attribute__((packed));`, "a: __attribute__ may change a layout"),
    (`_Packed struct a { int x; };`, "a: _Packed may change a layout"),
    (`struct a { int x; } PACKED v;`, "a: what follows its closing brace can't be read"),
    (`struct a { int x; }`, "a: what follows its closing brace can't be read"),
  )
  expect records_in(text) == ["struct {found}"]
}
