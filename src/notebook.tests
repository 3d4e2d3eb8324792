import random { Rng }
import ./model
import ./record { Member }
import ./writer { declaration, member_declaration }

const header = "CHAR_BIT = 9\nsizeof int = 4\nstruct t \{ char a; int b:3; };\n"

fn complaint(text: Str) -> Text {
  _ = parse(text) catch scan.ParseError(e) { return "{e.line}:{e.column}: {e.message}" }
  "none"
}

test "a notebook has sizes, declarations and measurements" {
  notebook = parse(
    header
      + "sizeof unsigned long = 4 // again\nt.a = 0\nt.b = 1 bit 8\nsizeof struct t = 4\nsizeof pointer = 8"
  )
  expect notebook.machine == Machine.new(9, [(:int, 4), (:long, 4), (:pointer, 8)])
  expect notebook.measurements == [
    Measurement { record: 0, quantity: :position(0), value: 0, line: 5 },
    Measurement { record: 0, quantity: :position(1), value: 17, line: 6 },
    Measurement { record: 0, quantity: :size, value: 4, line: 7 },
  ]

  record = notebook.catalog.records[0]
  expect Quantity.position(1).label("t", record) == "t.b"
  expect Quantity.position(1).show(17, record, notebook.machine) == "1 bit 8"
}

test "mistakes in a notebook" {
  expect complaint("") == "1:1: a notebook begins with a line such as `CHAR_BIT = 8`"
  expect complaint("CHAR_BIT = 8") == "1:13: the notebook has to give `sizeof int`"
  expect complaint(header + "sizeof char = 2") == "4:15: expected a size from 1 to 1"
  expect complaint(header + "sizeof long = 33") == "4:15: expected a size from 1 to 32"
  expect complaint(header + "sizeof u = 4") == "4:8: no record called u has been declared"
  expect complaint(header + "t.c = 4") == "4:3: t has no member c"
  expect complaint(header + "t.b = 4")
    == "4:3: b is a bit field, so give its lowest bit too, as in `= 2 bit 0`"
  expect complaint(header + "t.b = 4 bit 9") == "4:13: expected a bit from 0 to 8"
  expect complaint(header + "t.a = -1") == "4:7: expected an offset from 0 to 1,099,511,627,776"
}

test "nothing that could change a layout or hide a measurement is skipped" {
  expect complaint(header + "#pragma pack(1)") == "4:1: expected a name"
  expect complaint(header + "/* Tuesday\nsizeof t = 4") == "4:1: this comment never ends"
}

test "a fact about the machine may be repeated, but not changed" {
  expect parse(header + "CHAR_BIT = 9 sizeof int = 4").machine == parse(header).machine
  expect parse(header + "sizeof int = 2") fails Clash {
    subject: "sizeof int",
    first: Reading { value: 4, line: 2 },
    second: Reading { value: 2, line: 4 },
  }

  expect parse(header + "CHAR_BIT = 8") fails Clash { subject: "CHAR_BIT", .. }
}

test "a word pointer's size follows a pointer's, and is otherwise like any other" {
  early = "4:8: give `sizeof pointer` before `sizeof word pointer`"
  expect complaint(header + "sizeof word pointer = 4") == early
  expect complaint(header + "sizeof word pointer = 4 sizeof pointer = 4") == early

  sized = header + "sizeof pointer = 6\n"
  expect complaint(sized + "sizeof word pointer = {each(0, 33)}")
    == "5:23: expected a size from 1 to 32"

  (first, second) = each((4, 6), (6, 4), (4, 2))
  text = sized + "sizeof word pointer = {first} struct u \{ int *p; };\n"
  expect parse(text + "sizeof word pointer = {first}").machine == parse(text).machine
  expect parse(text + "sizeof word pointer = {second}") fails Clash {
    subject: "sizeof word pointer",
    first: Reading { value: first, line: 5 },
    second: Reading { value: second, line: 6 },
  }
}

test "an equal size for word pointers leaves the machine as it was" {
  sized = header + "sizeof pointer = 6\n"
  expect parse(sized + "sizeof word pointer = 6").machine == parse(sized).machine
}

test "a union is measured like a struct" {
  text = header + "union u \{ int a; }; u.a = 0 sizeof u = 4 sizeof union u = 4\n"
  expect parse(text).measurements.map(it => it.quantity) == [:position(0), :size, :size]
  expect complaint(text + "sizeof struct u = 4") == "5:8: u wasn't declared as a struct"
  expect complaint(text + "sizeof union t = 4") == "5:8: t wasn't declared as a union"
}

test "a record can be called word" {
  expect parse(header + "struct word \{ int a; }; sizeof word = 4").measurements
    == [Measurement { record: 1, quantity: :size, value: 4, line: 4 }]
}

test "a damaged notebook is read or refused, and never panics" (position: u16, byte: u8?) {
  var text =
    copy (header + "struct u \{ struct t x[2], *y; int :0; };\nt.b = 1 bit 8 sizeof u = 9").bytes
  at = Int(position) % text.size
  if byte is some(changed) { text[at] = changed } else { text.truncate(at) }
  _ = parse(text.utf8_lossy()) catch _ { return }
}

type Ending = lf | cr_lf | cr
type Remark = plain | line_comment | block_comment

test "each measurement is read, with its line, however lines end and whatever comments they have" (
  lines: List<(Remark, Ending)>,
) {
  var text = copy header, expected = List<Measurement>()
  for index, (remark, ending) in lines {
    text.add(match remark {
      :plain => "t.a = {index}"
      :line_comment => "t.a = {index} // t.a = 0 /*"
      :block_comment => "/* // t.a = 0 */ t.a = {index}"
    })

    text.add(match ending {
      :lf => "\n"
      :cr_lf => "\r\n"
      :cr => "\r"
    })

    expected.push(Measurement { record: 0, quantity: :position(0), value: index, line: 4 + index })
  }

  expect parse(text).measurements == expected
}

// `needs_chars` says whether a pointer to it has to be able to name any char of a word.
table Target    | spelling: Str    | needs_chars: Bool {
  void          | "void"           | true
  const_void    | "const void"     | true
  char          | "char"           | true
  char_const    | "char const"     | true
  signed_char   | "signed char"    | true
  unsigned_char | "char unsigned"  | true
  unsigned      | "unsigned"       | false
  int           | "int"            | false
  unmeasured    | "long double"    | false
  declared      | "struct t"       | false
  undeclared    | "struct nowhere" | false
}

table Declarator | prefix: Str | suffix: Str | is_direct: Bool {
  plain          | "*"         | ""          | true
  constant       | "* const "  | ""          | true
  array          | "*"         | "[2]"       | true
  twice          | "**"        | ""          | false
  thrice         | "*const**"  | "[3]"       | false
}

fn pointer_size(member: Member, machine: Machine) -> Int {
  match member {
    :single(:scalar(scalar)) | :array(:scalar(scalar), _) => machine.size_of(scalar)
    else => panic("a pointer is a basic type")
  }
}

test "every pointer has the size of its own kind, or the size that came too late is refused" (
  declared: List<(Target, Declarator, Declarator)>,
  place: u8,
) {
  word_size = each(4, 6, 8)
  var lines = List<Text>(), expected = List<List<Int>>()
  for id, (target, a, b) in declared {
    members = "{target.spelling} {a.prefix}a{a.suffix}, {b.prefix}b{b.suffix};"
    lines.push("struct r{id} \{ {members} };")
    expected.push(
      [a, b].map(it => if target.needs_chars and it.is_direct { 6 } else { word_size }).list()
    )
  }

  above = Int(place) % (lines.size + 1)
  lines.insert(above, "sizeof word pointer = {word_size}")
  text = "{header}sizeof pointer = 6\n{lines.join("\n")}"
  if expected[..above].any(sizes => sizes != [6, 6]) {
    expect complaint(text)
      == "{5 + above}:8: this size comes after a record with a word pointer, so move it up"
    return
  }

  book = parse(text)
  records = book.catalog.records[1..]
  expect records.map(record => record.members.map(it => pointer_size(it, book.machine))) == expected
}

// An open comment is a `/*` whose `*/` was forgotten.
table Gap              | text: Str                | is_open: Bool {
  space                | " "                      | false
  new_line             | "\r"                     | false
  line_comment         | "// /* a */ /* /*\n"     | false
  block_comment        | "/* a\n * b / c // d */" | false
  empty_comments       | "/**//**/"               | false
  slashes              | "/*///*/"                | false
  open                 | "/* a\n"                 | true
  open_at_line_comment | "/*/ // "                | true
}

type Gaps = List<Gap> where it.size <= 8

test "wherever comments are, either every token is read or the first open one is reported" (
  gaps: Gaps,
  places: [u8; 8],
) {
  plain =
    "CHAR_BIT = 8 sizeof int = 2 struct t \{ char a ; int b [ 2 ] ; } ; t . b = 2 sizeof t = 6"
  tokens = plain.words().list()
  var text = "", first_open: Size? = none
  for index, token in tokens {
    for at, gap in gaps {
      if Int(places[at]) % tokens.size != index { continue }
      if gap.is_open and first_open is none { first_open = text.size }
      text.add(gap.text)
    }

    text.add("{token} ")
  }

  text.add("/* the end */")
  if first_open is some(offset) {
    start = scan.position(text.replace("\r", "\n"), offset)
    expect complaint(text)
      == "{start.line}:{start.column}: this comment has `/*` inside it, so it may be missing its `*/`"
    return
  }

  book = parse(text)
  expect book.catalog.records == parse(plain).catalog.records
  expect book.measurements.map(it => (it.quantity, it.value)) == [(:position(1), 2), (:size, 6)]
}

// Declares a record on one line, in words that can't change its layout.
fn respelled(edit rng: Rng, record: Record, records: [Record]) -> Text {
  var text = "{record.kind.name}  {record.name}\{"
  for index, member in record.members {
    text.add(model.pick(edit rng, ["", "const ", "volatile ", "/* again */"]))
    text.add(
      member_declaration(member, record.names[index], records)
        .replace("unsigned", model.pick(edit rng, ["unsigned", "signed"]))
        .replace("char *", model.pick(edit rng, ["unsigned char*", "void *"]))
        .replace("int *", model.pick(edit rng, ["char **", "{record.kind.name} {record.name} *"]))
    )

    text.add(";")
  }

  // `const signed :1` is refused, as `signed` could be the field's name.
  text.replace(" signed :", " signed int :") + "};"
}

test "a notebook with repeated declarations reads as it would with blank lines for them" (
  seed: u64,
) {
  var rng = random.new(seed)
  machine = model.random_machine(edit rng)
  records = model.random_records(edit rng, machine, 4, 5)
  var once = model.sizes_line(machine), repeated = copy once
  for id, record in records {
    once.add("{declaration(record, records)}\n")
    repeated.add("{declaration(record, records)}\n")
    for _ in 0..rng.below(3) {
      again = records[rng.below(id + 1)]
      measurement = "\nsizeof r{rng.below(id + 1)} = {rng.below(9)}\n"
      once.add(measurement)
      repeated.add(respelled(edit rng, again, records) + measurement)
    }
  }

  (book, expected) = (parse(repeated), parse(once))
  expect book.machine == expected.machine
  expect book.catalog.records == expected.catalog.records
  expect book.measurements == expected.measurements
}

test "a second declaration is accepted only if it has the same members" {
  // Those in one row are the same, and no others are.
  bodies: List<List<Text>> = [
    ["int a; char *b;", "unsigned a; const void *b;"],
    ["char *b; int a;"],
    ["int b; char *a;"],
    ["long a; char *b;"],
    ["int a; int *b;", "int a, *b;", "int a; struct u *b;"],
    ["int a; char *b; int :0;"],
    ["int a; char *b; char :0;"],
    ["int a;"],
    ["int a[1];"],
    ["int a[6];", "int a[2][3];"],
    ["int a:3;", "unsigned a : 3;"],
    ["int a:4;"],
    ["struct t a;"],
    ["struct twin a;"],
  ]

  start = "{header}sizeof long = 4 sizeof pointer = 6 sizeof word pointer = 4 "
    + "struct twin \{ char a; int b:3; };"
  broken: List<Text> = ["struct u a;", "short a;", "int a", ""]
  for row in bodies {
    for first in row {
      for second in bodies.flat_map(it => it) + broken {
        expect complaint("{start} struct u \{ {first} };\nstruct u \{ {second} };")
          == if row.has(second) { "none" } else { "5:8: there's already a record called u" }
      }
    }
  }
}

test "a word pointer that's only in a repeat still has to come after its size" {
  text = "{header}sizeof pointer = 6 struct u \{ char *p; }; struct u \{ int *p; };\n"
  expect complaint(text) == "none"
  expect complaint(text + "sizeof word pointer = 4")
    == "5:8: this size comes after a record with a word pointer, so move it up"
}
