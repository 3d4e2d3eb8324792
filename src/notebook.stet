// The notebook: the text in which volunteers keep their declarations, and what the machine printed.
//
//   CHAR_BIT = 8
//   sizeof int = 2
//   struct t { char a; int b; unsigned c:3; };
//   t.b = 2
//   t.c = 4 bit 0
//   sizeof t = 6
import scan { Scanner }
import ./catalog { Catalog, max_record_size, wrong_keyword }
import ./declarations
import ./layout { Compiler, Layout }
import ./machine { Machine, Scalar, max_char_bits, max_scalar_size }
import ./record { Record, RecordId }
import ./scanning { eat_keyword, read_kind, read_name, read_number, token_offset }

pub type Quantity = position(member: Size) | size

// A bit field's value is its position, as layout.stet defines that.
pub data Measurement { record: RecordId, quantity: Quantity, value: Int, line: Int }

pub data Notebook { machine: Machine, catalog: Catalog, measurements: List<Measurement> }

// Two lines give different values for one fact about the machine, such as `sizeof int`.
pub data Clash { subject: Text, first: Reading, second: Reading }

pub data Reading { value: Int, line: Int }

type Parser { notebook: Notebook, facts: Map<Text, Reading> }

pub fn parse(text: Str) -> Notebook {
  source = scanning.with_lf_endings(text.trim_prefix("\u{feff}"))
  var input = scanning.scanner(source)
  lines = scan.LineIndex.new(input.text)
  start = token_offset(edit input)
  var ahead = copy input
  if not eat_keyword(edit ahead, "CHAR_BIT") {
    fail input.error_at(start, "a notebook begins with a line such as `CHAR_BIT = 8`")
  }

  var parser = Parser {
    notebook: Notebook {
      machine: Machine.new(read_value(edit ahead, "a number of bits", 1, max_char_bits), []),
      catalog: Catalog.new(),
      measurements: [],
    },
    facts: Map(),
  }

  while input.skip_to_token() is not none {
    parser.read_entry(edit input, lines.line_at(input.offset()))
  }

  if not parser.notebook.machine.has(:int) {
    fail input.error("the notebook has to give `sizeof int`")
  }

  take parser.notebook
}

fn Parser.read_entry(edit self, edit input: Scanner, line: Int) {
  var ahead = copy input
  if read_kind(edit ahead) is not none {
    _ = declarations.read_one(edit @notebook.catalog, edit input, @notebook.machine)
  } else if eat_keyword(edit input, "CHAR_BIT") {
    @note_fact("CHAR_BIT", read_value(edit input, "a number of bits", 1, max_char_bits), line)
  } else if eat_keyword(edit input, "sizeof") {
    @read_size(edit input, line)
  } else if input.rest.starts_with("/*") {
    fail input.error("this comment never ends")
  } else {
    @read_position(edit input, line)
  }
}

fn Parser.read_size(edit self, edit input: Scanner, line: Int) {
  at = token_offset(edit input)
  if read_scalar(edit input) is some(scalar) {
    size = read_value(edit input, "a size", 1, if scalar is :char { 1 } else { max_scalar_size })
    @note_fact("sizeof {scalar.title}", size, line)
    if scalar is :word_pointer {
      pointer_size = @notebook.machine.sizes[Int(Scalar.pointer)]
        else fail input.error_at(at, "give `sizeof pointer` before `sizeof word pointer`")
      if size == pointer_size { return }  // All pointers are one type.
      if @notebook.catalog.assumes_one_pointer {
        fail input.error_at(at, "this size comes after a record with a word pointer, so move it up")
      }
    }

    @notebook.machine.sizes[Int(scalar)] = size
    return
  }

  kind = read_kind(edit input)
  record = @read_record(edit input)
  if kind is some(given) {
    declared = @notebook.catalog.records[record]
    if given != declared.kind { fail input.error_at(at, wrong_keyword(given, declared.name)) }
  }

  value = read_value(edit input, "a size", 0, max_record_size)
  @notebook.measurements.push(Measurement { record, quantity: :size, value, line })
}

fn Parser.read_position(edit self, edit input: Scanner, line: Int) {
  id = @read_record(edit input)
  input.expect_token(".")
  at = token_offset(edit input)
  name = read_name(edit input)
  record = @notebook.catalog.records[id]
  member =
    record.names.find(name) else fail input.error_at(at, "{record.name} has no member {name}")
  var value = read_value(edit input, "an offset", 0, max_record_size)
  if record.members[member] is :bits(_) {
    if not eat_keyword(edit input, "bit") {
      fail input.error_at(
        at,
        "{name} is a bit field, so give its lowest bit too, as in `= 2 bit 0`",
      )
    }

    char_bits = @notebook.machine.char_bits
    value = value * char_bits + read_number(edit input, "a bit", 0, char_bits - 1)
  }

  @notebook.measurements.push(Measurement { record: id, quantity: :position(member), value, line })
}

fn Parser.read_record(self, edit input: Scanner) -> RecordId {
  at = token_offset(edit input)
  name = read_name(edit input)
  @notebook.catalog.find(name)
    else fail input.error_at(at, "no record called {name} has been declared")
}

fn Parser.note_fact(edit self, subject: Str, value: Int, line: Int) {
  second = Reading { value, line }
  first = @facts.get_or_insert(subject, second)
  if first.value != value { fail Clash { subject, first, second } }
}

fn read_scalar(edit input: Scanner) -> Scalar? {
  if eat_keyword(edit input, "pointer") { return :pointer }

  // A record may be called `word`, so this takes both words or neither.
  var ahead = copy input
  if eat_keyword(edit ahead, "word") and eat_keyword(edit ahead, "pointer") {
    input = ahead
    return :word_pointer
  }

  at = token_offset(edit input)
  spelling = scanning.read_spelling(edit input)
  if spelling.is_empty { return none }
  if spelling.basic_type() is some(:element(:scalar(scalar))) { return scalar }
  fail input.error_at(at, "expected a basic type or a record")
}

fn read_value(edit input: Scanner, what: Str, low: Int, high: Int) -> Int {
  input.expect_token("=")
  read_number(edit input, what, low, high)
}

// Returns all that can be measured of a record: each named member's position, and then its size.
pub fn quantities(record: Record) -> List<Quantity> {
  var found = List<Quantity>()
  for index, member in record.members {
    if member.is_named() { found.push(:position(index)) }
  }

  found + [Quantity.size]
}

pub fn Quantity.value_in(self, layout: Layout) -> Int {
  match self {
    :position(member) => layout.positions[member] else panic("only a named member is measured")
    :size => layout.shape.size
  }
}

// What a compiler would print for this quantity of a record.
pub spec fn Quantity.printed_by(self, compiler: Compiler, id: Int) -> Int? {
  match self {
    :position(member) => Int(try (try compiler.placement(id, member)).position)
    :size => Int((try compiler.shape(id)).size)
  }
}

// Whether a compiler would have printed all of these measurements, exactly.
pub spec fn explains(compiler: Compiler, measurements: [Measurement]) -> Bool {
  every it in measurements { it.quantity.printed_by(compiler, it.record) == it.value }
}

// Returns what a quantity is called, where `path` is the name or the expression for its record.
// It's inline because `--inner` calls it for each step to each of its rows.
pub inline fn Quantity.label(self, take path: Text, record: Record) -> Text {
  :position(member) = self else return "sizeof {path}"
  path.add(".{record.names[member]}")
  path
}

// Returns a quantity's value as it's written in a notebook.
pub fn Quantity.show(self, value: Int, record: Record, machine: Machine) -> Text {
  if self is :position(member) and record.members[member] is :bits(_) {
    "{value / machine.char_bits} bit {value % machine.char_bits}"
  } else {
    "{value}"
  }
}
