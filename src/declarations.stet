// Reads and writes the C declarations of records.
import scan { Scanner }
import ./machine { Machine, Scalar, max_scalar_size }
import ./record { BitField, Element, Kind, Member, Record, RecordId }

// No record may be able to exceed this many chars, so that its bits can be counted in an Int.
pub const max_record_size = 1 << 40

const word_chars = ascii_set_where(c => c is 'a'..='z' | 'A'..='Z' | '0'..='9' | '_')
const type_words: List<Text> = ["char", "short", "int", "long", "float", "double", "void"]
const sign_words: List<Text> = ["signed", "unsigned"]
const qualifiers: List<Text> = ["const", "volatile"]
const other_keywords: List<Text> = ["struct", "union", "enum", "typedef", "sizeof", "CHAR_BIT"]

// The records that have been declared, in order.
pub type Catalog {
  pub readonly records: List<Record>,
  ids: Map<Text, RecordId>,
  largest_sizes: List<Int>,  // for each record, a size that it can't exceed under any rules

  // Whether a word pointer has been read as a `pointer`, as it had no size of its own.
  pub readonly assumes_one_pointer: Bool = false,
}

// The type at the start of a declaration. Only a pointer can be made from the last two.
type Base = element(Element) | void | undeclared(Kind, name: Text)

// Why a notebook wouldn't take a record.
pub data Refusal { reason: Text }

// A record whose members are still being read.
pub type Draft {
  kind: Kind,
  name: Text,
  members: List<Member> = [],
  names: List<Text> = [],
  taken: Set<Text> = Set(),
  largest: Int = 0,  // a size that it can't exceed under any rules
}

// A record that a notebook would take. Only a Draft can make one.
pub type Checked { pub readonly record: Record, largest: Int }

pub fn Draft.new(kind: Kind, name: Str) -> Draft {
  if name == "pointer" {
    fail Refusal { reason: "`pointer` is the name of a basic type here" }
  }

  Draft { kind, name }
}

// The catalog has any record that the member holds.
pub fn Draft.add(edit self, take name: Text, member: Member, catalog: Catalog) {
  if @taken.has(name) {
    fail Refusal { reason: "{@name} already has a member {name}" }
  }

  if @kind is :union and member.is_bit_field() {
    fail Refusal { reason: "a bit field can't be directly in a union" }
  }

  // Padding before the member and at the end of the record each take less than a scalar.
  largest = catalog.largest_size(member) + @largest + 2 * max_scalar_size
  if largest > max_record_size { fail Refusal { reason: "{@name} is too large" } }
  @largest = Int(largest)
  if member.is_named() { @taken.add(name) }
  @members.push(member)
  @names.push(name)
}

pub fn Draft.finish(take self) -> Checked {
  Draft { kind, name, members, names, taken, largest } = take self
  if taken.is_empty() { fail Refusal { reason: "{name} has no member with a name" } }

  // allow(slow-guard): a union's members are looked over once more, which costs less than reading them.
  Checked { record: Record { kind, name, members, names }, largest }
}

// As in C, a line may end with LF, CR LF or CR alone.
pub fn with_lf_endings(text: Str) -> Text {
  claim not result.bytes.has('\r')

  text.replace("\r\n", "\n").replace("\r", "\n")
}

pub fn scanner(text: Str) -> Scanner {
  // A scanner only ends a line at LF, so a comment would run on past any other ending.
  proved require not text.bytes.has('\r')

  input = scan.new(text, scan.Comments { line: "//", open: "/*", close: "*/" })
  check_comments(input)
  input
}

// Fails if a comment has `/*` inside it. If a `*/` is forgotten, that's the only sign that the
// scanner would skip everything up to the end of the next comment.
fn check_comments(take input: Scanner) {
  loop {
    _ = input.eat_until('/')
    start = input.offset()
    if input.eat("/*") {
      inside = input.eat_until_text("*/")
      if not input.eat("*/") { return }  // The scanner stops at a comment that never ends.

      // A comment that begins `/*/` would end this one. But `//*/` only ends a row of slashes.
      if inside.contains("/*") or (inside.ends_with("/") and not inside.ends_with("//")) {
        fail input.error_at(start, "this comment has `/*` inside it, so it may be missing its `*/`")
      }
    } else if input.eat("//") {
      _ = input.eat_until('\n')
    } else if not input.eat("/") {
      return
    }
  }
}

pub fn Catalog.new() -> Catalog { Catalog { records: [], ids: Map(), largest_sizes: [] } }

pub fn Catalog.find(self, name: Str) -> RecordId? { @ids.get(name) }

// Reads a text that has only declarations, and returns each of their records once.
pub fn Catalog.read_all(edit self, text: Str, machine: Machine) -> List<RecordId> {
  source = with_lf_endings(text)
  var input = scanner(source), ids = Set<RecordId>()
  while input.skip_to_token() is not none { ids.add(@read(edit input, machine)) }
  ids.keys()
}

// Reads `struct name { … };` or `union name { … };`, and adds it unless it repeats an earlier
// declaration.
pub fn Catalog.read(edit self, edit input: Scanner, machine: Machine) -> RecordId {
  kind = read_kind(edit input) else fail input.error("expected `struct` or `union`")
  at = token_offset(edit input)
  name = read_name(edit input)
  body = input
  id = @read_new_or_repeat(edit input, kind, name, at, machine) catch e {
    check_bit_fields(body)
    fail e
  }

  // A record that was taken can only have lost a name if it has a field with none.
  if not @records[id].members.all(it => it.is_named()) { check_bit_fields(body) }
  id
}

fn Catalog.read_new_or_repeat(
  edit self,
  edit input: Scanner,
  kind: Kind,
  name: Str,
  at: Size,
  machine: Machine,
) -> RecordId {
  if @find(name) is some(id) {
    // A body that can't be read isn't a repeat either.
    is_repeat = (@read_body(edit input, kind, name, at, machine).record == @records[id]) catch _ {
      false
    }

    if not is_repeat {
      fail input.error_at(at, "there's already a record called {name}")
    }

    return id
  }

  checked = @read_body(edit input, kind, name, at, machine)
  id = @add(checked)
  @ids[name] = id
  id
}

// Adds a record, without letting it be found by its name.
pub fn Catalog.add(edit self, take checked: Checked) -> RecordId {
  @largest_sizes.push(checked.largest)
  @records.push(take checked.record)
  @records.size - 1
}

// Reads the `{ … };` after the name at `at`.
fn Catalog.read_body(
  edit self,
  edit input: Scanner,
  kind: Kind,
  name: Str,
  at: Size,
  machine: Machine,
) -> Checked {
  var draft = Draft.new(kind, name) catch e { fail input.error_at(at, e.reason) }
  input.expect_token("\{")
  while not input.eat_token("}") {
    base = @read_base(edit input, kind, name)
    loop {
      member_at = token_offset(edit input)
      (member_name, member) = @read_member(edit input, base, machine)
      draft.add(member_name, member, self) catch e { fail input.error_at(member_at, e.reason) }
      if not input.eat_token(",") { break }
    }

    input.expect_token(";")
  }

  input.expect_token(";")
  draft.finish() catch e { fail input.error_at(at, e.reason) }
}

// Takes the word before a bit field's colon, unless that's the first of its declaration. These
// three were ordinary names before ANSI C, and there's no telling which C was meant.
pub fn check_word_before_colon(word: Str) {
  if word is "signed" | "const" | "volatile" {
    fail Refusal { reason: "`{word}` may be this bit field's name, or a part of its type" }
  }
}

// Looks through a record's body for such a word, which `read_body` would take as part of a type.
fn check_bit_fields(take input: Scanner) {
  if not input.eat_token("\{") { return }
  var may_be_name = false
  while input.skip_to_token() is some(first) and first != '}' {
    at = input.offset()
    word = input.eat_word(word_chars)
    if word.is_empty() {
      _ = input.next()
    } else if may_be_name and input.skip_to_token() == ':' {
      check_word_before_colon(word) catch e { fail input.error_at(at, e.reason) }
    }

    may_be_name = first == ',' or not word.is_empty()
  }
}

fn Catalog.largest_size(self, member: Member) -> i128 {
  each = member.inner().map(id => @largest_sizes[id]) else max_scalar_size
  if member is :array(_, length) { i128(each) * length } else { i128(each) }
}

// Reads the type of some members of the record `outer`.
fn Catalog.read_base(self, edit input: Scanner, outer_kind: Kind, outer: Str) -> Base {
  skip_qualifiers(edit input)
  at = token_offset(edit input)
  if read_kind(edit input) is some(kind) {
    name = read_name(edit input)
    if name == outer and kind != outer_kind { fail input.error_at(at, wrong_keyword(kind, name)) }
    id = @find(name) else return :undeclared(kind, name)
    if @records[id].kind == kind { return :element(:record(id)) }

    // A repeat is read as its first copy was, before the later records were declared.
    if @find(outer) is some(first) and first < id { return :undeclared(kind, name) }
    fail input.error_at(at, wrong_keyword(kind, name))
  }

  words = read_type_words(edit input)
  if words == "void" { return :void }
  :element(
    :scalar(scalar_named(words) else fail input.error_at(at, "expected a basic type or a struct"))
  )
}

// Reads what follows the type: `name`, `*name`, `name[2][3]`, `name : 3` or `: 3`.
fn Catalog.read_member(
  edit self,
  edit input: Scanner,
  base: Base,
  machine: Machine,
) -> (Text, Member) {
  at = token_offset(edit input)
  var pointed = base
  skip_qualifiers(edit input)
  while input.eat_token("*") {
    is_to_chars = pointed is :void | :element(:scalar(:char))
    pointed = :element(:scalar(@pointer(is_to_chars, machine)))
    skip_qualifiers(edit input)
  }

  element = match pointed {
    :element(element) => element
    :void => fail input.error_at(at, "a member can't be void")
    :undeclared(kind, name) =>
      fail input.error_at(at, "{kind.name} {name} has to be declared before it's used")
  }

  if element is :scalar(scalar) and not machine.has(scalar) {
    fail input.error_at(at, "give `sizeof {scalar.title}` before using that type")
  }

  name = if input.skip_to_token() == ':' { "" } else { read_name(edit input) }
  if input.eat_token(":") {
    return (name, read_bit_field(edit input, element, name != "", machine))
  }

  if input.skip_to_token() != '[' { return (name, :single(element)) }

  var length = 1
  while input.eat_token("[") {
    factor = read_number(edit input, "a length", 1, max_record_size / length)
    length *= factor
    input.expect_token("]")
  }

  (name, :array(element, length))
}

// Returns the type of a pointer to void or a char, or else of any other pointer.
pub fn Catalog.pointer(edit self, is_to_chars: Bool, machine: Machine) -> Scalar {
  if is_to_chars { return :pointer }
  if machine.has(:word_pointer) { return :word_pointer }
  @assumes_one_pointer = true
  :pointer
}

fn read_bit_field(
  edit input: Scanner,
  element: Element,
  is_named: Bool,
  machine: Machine,
) -> Member {
  :scalar(scalar) = element else fail input.error("a bit field needs an integer type")
  if not scalar.is_integer { fail input.error("a bit field needs an integer type") }
  width = read_number(edit input, "a width", Int(is_named), machine.bits_in(scalar))
  if width == 0 { :zero_width(scalar) } else { :bits(BitField { scalar, width, is_named }) }
}

// Reads the words of a basic type, and returns them sorted, without any that don't affect layout.
// It returns an empty text if there are none.
pub fn read_type_words(edit input: Scanner) -> Text {
  var words = List<Text>(), has_sign = false
  loop {
    var ahead = input
    word = copy ahead.eat_word(word_chars)
    if not (type_words.has(word) or sign_words.has(word) or qualifiers.has(word)) { break }
    if type_words.has(word) { words.push(word) }
    if sign_words.has(word) { has_sign = true }
    input = ahead
  }

  if has_sign and words.is_empty() { return "int" }
  words.sorted().join(" ")
}

pub table scalar_named(sorted_words: Str) -> Scalar? {
  "char"                         => :char
  "short" or "int short"         => :short
  "int"                          => :int
  "long" or "int long"           => :long
  "long long" or "int long long" => :long_long
  "float"                        => :float
  "double" or "float long"       => :double
  "double long"                  => :long_double
  else                           => none
}

pub fn read_kind(edit input: Scanner) -> Kind? {
  if eat_keyword(edit input, "struct") { return :struct }
  if eat_keyword(edit input, "union") { :union } else { none }
}

pub fn wrong_keyword(used: Kind, name: Str) -> Text { "{name} wasn't declared as a {used.name}" }

fn skip_qualifiers(edit input: Scanner) {
  while eat_keyword(edit input, "const") or eat_keyword(edit input, "volatile") {}
}

pub fn eat_keyword(edit input: Scanner, keyword: Str) -> Bool {
  input.eat_keyword(keyword, word_chars)
}

pub fn token_offset(edit input: Scanner) -> Size {
  _ = input.skip_to_token()
  input.offset()
}

pub fn read_name(edit input: Scanner) -> Text {
  at = token_offset(edit input)
  name = copy input.eat_word(word_chars)
  if name.is_empty() or name[0].is_digit() { fail input.error_at(at, "expected a name") }
  if is_keyword(name) { fail input.error_at(at, "expected a name, and not `{name}`") }
  name
}

// Whether `read_name` would take this word.
pub fn is_name(word: Str) -> Bool {
  word.get(0) is some(first)
    and not first.is_digit()
    and word.skip(0, word_chars) == word.size
    and not is_keyword(word)
}

fn is_keyword(word: Str) -> Bool {
  is_type_word(word) or qualifiers.has(word) or other_keywords.has(word)
}

pub fn is_type_word(word: Str) -> Bool { type_words.has(word) or sign_words.has(word) }

pub fn read_number(edit input: Scanner, what: Str, low: Int, high: Int) -> Int {
  at = token_offset(edit input)
  digits = copy input.eat_word(word_chars)

  // C would read 010 as eight, and someone copying a printout might mean ten.
  if digits.size > 1 and digits[0] == '0' {
    fail input.error_at(at, "write numbers in decimal, with no leading zero")
  }

  if digits.to_int() is some(number) and low <= number <= high { return number }
  fail input.error_at(at, "expected {what} from {low.with_commas()} to {high.with_commas()}")
}

// Writes a record on one line, in a form that the first C compilers would accept.
pub fn declaration(record: Record, records: [Record]) -> Text {
  var text = "{record.kind.name} {record.name} \{"
  for index, member in record.members {
    text.add(" {member_declaration(member, record.names[index], records)};")
  }

  text + " };"
}

pub fn member_declaration(member: Member, name: Str, records: [Record]) -> Text {
  match member {
    :single(element) => "{element_prefix(element, records)}{name}"
    :array(element, length) => "{element_prefix(element, records)}{name}[{length}]"
    :bits(field) => "{unsigned_type(field.scalar)} {name}:{field.width}"
    :zero_width(scalar) => "{unsigned_type(scalar)} :0"
  }
}

fn element_prefix(element: Element, records: [Record]) -> Text {
  match element {
    :scalar(:pointer) => "char *"
    :scalar(:word_pointer) => "int *"
    :scalar(scalar) => "{scalar.title} "
    :record(id) => "{records[id].kind.name} {records[id].name} "
  }
}

fn unsigned_type(scalar: Scalar) -> Text {
  if scalar is :int { "unsigned" } else { "unsigned {scalar.title}" }
}
