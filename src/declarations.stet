// Reads the C declarations of records.
import scan { Scanner }
import ./keywords { scalar_named, word_chars }
import ./machine { Machine, Scalar, max_scalar_size }
import ./record { BitField, Element, Kind, Member, Record, RecordId }
import ./scanning {
  eat_keyword, read_kind, read_name, read_number, read_type_words, scanner, token_offset,
  with_lf_endings,
}

// No record may be able to exceed this many chars, so that its bits can be counted in an Int.
pub const max_record_size = 1 << 40

// The records that have been declared, in order.
pub type Catalog {
  pub readonly records: List<Record>,
  ids: Map<Text, RecordId>,
  largest_sizes: List<Int>,  // for each record, a size that it can't exceed under any rules

  // Whether a word pointer has been read as a `pointer`, as it had no size of its own.
  pub readonly assumes_one_pointer: Bool = false,
}

// The type at the start of a declaration. Only a pointer can be made from the last two.
type Base = element(Element) | void | undeclared(Kind, name: Text)

// Why a notebook wouldn't take a record.
pub data Refusal { reason: Text }

// A record whose members are still being read.
pub type Draft {
  kind: Kind,
  name: Text,
  members: List<Member> = [],
  names: List<Text> = [],
  taken: Set<Text> = Set(),
  largest: Int = 0,  // a size that it can't exceed under any rules
}

// A record that a notebook would take. Only a Draft can make one.
pub type Checked { pub readonly record: Record, largest: Int }

pub fn Draft.new(kind: Kind, name: Str) -> Draft {
  if name == "pointer" {
    fail Refusal { reason: "`pointer` is the name of a basic type here" }
  }

  Draft { kind, name }
}

// The catalog has any record that the member holds.
pub fn Draft.add(edit self, take name: Text, member: Member, catalog: Catalog) {
  if @taken.has(name) {
    fail Refusal { reason: "{@name} already has a member {name}" }
  }

  if @kind is :union and member.is_bit_field() {
    fail Refusal { reason: "a bit field can't be directly in a union" }
  }

  // Padding before the member and at the end of the record each take less than a scalar.
  largest = catalog.largest_size(member) + @largest + 2 * max_scalar_size
  if largest > max_record_size { fail Refusal { reason: "{@name} is too large" } }
  @largest = Int(largest)
  if member.is_named() { @taken.add(name) }
  @members.push(member)
  @names.push(name)
}

pub fn Draft.finish(take self) -> Checked {
  Draft { kind, name, members, names, taken, largest } = take self
  if taken.is_empty() { fail Refusal { reason: "{name} has no member with a name" } }

  // allow(slow-guard): a union's members are looked over once more, which costs less than reading them.
  Checked { record: Record { kind, name, members, names }, largest }
}

pub fn Catalog.new() -> Catalog { Catalog { records: [], ids: Map(), largest_sizes: [] } }

pub fn Catalog.find(self, name: Str) -> RecordId? { @ids.get(name) }

// Reads a text that has only declarations, and returns each of their records once.
pub fn Catalog.read_all(edit self, text: Str, machine: Machine) -> List<RecordId> {
  source = with_lf_endings(text)
  var input = scanner(source), ids = Set<RecordId>()
  while input.skip_to_token() is not none { ids.add(@read(edit input, machine)) }
  ids.keys()
}

// Reads `struct name { … };` or `union name { … };`, and adds it unless it repeats an earlier
// declaration.
pub fn Catalog.read(edit self, edit input: Scanner, machine: Machine) -> RecordId {
  kind = read_kind(edit input) else fail input.error("expected `struct` or `union`")
  at = token_offset(edit input)
  name = read_name(edit input)
  body = input
  id = @read_new_or_repeat(edit input, kind, name, at, machine) catch e {
    check_bit_fields(body)
    fail e
  }

  // A record that was taken can only have lost a name if it has a field with none.
  if not @records[id].members.all(it => it.is_named()) { check_bit_fields(body) }
  id
}

fn Catalog.read_new_or_repeat(
  edit self,
  edit input: Scanner,
  kind: Kind,
  name: Str,
  at: Size,
  machine: Machine,
) -> RecordId {
  if @find(name) is some(id) {
    // A body that can't be read isn't a repeat either.
    is_repeat = (@read_body(edit input, kind, name, at, machine).record == @records[id]) catch _ {
      false
    }

    if not is_repeat {
      fail input.error_at(at, "there's already a record called {name}")
    }

    return id
  }

  checked = @read_body(edit input, kind, name, at, machine)
  id = @add(checked)
  @ids[name] = id
  id
}

// Adds a record, without letting it be found by its name.
pub fn Catalog.add(edit self, take checked: Checked) -> RecordId {
  @largest_sizes.push(checked.largest)
  @records.push(take checked.record)
  @records.size - 1
}

// Reads the `{ … };` after the name at `at`.
fn Catalog.read_body(
  edit self,
  edit input: Scanner,
  kind: Kind,
  name: Str,
  at: Size,
  machine: Machine,
) -> Checked {
  var draft = Draft.new(kind, name) catch e { fail input.error_at(at, e.reason) }
  input.expect_token("\{")
  while not input.eat_token("}") {
    base = @read_base(edit input, kind, name)
    loop {
      member_at = token_offset(edit input)
      (member_name, member) = @read_member(edit input, base, machine)
      draft.add(member_name, member, self) catch e { fail input.error_at(member_at, e.reason) }
      if not input.eat_token(",") { break }
    }

    input.expect_token(";")
  }

  input.expect_token(";")
  draft.finish() catch e { fail input.error_at(at, e.reason) }
}

// Takes the word before a bit field's colon, unless that's the first of its declaration. These
// three were ordinary names before ANSI C, and there's no telling which C was meant.
pub fn check_word_before_colon(word: Str) {
  if word is "signed" | "const" | "volatile" {
    fail Refusal { reason: "`{word}` may be this bit field's name, or a part of its type" }
  }
}

// Looks through a record's body for such a word, which `read_body` would take as part of a type.
fn check_bit_fields(take input: Scanner) {
  if not input.eat_token("\{") { return }
  var may_be_name = false
  while input.skip_to_token() is some(first) and first != '}' {
    at = input.offset()
    word = input.eat_word(word_chars)
    if word.is_empty() {
      _ = input.next()
    } else if may_be_name and input.skip_to_token() == ':' {
      check_word_before_colon(word) catch e { fail input.error_at(at, e.reason) }
    }

    may_be_name = first == ',' or not word.is_empty()
  }
}

fn Catalog.largest_size(self, member: Member) -> i128 {
  each = member.inner().map(id => @largest_sizes[id]) else max_scalar_size
  if member is :array(_, length) { i128(each) * length } else { i128(each) }
}

// Reads the type of some members of the record `outer`.
fn Catalog.read_base(self, edit input: Scanner, outer_kind: Kind, outer: Str) -> Base {
  skip_qualifiers(edit input)
  at = token_offset(edit input)
  if read_kind(edit input) is some(kind) {
    name = read_name(edit input)
    if name == outer and kind != outer_kind { fail input.error_at(at, wrong_keyword(kind, name)) }
    id = @find(name) else return :undeclared(kind, name)
    if @records[id].kind == kind { return :element(:record(id)) }

    // A repeat is read as its first copy was, before the later records were declared.
    if @find(outer) is some(first) and first < id { return :undeclared(kind, name) }
    fail input.error_at(at, wrong_keyword(kind, name))
  }

  words = read_type_words(edit input)
  if words == "void" { return :void }
  :element(
    :scalar(scalar_named(words) else fail input.error_at(at, "expected a basic type or a struct"))
  )
}

// Reads what follows the type: `name`, `*name`, `name[2][3]`, `name : 3` or `: 3`.
fn Catalog.read_member(
  edit self,
  edit input: Scanner,
  base: Base,
  machine: Machine,
) -> (Text, Member) {
  at = token_offset(edit input)
  var pointed = base
  skip_qualifiers(edit input)
  while input.eat_token("*") {
    is_to_chars = pointed is :void | :element(:scalar(:char))
    pointed = :element(:scalar(@pointer(is_to_chars, machine)))
    skip_qualifiers(edit input)
  }

  element = match pointed {
    :element(element) => element
    :void => fail input.error_at(at, "a member can't be void")
    :undeclared(kind, name) =>
      fail input.error_at(at, "{kind.name} {name} has to be declared before it's used")
  }

  if element is :scalar(scalar) and not machine.has(scalar) {
    fail input.error_at(at, "give `sizeof {scalar.title}` before using that type")
  }

  name = if input.skip_to_token() == ':' { "" } else { read_name(edit input) }
  if input.eat_token(":") {
    return (name, read_bit_field(edit input, element, name != "", machine))
  }

  if input.skip_to_token() != '[' { return (name, :single(element)) }

  var length = 1
  while input.eat_token("[") {
    factor = read_number(edit input, "a length", 1, max_record_size / length)
    length *= factor
    input.expect_token("]")
  }

  (name, :array(element, length))
}

// Returns the type of a pointer to void or a char, or else of any other pointer.
pub fn Catalog.pointer(edit self, is_to_chars: Bool, machine: Machine) -> Scalar {
  if is_to_chars { return :pointer }
  if machine.has(:word_pointer) { return :word_pointer }
  @assumes_one_pointer = true
  :pointer
}

fn read_bit_field(
  edit input: Scanner,
  element: Element,
  is_named: Bool,
  machine: Machine,
) -> Member {
  :scalar(scalar) = element else fail input.error("a bit field needs an integer type")
  if not scalar.is_integer { fail input.error("a bit field needs an integer type") }
  width = read_number(edit input, "a width", Int(is_named), machine.bits_in(scalar))
  if width == 0 { :zero_width(scalar) } else { :bits(BitField { scalar, width, is_named }) }
}

pub fn wrong_keyword(used: Kind, name: Str) -> Text { "{name} wasn't declared as a {used.name}" }

fn skip_qualifiers(edit input: Scanner) {
  while eat_keyword(edit input, "const") or eat_keyword(edit input, "volatile") {}
}
