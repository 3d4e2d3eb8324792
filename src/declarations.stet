// Reads the declarations of records in a notebook, and those that `predict` is given.
import scan { Scanner }
import ./catalog { Catalog, Checked, Draft, wrong_keyword }
import ./keywords { word_chars }
import ./machine { Machine }
import ./members { Count, Type }
import ./record { Kind, Member, RecordId }
import ./scanning {
  eat_keyword, peek_token, read_decimal, read_kind, read_name, read_spelling, scanner, token_offset,
  with_lf_endings,
}

// Reads a text that has only declarations, and returns each of their records once.
pub fn read_all(edit catalog: Catalog, text: Str, machine: Machine) -> List<RecordId> {
  source = with_lf_endings(text)
  var input = scanner(source), ids = Set<RecordId>()
  while peek_token(edit input) is not none { ids.add(read_one(edit catalog, edit input, machine)) }
  ids.keys()
}

// Reads `struct name { … };` or `union name { … };`, and adds it unless it repeats an earlier
// declaration.
pub fn read_one(edit catalog: Catalog, edit input: Scanner, machine: Machine) -> RecordId {
  kind = read_kind(edit input) else fail input.error("expected `struct` or `union`")
  at = token_offset(edit input)
  name = read_name(edit input)
  check_field_names(input)
  if catalog.find(name) is some(id) {
    // A body that can't be read isn't a repeat either.
    is_repeat = (read_body(edit catalog, edit input, kind, name, at, machine).record
        == catalog.records[id]) catch _ {
      false
    }

    if not is_repeat {
      fail input.error_at(at, "there's already a record called {name}")
    }

    return id
  }

  checked = read_body(edit catalog, edit input, kind, name, at, machine)
  catalog.add_by_name(checked)
}

// Looks ahead through a record's body for a bit field that may be called `signed` or the like. That
// is reported before any other mistake in the record, even an earlier one or a differing repeat,
// so it can't wait until its member is read.
fn check_field_names(take input: Scanner) {
  if not input.eat_token("\{") { return }
  var may_be_name = false
  while peek_token(edit input) is some(first) and first != '}' {
    at = input.offset()
    word = input.eat_while(word_chars)
    if word.is_empty() {
      _ = input.next()
    } else if may_be_name and peek_token(edit input) == ':' {
      members.check_field_name(word) catch e { fail input.error_at(at, e.reason) }
    }

    may_be_name = first == ',' or not word.is_empty()
  }
}

// Reads the `{ … };` after the name at `at`.
fn read_body(
  edit catalog: Catalog,
  edit input: Scanner,
  kind: Kind,
  name: Str,
  at: Size,
  machine: Machine,
) -> Checked {
  var draft = Draft.new(kind, name) catch e { fail input.error_at(at, e.reason) }
  input.expect_token("\{")
  while not input.eat_token("}") {
    base = read_base(catalog, edit input, kind, name)
    loop {
      member_at = token_offset(edit input)
      (member_name, member) = read_member(edit catalog, edit input, base, machine)
      draft.add(member_name, member, catalog) catch e { fail input.error_at(member_at, e.reason) }
      if not input.eat_token(",") { break }
    }

    input.expect_token(";")
  }

  input.expect_token(";")
  draft.finish() catch e { fail input.error_at(at, e.reason) }
}

// Reads the type of some members of the record `outer`.
fn read_base(catalog: Catalog, edit input: Scanner, outer_kind: Kind, outer: Str) -> Type {
  skip_qualifiers(edit input)
  at = token_offset(edit input)
  if read_kind(edit input) is some(kind) {
    name = read_name(edit input)
    if name == outer and kind != outer_kind { fail input.error_at(at, wrong_keyword(kind, name)) }
    id = catalog.find(name) else return :tagged(kind, name)
    if catalog.records[id].kind == kind { return :element(:record(id)) }

    // A repeat is read as its first copy was, before the later records were declared.
    if catalog.find(outer) is some(first) and first < id { return :tagged(kind, name) }
    fail input.error_at(at, wrong_keyword(kind, name))
  }

  read_spelling(edit input).basic_type()
    else fail input.error_at(at, "expected a basic type or a struct")
}

// Reads what follows the type: `name`, `*name`, `name[2][3]`, `name : 3` or `: 3`.
fn read_member(
  edit catalog: Catalog,
  edit input: Scanner,
  base: Type,
  machine: Machine,
) -> (Text, Member) {
  at = token_offset(edit input)
  var declared = base
  skip_qualifiers(edit input)
  while input.eat_token("*") {
    declared = declared.pointer(edit catalog, machine)
    skip_qualifiers(edit input)
  }

  // A wrong type is reported before anything that follows it.
  plain = declared.member(machine, :notebook) catch e { fail input.error_at(at, e.reason) }
  name = if peek_token(edit input) == ':' { "" } else { read_name(edit input) }
  if input.eat_token(":") {
    return (name, read_bit_field(edit input, plain, name != "", machine))
  }

  if peek_token(edit input) != '[' { return (name, plain) }

  array = read_dimensions(edit input, declared)
  (name, array.member(machine, :notebook) catch e { fail input.error_at(at, e.reason) })
}

fn read_dimensions(edit input: Scanner, take declared: Type) -> Type {
  while input.eat_token("[") {
    (at, length) = read_count(edit input)
    declared = declared.repeated(length) catch e { fail input.error_at(at, e.reason) }
    input.expect_token("]")
  }

  declared
}

fn read_bit_field(edit input: Scanner, plain: Member, is_named: Bool, machine: Machine) -> Member {
  scalar = members.field_type(plain) catch e { fail input.error(e.reason) }
  (at, width) = read_count(edit input)
  members.bit_field(scalar, width, is_named, machine, :notebook) catch e {
    fail input.error_at(at, e.reason)
  }
}

// Reads a length or a width, and returns it after its offset.
fn read_count(edit input: Scanner) -> (Size, Count) {
  at = token_offset(edit input)
  (at, if read_decimal(edit input) is some(number) { :known(number) } else { :not_a_number })
}

fn skip_qualifiers(edit input: Scanner) {
  while eat_keyword(edit input, "const") or eat_keyword(edit input, "volatile") {}
}
