// The records that a notebook or some headers declare, and the rules for a record as a whole.
import ./machine { Machine, Scalar, max_scalar_size }
import ./record { Kind, Member, Record, RecordId }

// No record may be able to exceed this many chars, so that its bits can be counted in an Int.
pub const max_record_size = 1 << 40

// The records that have been declared, in order.
pub type Catalog {
  pub readonly records: List<Record>,
  ids: Map<Text, RecordId>,
  largest_sizes: List<Int>,  // for each record, a size that it can't exceed under any rules

  // Whether a word pointer has been read as a `pointer`, as it had no size of its own.
  pub readonly assumes_one_pointer: Bool = false,
}

// Why a notebook wouldn't take a record.
pub data Refusal { reason: Text }

// A record whose members are still being read.
pub type Draft {
  kind: Kind,
  name: Text,
  members: List<Member> = [],
  names: List<Text> = [],
  taken: Set<Text> = Set(),
  largest: Int = 0,  // a size that it can't exceed under any rules
}

// A record that a notebook would take. Only a Draft can make one.
pub type Checked { pub readonly record: Record, largest: Int }

pub fn Draft.new(kind: Kind, name: Str) -> Draft {
  if name == "pointer" {
    fail Refusal { reason: "`pointer` is the name of a basic type here" }
  }

  Draft { kind, name }
}

// The catalog has any record that the member holds.
pub fn Draft.add(edit self, take name: Text, member: Member, catalog: Catalog) {
  if @taken.has(name) {
    fail Refusal { reason: "{@name} already has a member {name}" }
  }

  if @kind is :union and member.is_bit_field() {
    fail Refusal { reason: "a bit field can't be directly in a union" }
  }

  // Padding before the member and at the end of the record each take less than a scalar.
  largest = catalog.largest_size(member) + @largest + 2 * max_scalar_size
  if largest > max_record_size { fail Refusal { reason: "{@name} is too large" } }
  @largest = Int(largest)
  if member.is_named() { @taken.add(name) }
  @members.push(member)
  @names.push(name)
}

pub fn Draft.finish(take self) -> Checked {
  Draft { kind, name, members, names, taken, largest } = take self
  if taken.is_empty() { fail Refusal { reason: "{name} has no member with a name" } }

  // allow(slow-guard): a union's members are looked over once more, which costs less than reading them.
  Checked { record: Record { kind, name, members, names }, largest }
}

pub fn Catalog.new() -> Catalog { Catalog { records: [], ids: Map(), largest_sizes: [] } }

pub fn Catalog.find(self, name: Str) -> RecordId? { @ids.get(name) }

// Adds a record, without letting it be found by its name.
pub fn Catalog.add(edit self, take checked: Checked) -> RecordId {
  @largest_sizes.push(checked.largest)
  @records.push(take checked.record)
  @records.size - 1
}

pub fn Catalog.add_by_name(edit self, take checked: Checked) -> RecordId {
  name = copy checked.record.name
  id = @add(checked)
  @ids[name] = id
  id
}

fn Catalog.largest_size(self, member: Member) -> i128 {
  each = member.inner().map(id => @largest_sizes[id]) else max_scalar_size
  if member is :array(_, length) { i128(each) * length } else { i128(each) }
}

// Returns the type of a pointer to void or a char, or else of any other pointer.
pub fn Catalog.pointer(edit self, is_to_chars: Bool, machine: Machine) -> Scalar {
  if is_to_chars { return :pointer }
  if machine.has(:word_pointer) { return :word_pointer }
  @assumes_one_pointer = true
  :pointer
}

pub fn wrong_keyword(used: Kind, name: Str) -> Text { "{name} wasn't declared as a {used.name}" }
