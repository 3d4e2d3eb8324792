// What a header's types mean for a layout.
import ./catalog { Catalog, Refusal, max_record_size, wrong_keyword }
import ./machine { Machine }
import ./record { BitField, Element, Kind, Length, Member }

// The last two hold the reason why a member can't have them.
pub type Type =
  | element(Element)
  | array(Element, Length)
  | void
  | tagged(Kind, tag: Text)  // It's looked up when it's used, as it may not be defined yet.
  | unsized(reason: Text)    // A pointer to it is still known to be a word pointer.
  | unknown(reason: Text)

// A tag has no meaning until its record's closing brace.
pub data Tag { kind: Kind, meaning: Type? = none }

// All that the headers have declared so far.
pub data Types {
  machine: Machine,
  catalog: Catalog,
  tags: Map<Text, Tag> = Map(),
  typedefs: Map<Text, Type> = Map(),
}

pub fn Types.define_tag(edit self, kind: Kind, name: Str, meaning: Type) {
  edit tag = @tags.get_or_insert(name, Tag { kind })
  if tag.meaning is none {
    tag = Tag { kind, meaning }
  } else if tag.meaning != meaning {
    tag.meaning = :unsized("the tag {name} has two meanings")
  }
}

pub fn Types.define_name(edit self, name: Str, meaning: Type) {
  edit known = @typedefs.get_or_insert(name, meaning)
  if known != meaning { known = :unknown("the type name {name} has two meanings") }
}

fn Types.resolved(self, it: Type) -> Type {
  :tagged(kind, name) = it else return it
  tag = @tags.get(name) else Tag { kind }
  if tag.kind != kind { return :unknown(wrong_keyword(kind, name)) }
  tag.meaning else :unsized("{kind.name} {name} has to be declared before it's used")
}

pub fn Types.pointer_to(edit self, target: Type) -> Type {
  found = @resolved(target)
  if found is :unknown(_) { return found }
  :element(:scalar(@catalog.pointer(found is :void | :element(:scalar(:char)), @machine)))
}

// The length is a number, or the reason why it's unknown.
pub type Count = known(Int) | unknown(reason: Text)

pub fn Types.array_of(self, item: Type, count: Count) -> Type {
  (element, inner) = match @resolved(item) {
    :element(element) => (element, 1)
    :array(element, length) => (element, length)
    :void => return :unsized("a member can't be void")
    other => return other
  }

  longest = max_record_size / inner
  match count {
    :known(length) if 1 <= length <= longest => :array(element, inner * length)
    :known(_) => :unsized("expected a length from 1 to {longest.with_commas()}")
    :unknown(reason) => :unsized(reason)
  }
}

// Fails if a notebook wouldn't take a member of this type.
pub fn Types.member(self, declared: Type) -> Member {
  (element, member) = match @resolved(declared) {
    :element(element) => (element, Member.single(element))
    :array(element, length) => (element, Member.array(element, length))
    :void => fail Refusal { reason: "a member can't be void" }
    :unsized(reason) | :unknown(reason) => fail Refusal { reason }
    :tagged(_, _) => panic("a tag never means another tag")
  }

  if element is :scalar(scalar) and not @machine.has(scalar) {
    fail Refusal { reason: "the notebook doesn't give `sizeof {scalar.title}`" }
  }

  member
}

pub fn Types.bit_field(self, declared: Type, count: Count, is_named: Bool) -> Member {
  not_integer = Refusal { reason: "a bit field needs an integer type" }
  :single(:scalar(scalar)) = @member(declared) else fail not_integer
  if not scalar.is_integer { fail not_integer }

  widest = @machine.bits_in(scalar)
  match count {
    :known(0) if not is_named => :zero_width(scalar)
    :known(width) if 1 <= width <= widest => :bits(BitField { scalar, width, is_named })
    :known(_) => fail Refusal { reason: "expected a width from {Int(is_named)} to {widest}" }
    :unknown(reason) => fail Refusal { reason }
  }
}
