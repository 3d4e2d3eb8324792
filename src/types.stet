// The tags and typedef names that headers declare. A tag is looked up each time that it's used, as
// its record may have been defined since.
import ./catalog { Catalog, wrong_keyword }
import ./machine { Machine }
import ./members { Count, Type }
import ./record { Kind, Member }

// A tag has no meaning until its record's closing brace.
pub data Tag { kind: Kind, meaning: Type? = none }

// All that the headers have declared so far.
pub data Types {
  machine: Machine,
  catalog: Catalog,
  tags: Map<Text, Tag> = Map(),
  typedefs: Map<Text, Type> = Map(),
}

pub fn Types.define_tag(edit self, kind: Kind, name: Str, meaning: Type) {
  edit tag = @tags.get_or_insert(name, Tag { kind })
  if tag.meaning is none {
    tag = Tag { kind, meaning }
  } else if tag.meaning != meaning {
    tag.meaning = :unsized("the tag {name} has two meanings")
  }
}

pub fn Types.define_name(edit self, name: Str, meaning: Type) {
  edit known = @typedefs.get_or_insert(name, meaning)
  if known != meaning { known = :unknown("the type name {name} has two meanings") }
}

fn Types.resolved(self, it: Type) -> Type {
  :tagged(kind, name) = it else return it
  tag = @tags.get(name) else Tag { kind }
  if tag.kind != kind { return :unknown(wrong_keyword(kind, name)) }
  tag.meaning else it
}

pub fn Types.pointer_to(edit self, target: Type) -> Type {
  @resolved(target).pointer(edit @catalog, @machine)
}

// An array that a member couldn't be is still a type, which can be named or pointed to.
pub fn Types.array_of(self, item: Type, count: Count) -> Type {
  found = @resolved(item)
  if found is :unknown(_) { return found }
  found.repeated(count) catch e { Type.unsized(e.reason) }
}

pub fn Types.member(self, declared: Type) -> Member {
  @resolved(declared).member(@machine, :header)
}
