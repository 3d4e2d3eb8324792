// The rules for a member: which types, lengths and widths it may have. Both readers of C go by
// these, and each adds where in its text a refusal is.
import ./catalog { Catalog, Refusal, max_record_size }
import ./machine { Integer, Machine }
import ./record { BitField, Element, Kind, Length, Member }

// A member can only have the first two. Only a header has the last two, which hold the reason.
pub type Type =
  | element(Element)
  | array(Element, Length)
  | void
  | tagged(Kind, tag: Text)  // a record that's only known by its tag so far
  | unsized(reason: Text)    // A pointer to it is still known to be a word pointer.
  | unknown(reason: Text)

// A length or a width as it was read. Only a header's expressions can be unknown.
pub type Count = known(Int) | not_a_number | unknown(reason: Text)

// Where a member is declared. It only changes how two of the refusals are worded.
pub type Origin = notebook | header

pub fn Type.pointer(self, edit catalog: Catalog, machine: Machine) -> Type {
  if self is :unknown(_) { return self }
  :element(:scalar(catalog.pointer(self is :void | :element(:scalar(:char)), machine)))
}

// An array of arrays is one long array.
pub fn Type.repeated(self, count: Count) -> Type {
  (element, inner) = @items()
  longest = max_record_size / inner
  match count {
    :known(length) if 1 <= length <= longest => :array(element, inner * length)
    :known(_) | :not_a_number => fail Refusal {
      reason: "expected a length from 1 to {longest.with_commas()}",
    }
    :unknown(reason) => fail Refusal { reason }
  }
}

pub fn Type.member(self, machine: Machine, origin: Origin) -> Member {
  (element, length) = @items()
  if element is :scalar(scalar) and not machine.has(scalar) {
    reason = match origin {
      :notebook => "give `sizeof {scalar.title}` before using that type"
      :header => "the notebook doesn't give `sizeof {scalar.title}`"
    }

    fail Refusal { reason }
  }

  if self is :array(_, _) { :array(element, length) } else { :single(element) }
}

// Returns what a value of this type is made of, and how many of those it has.
fn Type.items(self) -> (Element, Length) {
  match self {
    :element(element) => (element, 1)
    :array(element, length) => (element, length)
    :void => fail Refusal { reason: "a member can't be void" }
    :tagged(kind, tag) => fail Refusal {
      reason: "{kind.name} {tag} has to be declared before it's used",
    }
    :unsized(reason) | :unknown(reason) => fail Refusal { reason }
  }
}

// Takes the word in the place of a bit field's name: just before its colon, and after another word
// or a comma. These three were ordinary names before ANSI C and have been parts of a type since,
// and there's no telling which C was meant.
pub fn check_field_name(word: Str) {
  if word is "signed" | "const" | "volatile" {
    fail Refusal { reason: "`{word}` may be this bit field's name, or a part of its type" }
  }
}

// Returns a bit field's type, given what the member would be without its width.
pub fn field_type(plain: Member) -> Integer {
  if plain is :single(:scalar(scalar)) and scalar.is_integer { return scalar }
  fail Refusal { reason: "a bit field needs an integer type" }
}

pub fn bit_field(
  scalar: Integer,
  count: Count,
  is_named: Bool,
  machine: Machine,
  origin: Origin,
) -> Member {
  widest = machine.bits_in(scalar)
  match count {
    :known(0) if not is_named => :zero_width(scalar)
    :known(width) if 1 <= width <= widest => :bits(BitField { scalar, width, is_named })
    :known(_) | :not_a_number => {
      shown = match origin {
        :notebook => widest.with_commas()
        :header => "{widest}"
      }

      fail Refusal { reason: "expected a width from {Int(is_named)} to {shown}" }
    }
    :unknown(reason) => fail Refusal { reason }
  }
}
