// Declarations of records, as C's `struct` and `union` make them.
import ./machine { Integer, Scalar, max_char_bits, max_scalar_size }

// A record's position in its list of declarations. It can only hold records that come before it.
pub type RecordId = Size

pub type Length = Int where it >= 1
pub type Element = scalar(Scalar) | record(RecordId)

pub type Width = Int where 1 <= it <= max_scalar_size * max_char_bits

// A bit field is never wider than its type. One with no name is only padding.
pub data BitField { scalar: Integer, width: Width, is_named: Bool }

pub type Member = single(Element) | array(Element, Length) | bits(BitField) | zero_width(Integer)

// Returns the record that this member holds, alone or in an array.
pub fn Member.inner(self) -> RecordId? {
  match self {
    :single(:record(id)) | :array(:record(id), _) => id
    else => none
  }
}

pub fn Member.is_named(self) -> Bool {
  match self {
    :single(_) | :array(_, _) => true
    :bits(field) => field.is_named
    :zero_width(_) => false
  }
}

pub fn Member.is_bit_field(self) -> Bool { self is :bits(_) | :zero_width(_) }

// Each case's name is its keyword in C.
pub type Kind = struct | union

// A member with no name has an empty text in `names`.
pub data Record { kind: Kind = :struct, name: Text, members: List<Member>, names: List<Text> }
  where members.size == names.size
    and (kind is :struct or every member in members { not member.is_bit_field() })

// A record to predict, and the name to print it under, such as `tab[0]`. That isn't the record's
// own name, since `tab[6]` and `tab[2][3]` have to stay the same in a repeated declaration.
pub data Listed { id: RecordId, name: Text }

// Whether some of the records include every record that they hold.
pub spec fn is_closed(records: [Record], ids: [RecordId]) -> Bool {
  every id in ids {
    id < records.size and every member in records[id].members {
      if member.inner() is some(inner) { ids.has(inner) }
    }
  }
}
