// Declarations of records, as C's `struct` makes them.
import ./machine { Scalar }

// A record's position in its list of declarations. It can only hold records that come before it.
pub type RecordId = Size

pub type Length = Int where it >= 1
pub type Element = scalar(Scalar) | record(RecordId)

pub type Member = single(Element) | array(Element, Length)

// Returns the record that this member holds, alone or in an array.
pub fn Member.inner(self) -> RecordId? {
  match self {
    :single(:record(id)) | :array(:record(id), _) => id
    else => none
  }
}
