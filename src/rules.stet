// The choices that a compiler's author had to make, and the answers that we know of.
import ./machine { Scalar, ScalarSize, scalar_count }

// An offset is on a boundary if it's a multiple of it.
pub type Boundary = ScalarSize

// A record's size is left as it is, or rounded up to its strictest member's boundary, or to the
// given one if that's larger.
pub type Tail = unpadded | padded(Boundary)

pub type Choice = alignment(Scalar) | array_boundary | record_boundary | tail

// A set of rules, some of which may be undecided. Code that needs one of those fails with its
// Choice, which is how the solver learns what a layout depends on.
pub data Rules {
  alignments: [Boundary?; scalar_count] = [none; scalar_count],
  array_boundary: Boundary? = none,   // the least boundary of any array
  record_boundary: Boundary? = none,  // the least boundary of a record that's inside another
  tail: Tail? = none,
}

pub fn Rules.alignment(self, scalar: Scalar) -> Boundary {
  @alignments[Int(scalar)] else fail Choice.alignment(scalar)
}
