// The choices that a compiler's author had to make, and the answers that we know of.
import ./machine { Integer, Scalar, ScalarSize, max_scalar_size, scalar_count }

// An offset is on a boundary if it's a multiple of it.
pub type Boundary = ScalarSize

// The solver copies Rules at every step, so they keep each alignment in a byte.
pub type SmallBoundary = u8 where 1 <= it <= max_scalar_size

// A record's size is left as it is, or rounded up to its strictest member's boundary, or to the
// given one if that's larger.
pub type Tail = unpadded | padded(Boundary)

// How bit fields are packed into storage units.
pub type Packing =
  | tight     // at the next free bit, whatever it crosses
  | shared    // at the next free bit, if it fits in an aligned unit there, which others may share
  | opened    // a run starts a new unit, and ordinary members may use the chars that it leaves
  | whole     // a run takes whole units
  | mirrored  // as whole, but each unit is filled from its last char

// The type of a bit field's storage unit.
pub type Unit =
  | declared
  | declared_apart  // and a new unit starts whenever its size changes
  | fixed(Integer)  // unless the field is too wide for it

// Which bits of a char are used first.
pub type BitOrder = low_first | high_first

// When a field such as `int : 0` moves on to its unit's next boundary.
pub type ZeroWidth = always | after_bits | ignored

// Which bit fields give the record their unit's boundary, as an ordinary member would.
pub type Aligning = named | all_fields | no_fields

pub type Choice =
  | alignment(Scalar)
  | array_boundary
  | record_boundary
  | tail
  | packing
  | unit
  | bit_order
  | zero_width
  | aligning

// A set of rules, some of which may be undecided. Code that needs one of those fails with its
// Choice, which is how the solver learns what a layout depends on.
pub data Rules {
  alignments: [SmallBoundary?; scalar_count] = [none; scalar_count],
  array_boundary: Boundary? = none,   // the least boundary of any array
  record_boundary: Boundary? = none,  // the least boundary of a record that's inside another
  tail: Tail? = none,
  packing: Packing? = none,
  unit: Unit? = none,
  bit_order: BitOrder? = none,
  zero_width: ZeroWidth? = none,
  aligning: Aligning? = none,
}

pub fn Rules.alignment(self, scalar: Scalar) -> Boundary {
  @alignments[Int(scalar)] else fail Choice.alignment(scalar)
}

// Whether these rules make every choice that `partial` does, and in the same way.
pub spec fn Rules.extends(self, partial: Rules) -> Bool {
  (every i in 0..scalar_count {
    partial.alignments[i] is none or partial.alignments[i] == @alignments[i]
  })
    and (partial.array_boundary is none or partial.array_boundary == @array_boundary)
    and (partial.record_boundary is none or partial.record_boundary == @record_boundary)
    and (partial.tail is none or partial.tail == @tail)
    and (partial.packing is none or partial.packing == @packing)
    and (partial.unit is none or partial.unit == @unit)
    and (partial.bit_order is none or partial.bit_order == @bit_order)
    and (partial.zero_width is none or partial.zero_width == @zero_width)
    and (partial.aligning is none or partial.aligning == @aligning)
}

// One way to make a Choice.
pub type Answer =
  | alignment(Scalar, Boundary)
  | array_boundary(Boundary)
  | record_boundary(Boundary)
  | tail(Tail)
  | packing(Packing)
  | unit(Unit)
  | bit_order(BitOrder)
  | zero_width(ZeroWidth)
  | aligning(Aligning)

pub fn Answer.choice(self) -> Choice {
  match self {
    :alignment(scalar, _) => :alignment(scalar)
    :array_boundary(_) => :array_boundary
    :record_boundary(_) => :record_boundary
    :tail(_) => :tail
    :packing(_) => :packing
    :unit(_) => :unit
    :bit_order(_) => :bit_order
    :zero_width(_) => :zero_width
    :aligning(_) => :aligning
  }
}

// How these rules make a choice, if they do.
pub spec fn Rules.answer_to(self, choice: Choice) -> Answer? {
  match choice {
    :alignment(scalar) => Answer.alignment(scalar, try @alignments[Int(scalar)])
    :array_boundary => Answer.array_boundary(try @array_boundary)
    :record_boundary => Answer.record_boundary(try @record_boundary)
    :tail => Answer.tail(try @tail)
    :packing => Answer.packing(try @packing)
    :unit => Answer.unit(try @unit)
    :bit_order => Answer.bit_order(try @bit_order)
    :zero_width => Answer.zero_width(try @zero_width)
    :aligning => Answer.aligning(try @aligning)
  }
}

pub fn Rules.adopt(edit self, answer: Answer) {
  claim every choice: Choice {
    @answer_to(choice)
      == if choice == answer.choice() { answer } else { (old self).answer_to(choice) }
  }

  claim every fuller: Rules {
    if fuller.extends(old self) and fuller.answer_to(answer.choice()) == answer {
      fuller.extends(self)
    }
  }

  match answer {
    :alignment(scalar, boundary) => @alignments[Int(scalar)] = u8(boundary)
    :array_boundary(boundary) => @array_boundary = boundary
    :record_boundary(boundary) => @record_boundary = boundary
    :tail(tail) => @tail = tail
    :packing(packing) => @packing = packing
    :unit(unit) => @unit = unit
    :bit_order(order) => @bit_order = order
    :zero_width(when) => @zero_width = when
    :aligning(which) => @aligning = which
  }
}
