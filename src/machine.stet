// What's known of the machine before any rule is inferred: how large its basic types are.

// Sizes, offsets and boundaries are all counted in chars, which needn't have eight bits.
pub const max_scalar_size = 32
pub const max_char_bits = 64

pub type ScalarSize = Int where 1 <= it <= max_scalar_size
pub type CharBits = Int where 1 <= it <= max_char_bits

// A machine only has `word_pointer` if `int *` and `char *` differ in size. Then `pointer` is just
// a pointer to void or to a char. Otherwise it's every pointer.
pub table Scalar | title: Str     | is_integer: Bool {
  char           | "char"         | true
  short          | "short"        | true
  int            | "int"          | true
  long           | "long"         | true
  long_long      | "long long"    | true
  float          | "float"        | false
  double         | "double"       | false
  long_double    | "long double"  | false
  pointer        | "pointer"      | false
  word_pointer   | "word pointer" | false
}

pub type Integer = Scalar where it.is_integer

pub const scalar_count = Scalar.all.size

// A type has no size if the compiler lacks it, or nobody has measured it yet.
pub data Machine { char_bits: CharBits, sizes: [ScalarSize?; scalar_count] }

pub fn Machine.new(char_bits: CharBits, sizes: [(Scalar, ScalarSize)]) -> Machine {
  var machine = Machine { char_bits, sizes: [none; scalar_count] }
  machine.sizes[Int(Scalar.char)] = 1
  for (scalar, size) in sizes { machine.sizes[Int(scalar)] = size }
  machine
}

pub fn Machine.has(self, scalar: Scalar) -> Bool { @sizes[Int(scalar)] is not none }

pub fn Machine.scalars(self) -> List<Scalar> { Scalar.all.filter(scalar => @has(scalar)) }

pub fn Machine.size_of(self, scalar: Scalar) -> ScalarSize {
  @sizes[Int(scalar)] else panic("a type is only used once its size is known")
}

pub fn Machine.bits_in(self, scalar: Scalar) -> Int { @size_of(scalar) * @char_bits }
