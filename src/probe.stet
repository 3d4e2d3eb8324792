// The C programs to run on the machine. Each prints lines that go into the notebook as they are.
// They keep to what both a compiler of the 1970s and one of today will take.
import ./notebook { Quantity }
import ./record { Record }
import ./writer { declaration }

pub const sizes_program = """
  /* Prints the first lines of a notebook. Delete any type that the compiler lacks. */
  #include <stdio.h>

  int main()
  \{
      char c;
      int bits;

      bits = 0;
      for (c = 1; c != 0; c = c << 1) bits++;
      printf("CHAR_BIT = %d\\n", bits);
      printf("sizeof short = %d\\n", (int) sizeof(short));
      printf("sizeof int = %d\\n", (int) sizeof(int));
      printf("sizeof long = %d\\n", (int) sizeof(long));
      printf("sizeof float = %d\\n", (int) sizeof(float));
      printf("sizeof double = %d\\n", (int) sizeof(double));
      printf("sizeof pointer = %d\\n", (int) sizeof(char *));
      printf("sizeof word pointer = %d\\n", (int) sizeof(int *));
  #ifdef NEWER_TYPES
      printf("sizeof long long = %d\\n", (int) sizeof(long long));
      printf("sizeof long double = %d\\n", (int) sizeof(long double));
  #endif
      return 0;
  }

  """

// A function with no parameters is written the same way in every version of C.
const show_bit = """

  /* Prints where the one bit that's set in v is. */
  int show()
  \{
      char *p;
      int at, bit;

      p = (char *) &v;
      for (at = 0; p[at] == 0; at++) ;
      for (bit = 0; ((p[at] >> bit) & 1) == 0; bit++) ;
      printf("%d bit %d\\n", at, bit);
      return 0;
  }

  """

// Returns a program that prints these declarations, and all that can be measured of the last.
pub fn measuring_program(records: [Record]) -> Text {
  record = records[records.size - 1]
  var text = "/* Add what this prints to the notebook. */\n#include <stdio.h>\n\n"
  for each in records { text.add("{declaration(each, records)}\n") }
  text.add("struct {record.name} v;\n")
  if record.members.any(member => member is :bits(_) and member.is_named()) { text.add(show_bit) }

  text.add("\nint main()\n\{\n")
  for each in records {
    text.add("    printf(\"{declaration(each, records)}\\n\");\n")
  }

  for index, member in record.members {
    if not member.is_named() { continue }
    label = Quantity.position(index).label(record.name, record)
    place = "v.{record.names[index]}"
    if member is :bits(_) {
      text.add("    printf(\"{label} = \"); {place} = 1; show(); {place} = 0;\n")
    } else {
      address = if member is :array(_, _) { copy place } else { "&{place}" }
      text.add("    printf(\"{label} = %d\\n\", (int) ((char *) {address} - (char *) &v));\n")
    }
  }

  label = Quantity.size.label(record.name, record)
  text + "    printf(\"{label} = %d\\n\", (int) sizeof(v));\n    return 0;\n}\n"
}
