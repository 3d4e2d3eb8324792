// These tests need no C compiler. test/real_compiler.py runs the programs on one, where it can.
import random
import ./model
import ./notebook

test "the first program measures both kinds of pointer, one after the other" {
  expect sizes_program.contains(
    `    printf("sizeof pointer = %d\n", (int) sizeof(char *));`
      + "\n"
      + `    printf("sizeof word pointer = %d\n", (int) sizeof(int *));`
  )
}

test "a program measures bit fields, arrays and inner records" {
  book = notebook.parse(
    "CHAR_BIT = 8 sizeof int = 2 struct s \{ char s; };"
      + "struct t \{ unsigned a:3, :2, :0; unsigned char b:1; int c[2]; struct s d; };"
  )
  declared = "struct t \{ unsigned a:3; unsigned :2; unsigned :0; unsigned char b:1; int c[2]; struct s d; };"
  expect measuring_program(book.catalog.records) == """
    /* Add what this prints to the notebook. */
    #include <stdio.h>

    struct s \{ char s; };
    {declared}
    struct t v;

    /* Prints where the one bit that's set in v is. */
    int show()
    \{
        char *p;
        int at, bit;

        p = (char *) &v;
        for (at = 0; p[at] == 0; at++) ;
        for (bit = 0; ((p[at] >> bit) & 1) == 0; bit++) ;
        printf("%d bit %d\\n", at, bit);
        return 0;
    }

    int main()
    \{
        printf("struct s \{ char s; };\\n");
        printf("{declared}\\n");
        printf("t.a = "); v.a = 1; show(); v.a = 0;
        printf("t.b = "); v.b = 1; show(); v.b = 0;
        printf("t.c = %d\\n", (int) ((char *) v.c - (char *) &v));
        printf("t.d = %d\\n", (int) ((char *) &v.d - (char *) &v));
        printf("sizeof t = %d\\n", (int) sizeof(v));
        return 0;
    }

    """
}

// Runs the statements of a program's main, on a machine where `v` is this record. It takes `show`
// to do as its comment says, and panics at anything that C would refuse or that it doesn't know.
fn output_of(program: Str, record: Record, compiled: model.Compiled, char_bits: Int) -> Text {
  (header, some(body)) = program.cut_text("int main()\n\{\n") else panic("there's no main")
  var output = "", set_bits = Set<Int>()
  for statement in body.replace("; v.", ";\nv.").replace("; show", ";\nshow").lines() {
    line = statement.trim()
    if line == "return 0;" { return output }
    if line.strip_prefix("printf(\"") is some(rest) {
      (format, some(arguments)) = rest.cut('"') else panic("the format never ends")
      text = format.replace("\\n", "\n")
      value = arguments.strip_prefix(", (int) ").map(it => value_of(it, record, compiled))
      output.add(if value is some(number) { text.replace("%d", "{number}") } else { text })
    } else if line == "show();" {
      if not header.contains("int show()") { panic("show isn't defined") }
      [bit] = set_bits.keys() else panic("show needs exactly one bit to be set")
      output.add("{bit / char_bits} bit {bit % char_bits}\n")
    } else {
      (name, some(value)) = line.trim_prefix("v.").cut(' ') else panic("an unknown statement")
      index = record.names.find(name) else panic("an unknown member")
      (:bits(_), some(bit)) =
        (record.members[index], compiled.positions[index]) else panic("only a bit field is set")
      match value {
        "= 1;" => _ = set_bits.add(bit)
        "= 0;" => _ = set_bits.swap_remove(bit)
        else => panic("an unknown value")
      }
    }
  }

  panic("main never returns")
}

// Works out the last argument of a printf.
fn value_of(expression: Str, record: Record, compiled: model.Compiled) -> Int {
  if expression == "sizeof(v));" { return compiled.size }
  for index, member in record.members {
    // A bit field has no address, and the first compilers refuse to take an array's.
    prefix = match member {
      :single(_) => "&"
      :array(_, _) => ""
      :bits(_) | :zero_width(_) => continue
    }

    if expression == "((char *) {prefix}v.{record.names[index]} - (char *) &v));" {
      return compiled.positions[index] else panic("an ordinary member has a position")
    }
  }

  panic("an unknown expression")
}

test "what a program prints reads back as the record, and all that can be measured of it" (
  seed: u64,
) {
  var rng = random.new(seed)
  machine = model.random_machine(edit rng)
  var records = model.random_records(edit rng, machine, 3, 8)
  for edit record in records { record.kind = :struct }  // `next` proposes no unions.
  compiled = model.compile(records, machine, model.random_rules(edit rng, machine))[2]
  program = measuring_program(records)
  declared = records.map(it => "{declaration(it, records)}\n").join("")
  expect program.contains("\n{declared}struct r2 v;\n")

  book = notebook.parse(
    model.sizes_line(machine) + output_of(program, records[2], compiled, machine.char_bits)
  )
  expect book.catalog.records == records
  expect book.measurements.map(it => (Int(it.record), it.quantity, it.value))
    == compiled.readings().map(((quantity, value)) => (2, quantity, value))
}
