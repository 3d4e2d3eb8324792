// Hides random records behind typedefs, macros and conditionals, and reads them back.
import random { Rng }
import ./headers { Headers }
import ./model
import ./record { Member, Record }
import ./writer { declaration, member_declaration }

// Writes records in the many ways that a header might. Macros and typedefs go in `above`.
type Disguise { rng: Rng, records: List<Record>, above: Text = "", names: Int = 0 }

fn Disguise.new_name(edit self) -> Text {
  @names += 1
  "n{@names}"
}

fn Disguise.number(edit self, n: Int) -> Text {
  plain = model.pick(edit @rng, [
    "{n}",
    "0{n.to_radix(8, 1)}",
    "0x{n.hex(1)}",
    "({n} << 2) / 4",
    "{n + 3} - 3",
  ])
  if @rng.chance(0.5) { return plain }
  name = @new_name()
  @above.add("#ifndef {name}\n#define {name} \\\n {plain} /* \{ */\n#else\n#pragma no\n#endif\n")
  name
}

// Writes a member, with its type either in place or in a chain of typedefs.
fn Disguise.member(edit self, member: Member, name: Str) -> Text {
  var start = copy member_declaration(member, "@", @records).cut('@').0.cut(':').0
  for _ in 0..@rng.below(3) {
    alias = @new_name()
    @above.add("typedef {start}{alias};\n")
    start = "{alias} "
  }

  match member {
    :single(_) => "{start}{name};"
    :array(_, length) if @rng.chance(0.5) => "{start}({name})[1][{@number(length)}];"
    :array(_, length) => {
      (alias, count) = (@new_name(), @number(length))
      @above.add("typedef {start}{alias}[{count}];\n")
      "{alias} {name};"
    }
    :bits(field) => "{start}{name} : {@number(field.width)};"
    :zero_width(_) => "{start}: {@number(0)};"
  }
}

test "however a header writes its records, each is what it is plainly or is left out" (seed: u64) {
  var rng = random.new(seed)
  machine = model.random_machine(edit rng)
  records = model.random_records(edit rng, machine, 6, 5)
  var disguise = Disguise { rng: random.new(seed), records }
  var headers = Headers.new(machine), sound = List<Text>(), hard = List<Text>()
  for record in records {
    var body =
      List.filled_by(record.members.size, i => disguise.member(record.members[i], record.names[i]))
    is_hard = rng.chance(0.15)
    if is_hard {
      obstacle = model.pick(edit rng, ["enum e z;", "int (*z)();", "foo z;", "int z[sizeof(int)];"])
      body.insert(rng.below(body.size + 1), obstacle)
    }

    titles = record.members.filter_map(it => it.inner()).map(id => "{records[id].kind.name} r{id}")
    if is_hard or titles.any(it => hard.has(it)) {
      hard.push("{record.kind.name} {record.name}")
    } else {
      sound.push(declaration(record, records))
    }

    (before, after) = model.pick(edit rng, [
      ("", ""),
      ("static ", " v[2]"),
      ("typedef ", " *p"),
      ("f() \{ ; } ", " *g()"),
    ])
    definition = "{before}{record.kind.name} {record.name}\n\{{body.join("\n")}}{after};"
    headers.read("a.h", replace(edit disguise.above, "") + definition)
  }

  found = headers.records()
  expect headers.listed().map(it => declaration(found[it.id], found)) == sound
  expect headers.left_out.map(it => it.subject) == hard
}
