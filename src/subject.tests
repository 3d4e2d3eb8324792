import random
import ./catalog { Catalog }
import ./declarations { read_all }
import ./machine { Machine }
import ./model

// Returns the labels for the last of these records.
fn labels(declarations: Str) -> List<Text> {
  var catalog = Catalog.new()
  ids = read_all(edit catalog, declarations, Machine.new(8, [(:int, 2), (:pointer, 2)]))
  id = ids[ids.size - 1]
  with_inner_members(catalog.records, id)
    .map(it => it.label(catalog.records[id].name, catalog.records, id))
}

test "a record's members follow each member that holds it, at any depth" {
  text = """
    struct a \{ char x, y; };
    union b \{ struct a p; int q; };
    struct c \{ union b m; struct a n; int o; };
    """
  expect labels(text).join(" ") == "c.m c.m.p c.m.p.x c.m.p.y c.m.q c.n c.n.x c.n.y c.o sizeof c"
}

test "an array of records shows its first item, whatever its dimensions" {
  dimensions = each("[1]", "[5]", "[2][3][4]")
  text = """
    struct a \{ char x{dimensions}; };
    struct b \{ struct a p{dimensions}; };
    struct c \{ struct b m{dimensions}; };
    """
  expect labels(text) == ["c.m", "c.m[0].p", "c.m[0].p[0].x", "sizeof c"]
}

test "pointers aren't followed, and a field with no name has no row" {
  text = """
    struct a \{ unsigned :2, x:1, :0; struct a *next; };
    struct b \{ struct a *p, *q[2], r; };
    """
  expect labels(text) == ["b.p", "b.q", "b.r", "b.r.x", "b.r.next", "sizeof b"]
}

test "the rows of drawn records are the model's" {
  var rng = random.new(each(0..200))
  machine = model.random_machine(edit rng)
  records = model.nested_records(edit rng, machine, 5, 4)
  compiled = model.compile(records, machine, model.random_rules(edit rng, machine))
  expect with_inner_members(records, 4).map(it => it.label("r4", records, 4))
    == model.inner_rows(records, compiled, machine, 4).map(row => row.label)
}
