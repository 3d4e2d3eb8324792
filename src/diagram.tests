import random

const small: List<OptionCount> = [3, 1, 2, 4]

// All 24 ways to answer the small questions, in order.
fn all_items() -> List<List<Size>> { List.filled_by(24, n => [n / 8, 0, n / 4 % 2, n % 4]) }

fn items(diagram: Diagram, set: Subset) -> List<List<Size>> {
  List.filled_by(diagram.count(set), index => diagram.item(set, index))
}

test "each operation agrees with plain lists, and equal sets are one node" (seed: u64) {
  var rng = random.new(seed), diagram = Diagram.new(small)
  var sets: List<Subset> = [nothing, everything], lists: List<List<List<Size>>> = [[], all_items()]
  for _ in 0..40 {
    a = rng.below(sets.size)
    b = rng.below(sets.size)
    level = rng.below(small.size)
    option = rng.below(small[level])
    levels = Levels(rng.below(16))
    (set, list) = match rng.below(6) {
      0 | 1 => (diagram.only(level, option), all_items().filter(item => item[level] == option))
      2 => (diagram.intersect(sets[a], sets[b]), lists[a].filter(item => lists[b].has(item)))
      3 | 4 => (
        diagram.unite(sets[a], sets[b]),
        all_items().filter(item => lists[a].has(item) or lists[b].has(item)),
      )
      else => (
        diagram.forget(sets[a], levels),
        all_items().filter(item => lists[a].any(other => {
          [0, 1, 2, 3].all(at => (levels >> at) & 1 == 1 or item[at] == other[at])
        })),
      )
    }

    expect items(diagram, set) == list
    for index, earlier in lists { expect (sets[index] == set) == (earlier == list) }
    sets.push(set)
    lists.push(list)
  }
}

test "sets keep their meaning as the tables grow" {
  // The first four answers equal the last four, which takes thousands of nodes.
  var diagram = Diagram.new(List.filled(8, 8)), set = everything
  for level in 0..4 {
    var same = nothing
    for option in 0..8 {
      first = diagram.only(level, option)
      second = diagram.only(level + 4, option)
      both = diagram.intersect(first, second)
      same = diagram.unite(same, both)
    }

    set = diagram.intersect(set, same)
  }

  expect diagram.slots.size > 4 * first_table_size
  expect diagram.count(set) == 4096
  expect diagram.item(set, 0o1234) == [1, 2, 3, 4, 1, 2, 3, 4]
  expect diagram.forget(set, 0b1111) == everything
}
