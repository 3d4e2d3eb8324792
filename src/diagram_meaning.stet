// What a diagram's nodes mean, for the claims in diagram.stet.
part of diagram

// An item has an option for each level.
pub type Item = [Size; max_levels]

// Whether the diagram has made this set.
pub spec fn Diagram.is_set(self, set: Subset) -> Bool { set < @nodes.size }

// Whether a set's node is past a level, so that it ignores that question and those before it.
spec fn Diagram.is_below(self, set: Subset, level: Int) -> Bool {
  set < @nodes.size and @nodes[set].level > level
}

// Whether a set has an item.
pub spec fn Diagram.has(self, set: Subset, item: Item) -> Bool {
  reaches(@nodes, @edges, @option_counts, set, item)
}

// Whether a set has an item that's like this one, except perhaps at these levels.
pub spec fn Diagram.has_variant(self, set: Subset, levels: Levels, item: Item) -> Bool {
  reaches_variant(@nodes, @edges, @option_counts, set, levels, item)
}

spec fn reaches_variant(
  nodes: [Node],
  edges: [Subset],
  option_counts: [OptionCount],
  set: Int,
  levels: Levels,
  item: Item,
) -> Bool {
  any other: Item {
    differ_only_at(levels, item, other) and reaches(nodes, edges, option_counts, set, other)
  }
}

pub spec fn agree_at(levels: Levels, a: Item, b: Item) -> Bool {
  every level in 0..max_levels {
    if has_bit32(levels, level) { a[level] == b[level] }
  }
}

// Whether a test looks only at the options at these levels.
pub spec fn depends_only_on(levels: Levels, test: fn(Item) -> Bool) -> Bool {
  every a: Item, b: Item {
    if agree_at(levels, a, b) { test(a) == test(b) }
  }
}

pub spec fn differ_only_at(levels: Levels, a: Item, b: Item) -> Bool {
  every level in 0..max_levels { has_bit32(levels, level) or a[level] == b[level] }
}

// Whether every set of an earlier diagram is still there, with the same items.
pub spec fn Diagram.keeps(self, earlier: Diagram) -> Bool {
  earlier.nodes.is_prefix_of(@nodes)
    and earlier.edges.is_prefix_of(@edges)
    and earlier.option_counts == @option_counts
    and every set: Subset, item: Item {
      set >= earlier.nodes.size or @has(set, item) == earlier.has(set, item)
    }
}

// Follows an item's options from a node to a leaf. An option that's out of range counts as the
// first.
spec fn reaches(
  nodes: [Node],
  edges: [Subset],
  option_counts: [OptionCount],
  set: Int,
  item: Item,
) -> Bool {
  decreases set

  if set < 2 or set >= nodes.size or not leads_down(nodes[set], set, edges, option_counts) {
    return set == everything
  }

  node = nodes[set]
  reaches(
    nodes,
    edges,
    option_counts,
    edges[node.first_edge + option_at(item, node.level, option_counts)],
    item,
  )
}

spec fn option_at(item: Item, level: Int, option_counts: [OptionCount]) -> Int {
  if 0 <= level < max_levels and level < option_counts.size and item[level] < option_counts[level] {
    item[level]
  } else {
    0
  }
}

// A node's edges all lead to older nodes.
spec fn leads_down(node: Node, id: Int, edges: [Subset], option_counts: [OptionCount]) -> Bool {
  node.level < option_counts.size
    and node.first_edge + option_counts[node.level] <= edges.size
    and every at in node.first_edge..node.first_edge + option_counts[node.level] { edges[at] < id }
}

// A node's edges all lead to later levels, and not all to `nothing`.
spec fn is_reduced(
  node: Node,
  nodes: [Node],
  edges: [Subset],
  option_counts: [OptionCount],
) -> Bool {
  node.level < option_counts.size
    and node.first_edge + option_counts[node.level] <= edges.size
    and (every at in node.first_edge..node.first_edge + option_counts[node.level] {
      edges[at] < nodes.size and nodes[edges[at]].level > node.level
    })
    and any at in node.first_edge..node.first_edge + option_counts[node.level] {
      edges[at] != nothing
    }
}

spec fn combined(operation: Operation, left: Bool, right: Bool) -> Bool {
  if operation is :unite { left or right } else { left and right }
}

// Whether a remembered answer is the right one.
spec fn is_right(
  entry: Remembered,
  nodes: [Node],
  edges: [Subset],
  option_counts: [OptionCount],
) -> Bool {
  if entry.answer >= nodes.size or entry.left >= nodes.size { return false }
  if entry.operation is :forget {
    return nodes[entry.answer].level >= nodes[entry.left].level and every item: Item {
      reaches(nodes, edges, option_counts, entry.answer, item)
        == reaches_variant(nodes, edges, option_counts, entry.left, entry.right, item)
    }
  }

  entry.right < nodes.size
    and nodes[entry.answer].level >= min(nodes[entry.left].level, nodes[entry.right].level)
    and every item: Item {
      left = reaches(nodes, edges, option_counts, entry.left, item)
      right = reaches(nodes, edges, option_counts, entry.right, item)
      reaches(nodes, edges, option_counts, entry.answer, item)
        == combined(entry.operation, left, right)
    }
}

// The option that an item takes at a level.
pub spec fn Diagram.option(self, item: Item, level: Int) -> Int {
  option_at(item, level, @option_counts)
}

pub spec fn with_option(item: Item, level: Int, option: Int) -> Item {
  claim every at in 0..max_levels {
    result[at] == if at == level and 0 <= option < max_options { option } else { item[at] }
  }

  var changed = item
  if 0 <= level < max_levels and 0 <= option < max_options { changed[level] = option }
  changed
}

// Where one of a node's edges leads.
spec fn Diagram.edge(self, set: Subset, option: Int) -> Subset {
  node = @nodes.get(set) else return nothing
  @edges.get(node.first_edge + option) else nothing
}

// Lists every way to answer the questions from `level` on, after `item`'s answers to the others.
spec fn completions(option_counts: [OptionCount], level: Int, item: Item) -> [Item] {
  decreases (option_counts.size - level, max_options + 1)

  if level < 0 or level >= option_counts.size { return [item] }
  completions_below(option_counts, level, item, option_counts[level])
}

// Lists those whose option at `level` is below a limit.
spec fn completions_below(
  option_counts: [OptionCount],
  level: Int,
  item: Item,
  limit: Int,
) -> [Item] {
  require 0 <= level < option_counts.size, limit <= max_options
  decreases (option_counts.size - level, limit)

  if limit <= 0 { return [] }
  completions_below(option_counts, level, item, limit - 1)
    + completions(option_counts, level + 1, with_option(item, level, limit - 1))
}

// Lists every way to answer all the questions, once each.
pub spec fn Diagram.items(self) -> [Item] { completions(@option_counts, 0, [0; max_levels]) }

// The number of ways to answer the questions before a level.
spec fn ways_before(option_counts: [OptionCount], level: Int) -> Int {
  claim result >= 1

  if level <= 0 or level > option_counts.size { return 1 }
  ways_before(option_counts, level - 1) * option_counts[level - 1]
}

// A node's count is the average of its children's.
spec fn is_counted(
  node: Node,
  nodes: [Node],
  edges: [Subset],
  option_counts: [OptionCount],
) -> Bool {
  options = option_counts.get(node.level) else return false
  node.count
    == range_list(0, options).sum(option => count_at(nodes, edges, node.first_edge + option))
      / options
}

spec fn count_at(nodes: [Node], edges: [Subset], at: Int) -> Int {
  child = edges.get(at) else return 0
  if child < nodes.size { nodes[child].count } else { 0 }
}
