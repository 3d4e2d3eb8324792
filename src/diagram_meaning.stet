// What a diagram's nodes mean, for the claims in diagram.stet.
part of diagram

// An item has an option for each level.
type Item = [Size; max_levels]

// Whether a set has an item.
spec fn Diagram.has(self, set: Subset, item: Item) -> Bool {
  reaches(@nodes, @edges, @option_counts, set, item)
}

// Whether every set of an earlier diagram is still there, with the same items.
spec fn Diagram.keeps(self, earlier: Diagram) -> Bool {
  earlier.nodes.is_prefix_of(@nodes)
    and earlier.edges.is_prefix_of(@edges)
    and earlier.option_counts == @option_counts
    and every set: Subset, item: Item {
      set >= earlier.nodes.size or @has(set, item) == earlier.has(set, item)
    }
}

// Follows an item's options from a node to a leaf. An option that's out of range counts as the
// first.
spec fn reaches(
  nodes: [Node],
  edges: [Subset],
  option_counts: [OptionCount],
  set: Int,
  item: Item,
) -> Bool {
  decreases set

  if set < 2 or set >= nodes.size or not leads_down(nodes[set], set, edges, option_counts) {
    return set == everything
  }

  node = nodes[set]
  reaches(
    nodes,
    edges,
    option_counts,
    edges[node.first_edge + option_at(item, node.level, option_counts)],
    item,
  )
}

spec fn option_at(item: Item, level: Int, option_counts: [OptionCount]) -> Int {
  if 0 <= level < max_levels and level < option_counts.size and item[level] < option_counts[level] {
    item[level]
  } else {
    0
  }
}

// A node's edges all lead to older nodes.
spec fn leads_down(node: Node, id: Int, edges: [Subset], option_counts: [OptionCount]) -> Bool {
  node.level < option_counts.size
    and node.first_edge + option_counts[node.level] <= edges.size
    and every at in node.first_edge..node.first_edge + option_counts[node.level] { edges[at] < id }
}

spec fn combined(operation: Operation, left: Bool, right: Bool) -> Bool {
  if operation is :unite { left or right } else { left and right }
}

// Whether a remembered answer is the right one. It says nothing of what `forget` should give.
spec fn is_right(
  entry: Remembered,
  nodes: [Node],
  edges: [Subset],
  option_counts: [OptionCount],
) -> Bool {
  entry.answer < nodes.size
    and (entry.operation is :forget
      or (entry.left < nodes.size and entry.right < nodes.size and every item: Item {
        left = reaches(nodes, edges, option_counts, entry.left, item)
        right = reaches(nodes, edges, option_counts, entry.right, item)
        reaches(nodes, edges, option_counts, entry.answer, item)
          == combined(entry.operation, left, right)
      }))
}

// New nodes don't change the meaning of old ones.
proof fn growth_is_harmless(
  nodes: [Node],
  edges: [Subset],
  more_nodes: [Node],
  more_edges: [Subset],
  option_counts: [OptionCount],
  set: Int,
  item: Item,
) {
  require nodes.is_prefix_of(more_nodes), edges.is_prefix_of(more_edges), 0 <= set < nodes.size
  require every id in 2..nodes.size { leads_down(nodes[id], id, edges, option_counts) }
  decreases set

  claim reaches(more_nodes, more_edges, option_counts, set, item)
    == reaches(nodes, edges, option_counts, set, item)

  if set >= 2 {
    child = edges[nodes[set].first_edge + option_at(item, nodes[set].level, option_counts)]
    growth_is_harmless(nodes, edges, more_nodes, more_edges, option_counts, child, item)
  }
}
