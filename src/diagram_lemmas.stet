// The lemmas behind the claims in diagram.stet.
part of diagram

// New nodes don't change the meaning of old ones.
proof fn growth_is_harmless(
  nodes: [Node],
  edges: [Subset],
  more_nodes: [Node],
  more_edges: [Subset],
  option_counts: [OptionCount],
  set: Int,
  item: Item,
) {
  require nodes.is_prefix_of(more_nodes), edges.is_prefix_of(more_edges), 0 <= set < nodes.size
  require every id in 2..nodes.size { leads_down(nodes[id], id, edges, option_counts) }
  decreases set

  claim reaches(more_nodes, more_edges, option_counts, set, item)
    == reaches(nodes, edges, option_counts, set, item)

  if set >= 2 {
    child = edges[nodes[set].first_edge + option_at(item, nodes[set].level, option_counts)]
    growth_is_harmless(nodes, edges, more_nodes, more_edges, option_counts, child, item)
  }
}

// A set ignores the levels before its node's.
proof fn ignores_earlier_levels(diagram: Diagram, set: Subset, a: Item, b: Item) {
  require diagram.is_set(set)
  require every level in Int(diagram.nodes[set].level)..max_levels { a[level] == b[level] }
  decreases set

  claim diagram.has(set, a) == diagram.has(set, b)

  if set >= 2 {
    node = diagram.nodes[set]
    ignores_earlier_levels(
      diagram,
      diagram.edges[node.first_edge + diagram.option(a, node.level)],
      a,
      b,
    )
  }
}

// So comparing a set with `nothing` tells whether it's empty.
pub proof fn only_nothing_is_empty(diagram: Diagram, set: Subset) {
  require diagram.is_set(set)
  decreases set

  claim (set != nothing) == any item: Item { diagram.has(set, item) }

  if set == everything { prove diagram.has(set, [0; max_levels]) }
  if set >= 2 {
    node = diagram.nodes[set]
    prove every option in 0..diagram.option_counts[node.level] {
      if diagram.edges[node.first_edge + option] != nothing {
        any item: Item { diagram.has(set, item) }
      }
    } by {
      child = diagram.edges[node.first_edge + option]
      only_nothing_is_empty(diagram, child)
      prove every below: Item {
        if diagram.has(child, below) { diagram.has(set, with_option(below, node.level, option)) }
      } by {
        ignores_earlier_levels(diagram, child, below, with_option(below, node.level, option))
      }
    }
  }
}

proof fn nothing_to_forget(diagram: Diagram, set: Subset, levels: Levels) {
  require diagram.is_set(set), set <= everything or levels >> diagram.nodes[set].level == 0

  claim every item: Item {
    diagram.has_variant(set, levels, item) == diagram.has(set, item)
  }

  if set > everything {
    prove every item: Item, other: Item {
      if differ_only_at(levels, item, other) { diagram.has(set, item) == diagram.has(set, other) }
    } by {
      ignores_earlier_levels(diagram, set, item, other)
    }
  }
}

pub proof fn variants_are_kept(earlier: Diagram, later: Diagram, set: Subset, levels: Levels) {
  require later.keeps(earlier), earlier.is_set(set)

  claim every item: Item {
    later.has_variant(set, levels, item) == earlier.has_variant(set, levels, item)
  }
}

// A variant may take any of a node's edges if its level is freed, and otherwise takes the item's.
proof fn variants_by_edge(diagram: Diagram, set: Subset, levels: Levels) {
  require diagram.is_set(set), set > everything

  spec level = Int(diagram.nodes[set].level)

  claim every item: Item {
    diagram.has_variant(set, levels, item)
      == if has_bit32(levels, level) {
        any option in 0..diagram.option_counts[level] {
          diagram.has_variant(diagram.edge(set, option), levels, item)
        }
      } else {
        diagram.has_variant(diagram.edge(set, diagram.option(item, level)), levels, item)
      }
  }

  prove every item: Item {
    diagram.has(set, item) == diagram.has(diagram.edge(set, diagram.option(item, level)), item)
  }

  prove every option in 0..diagram.option_counts[level], item: Item, other: Item {
    if has_bit32(levels, level)
        and differ_only_at(levels, item, other)
        and diagram.has(diagram.edge(set, option), other) {
      diagram.has_variant(set, levels, item)
    }
  } by {
    moved = with_option(other, level, option)
    ignores_earlier_levels(diagram, diagram.edge(set, option), other, moved)
  }
}

proof fn count_by_option(
  option_counts: [OptionCount],
  level: Int,
  item: Item,
  limit: Int,
  test: fn(Item) -> Bool,
) {
  require 0 <= level < option_counts.size, 0 <= limit <= max_options

  claim completions_below(option_counts, level, item, limit).count(test)
    == range_list(0, limit).sum(
      option => completions(option_counts, level + 1, with_option(item, level, option)).count(test)
    )
}

proof fn completions_keep_answers(
  option_counts: [OptionCount],
  level: Int,
  item: Item,
  limit: Int,
) {
  require 0 <= level < option_counts.size <= max_levels, limit <= max_options
  decreases (option_counts.size - level, limit)

  claim every full in completions_below(option_counts, level, item, limit), at in 0..level {
    full[at] == item[at]
  }

  if limit <= 0 { return }
  completions_keep_answers(option_counts, level, item, limit - 1)
  if level + 1 < option_counts.size {
    completions_keep_answers(
      option_counts,
      level + 1,
      with_option(item, level, limit - 1),
      option_counts[level + 1],
    )
  }
}

// A set that ignores the levels before this one has as many items for each way to answer them.
proof fn count_is_exact(diagram: Diagram, set: Subset, level: Int, item: Item) {
  require diagram.is_set(set), 0 <= level <= diagram.nodes[set].level
  decreases diagram.option_counts.size - level

  spec counts = diagram.option_counts

  claim diagram.nodes[set].count
    == ways_before(counts, level)
      * completions(counts, level, item).count(it => diagram.has(set, it))

  if level >= counts.size { return }
  node = diagram.nodes[set]
  options = range_list(0, counts[level])
  prove every option in 0..counts[level] {
    diagram.count_via(set, level, option)
      == ways_before(counts, level + 1)
        * completions(counts, level + 1, with_option(item, level, option))
          .count(it => diagram.has(set, it))
  } by {
    child = if node.level == level { diagram.edge(set, option) } else { set }
    next = with_option(item, level, option)
    count_is_exact(diagram, child, level + 1, next)
    if level + 1 < counts.size {
      completions_keep_answers(counts, level + 1, next, counts[level + 1])
    }

    count_same(
      completions(counts, level + 1, next),
      it => diagram.has(set, it),
      it => diagram.has(child, it),
    )
  }

  count_by_option(counts, level, item, counts[level], it => diagram.has(set, it))
  sum_scaled(
    options,
    ways_before(counts, level + 1),
    option => completions(counts, level + 1, with_option(item, level, option))
      .count(it => diagram.has(set, it)),
    option => diagram.count_via(set, level, option),
  )
  prove node.count == options.sum(option => diagram.count_via(set, level, option)) / counts[level]
}

spec fn Diagram.count_via(self, set: Subset, level: Int, option: Int) -> Int {
  node = @nodes.get(set) else return 0
  if node.level == level { count_at(@nodes, @edges, node.first_edge + option) } else { node.count }
}

proof fn count_is_kept(
  nodes: [Node],
  edges: [Subset],
  more_nodes: [Node],
  more_edges: [Subset],
  option_counts: [OptionCount],
  node: Node,
) {
  require nodes.is_prefix_of(more_nodes), edges.is_prefix_of(more_edges)
  require is_reduced(node, nodes, edges, option_counts),
    is_counted(node, nodes, edges, option_counts)

  claim is_counted(node, more_nodes, more_edges, option_counts)
}

// If two tests look at different levels, the share of items that pass both is the product of
// theirs.
pub proof fn independent_shares_multiply(
  diagram: Diagram,
  levels: Levels,
  p: fn(Item) -> Bool,
  q: fn(Item) -> Bool,
) {
  require depends_only_on(levels, p), depends_only_on(~levels, q)

  spec items = diagram.items()

  claim items.count(it => p(it) and q(it)) * items.size == items.count(p) * items.count(q)

  shares_multiply_from(diagram.option_counts, 0, [0; max_levels], levels, p, q)
}

proof fn shares_multiply_from(
  counts: [OptionCount],
  level: Int,
  item: Item,
  levels: Levels,
  p: fn(Item) -> Bool,
  q: fn(Item) -> Bool,
) {
  require 0 <= level <= counts.size <= max_levels
  require depends_only_on(levels, p), depends_only_on(~levels, q)
  decreases (counts.size - level, max_options + 1)

  spec items = completions(counts, level, item)

  claim items.count(it => p(it) and q(it)) * items.size == items.count(p) * items.count(q)

  if level == counts.size { return }
  shares_multiply_below(counts, level, item, counts[level], levels, p, q)
}

// Each option at this level adds the same count for the test that doesn't look at it.
proof fn shares_multiply_below(
  counts: [OptionCount],
  level: Int,
  item: Item,
  limit: Int,
  levels: Levels,
  p: fn(Item) -> Bool,
  q: fn(Item) -> Bool,
) {
  require 0 <= level < counts.size <= max_levels, 0 <= limit <= max_options
  require depends_only_on(levels, p), depends_only_on(~levels, q)
  decreases (counts.size - level, limit)

  spec items = completions_below(counts, level, item, limit)
  spec each = completions(counts, level + 1, item)

  claim items.size == limit * each.size
  claim if has_bit32(levels, level) {
    items.count(q) == limit * each.count(q)
  } else {
    items.count(p) == limit * each.count(p)
  }

  claim items.count(it => p(it) and q(it)) * each.size
    == if has_bit32(levels, level) {
      items.count(p) * each.count(q)
    } else {
      each.count(p) * items.count(q)
    }

  if limit == 0 { return }
  next = with_option(item, level, limit - 1)
  shares_multiply_below(counts, level, item, limit - 1, levels, p, q)
  shares_multiply_from(counts, level + 1, next, levels, p, q)
  if has_bit32(levels, level) {
    counts_agree(counts, level + 1, item, next, ~levels, q)
  } else {
    counts_agree(counts, level + 1, item, next, levels, p)
  }
}

proof fn counts_agree(
  counts: [OptionCount],
  level: Int,
  a: Item,
  b: Item,
  levels: Levels,
  test: fn(Item) -> Bool,
) {
  require 0 <= level <= counts.size <= max_levels,
    depends_only_on(levels, test),
    agree_at(levels, a, b)
  decreases (counts.size - level, max_options + 1)

  claim completions(counts, level, a).size == completions(counts, level, b).size
  claim completions(counts, level, a).count(test) == completions(counts, level, b).count(test)

  if level < counts.size {
    counts_agree_below(counts, level, a, b, counts[level], levels, test)
  }
}

proof fn counts_agree_below(
  counts: [OptionCount],
  level: Int,
  a: Item,
  b: Item,
  limit: Int,
  levels: Levels,
  test: fn(Item) -> Bool,
) {
  require 0 <= level < counts.size <= max_levels, 0 <= limit <= max_options
  require depends_only_on(levels, test), agree_at(levels, a, b)
  decreases (counts.size - level, limit)

  claim completions_below(counts, level, a, limit).size
    == completions_below(counts, level, b, limit).size
  claim completions_below(counts, level, a, limit).count(test)
    == completions_below(counts, level, b, limit).count(test)

  if limit == 0 { return }
  counts_agree_below(counts, level, a, b, limit - 1, levels, test)
  counts_agree(
    counts,
    level + 1,
    with_option(a, level, limit - 1),
    with_option(b, level, limit - 1),
    levels,
    test,
  )
}
