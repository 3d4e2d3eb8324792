// Sets of ways to answer a list of questions, as a reduced, ordered decision diagram. A set of
// billions usually takes a few hundred nodes. Equal sets are the same node, so `==` compares them.
part diagram_meaning, diagram_lemmas

pub const max_levels = 32
pub const max_options = 40

// A level is a question's position in the list, and an option is one of its answers.
pub type Level = Int where 0 <= it < max_levels
pub type OptionCount = Int where 1 <= it <= max_options

// Bit n is set for level n.
pub type Levels = u32

pub type Subset = u32
pub const nothing: Subset = 0
pub const everything: Subset = 1

// A node has an edge for each option of its level. It ignores any level that it doesn't lead to,
// but `count` is over all of them. The two leaves are at the level past the last.
type Node { count: Int, first_edge: u32, level: u32 }

type Operation = intersect | unite | forget

type Remembered { operation: Operation, left: Subset, right: u32, answer: Subset }

const first_table_size = 1 << 10
const blank = Remembered { operation: :intersect, left: nothing, right: nothing, answer: nothing }

pub type Diagram {
  pub readonly option_counts: List<OptionCount>,
  nodes: List<Node>,
  edges: List<Subset>,
  slots: List<Subset>,      // a hash table of the nodes, at most half full, where `nothing` is free
  cache: List<Remembered>,  // recent answers, each of which replaces any with the same hash
}
  claim @option_counts.size <= max_levels
  claim @nodes.size >= 2
    and @nodes[0].level == @option_counts.size
    and @nodes[1].level == @option_counts.size
  claim every id in 2..@nodes.size { leads_down(@nodes[id], id, @edges, @option_counts) }
  claim every id in 2..@nodes.size { is_reduced(@nodes[id], @nodes, @edges, @option_counts) }
  claim @nodes[0].count == 0 and @nodes[1].count == ways_before(@option_counts, @option_counts.size)
  claim every id in 2..@nodes.size { is_counted(@nodes[id], @nodes, @edges, @option_counts) }
  claim every entry in @cache { is_right(entry, @nodes, @edges, @option_counts) }

pub fn Diagram.new(option_counts: [OptionCount]) -> Diagram {
  require option_counts.size <= max_levels
  claim result.option_counts == option_counts

  var total = 1
  for at, options in option_counts {
    invariant total == ways_before(option_counts, at)

    total *= options
  }

  level = u32(option_counts.size)
  Diagram {
    option_counts,
    nodes: [Node { count: 0, first_edge: 0, level }, Node { count: total, first_edge: 0, level }],
    edges: [],
    slots: List.filled(first_table_size, nothing),
    cache: List.filled(first_table_size, blank),
  }
}

pub fn Diagram.count(self, set: Subset) -> Int {
  claim result == @items().count(item => @has(set, item))

  proof if set < @nodes.size { count_is_exact(self, set, 0, [0; max_levels]) }
  @nodes[set].count
}

pub fn Diagram.node_count(self) -> Size { @nodes.size }

// Returns the set in which one question has one answer.
pub fn Diagram.only(edit self, level: Level, option: Size) -> Subset {
  require option < @option_counts[level]
  claim @keeps(old self) and @is_set(result)
  claim every item: Item {
    @has(result, item) == (option_at(item, level, @option_counts) == option)
  }

  var children = [nothing; max_options]
  children[option] = everything
  @node(level, children[..@option_counts[level]])
}

pub fn Diagram.intersect(edit self, a: Subset, b: Subset) -> Subset {
  claim @keeps(old self) and @is_set(result)
  claim every item: Item { @has(result, item) == (@has(a, item) and @has(b, item)) }

  @combine(:intersect, a, b)
}

pub fn Diagram.unite(edit self, a: Subset, b: Subset) -> Subset {
  claim @keeps(old self) and @is_set(result)
  claim @nodes[result].level >= min(@nodes[a].level, @nodes[b].level)
  claim every item: Item { @has(result, item) == (@has(a, item) or @has(b, item)) }

  @combine(:unite, a, b)
}

fn Diagram.combine(edit self, operation: Operation, a: Subset, b: Subset) -> Subset {
  require a < @nodes.size, b < @nodes.size, operation is not :forget
  claim @keeps(old self) and result < @nodes.size
  claim @nodes[result].level >= min(@nodes[a].level, @nodes[b].level)
  claim every item: Item {
    @has(result, item) == combined(operation, @has(a, item), @has(b, item))
  }

  left = min(a, b)
  right = max(a, b)
  if left == right { return left }
  if left == nothing {
    return if operation is :unite { right } else { nothing }
  }

  if left == everything {
    return if operation is :unite { everything } else { right }
  }

  if @recall(operation, left, right) is some(known) { return known }

  level = Int(min(@nodes[left].level, @nodes[right].level))
  options = @option_counts[level]
  var children = [nothing; max_options]
  for option in 0..options {
    invariant every done in 0..option { @is_below(children[done], level) }
    invariant every item: Item {
      chosen = option_at(item, level, @option_counts)
      chosen >= option
        or @has(children[chosen], item) == combined(operation, @has(a, item), @has(b, item))
    }

    children[option] =
      @combine(operation, @child(left, level, option), @child(right, level, option))
  }

  answer = @node(level, children[..options])
  @remember(Remembered { operation, left, right, answer })
  answer
}

// Returns the set with the questions at these levels freed to have any answer.
pub fn Diagram.forget(edit self, set: Subset, levels: Levels) -> Subset {
  require set < @nodes.size
  claim @keeps(old self) and result < @nodes.size
  claim @nodes[result].level >= @nodes[set].level
  claim every item: Item { @has(result, item) == @has_variant(set, levels, item) }

  level = Int(@nodes[set].level)
  if set <= everything or levels >> level == 0 {
    proof nothing_to_forget(self, set, levels)
    return set
  }

  if @recall(:forget, set, levels) is some(known) { return known }

  options = @option_counts[level]
  var children = [nothing; max_options], answer = nothing
  for option in 0..options {
    invariant every done in 0..option { @is_below(children[done], level) }
    invariant every done in 0..option, item: Item {
      @has(children[done], item) == (old self).has_variant((old self).edge(set, done), levels, item)
    }

    children[option] = @forget(@child(set, level, option), levels)
    proof variants_are_kept(old self, self, (old self).edge(set, option), levels)
  }

  proof variants_by_edge(old self, set, levels)
  if (levels >> level) & 1 == 0 {
    answer = @node(level, children[..options])
  } else {
    spec forgotten = self
    for at, child in children[..options] {
      invariant @keeps(forgotten) and @is_below(answer, level)
      invariant every item: Item {
        @has(answer, item) == any done in 0..at { forgotten.has(children[done], item) }
      }

      answer = @unite(answer, child)
    }
  }

  // Either way, the answer has the variants that the node's edges lead to.
  prove every item: Item {
    @has(answer, item) == (old self).has_variant(set, levels, item)
  }

  proof variants_are_kept(old self, self, set, levels)
  @remember(Remembered { operation: :forget, left: set, right: levels, answer })
  answer
}

// Returns the option at each level for one of the set's items, which are numbered in order from 0.
pub fn Diagram.item(self, set: Subset, index: Int) -> List<Size> {
  require 0 <= index < @count(set)

  var chosen = List<Size>(), rest = set, skip = index, ways_above = 1
  for level, options in @option_counts {
    ways_above *= options
    for option in 0..options {
      child = @child(rest, level, option)
      ways_below = @count(child) / ways_above
      if skip < ways_below {
        chosen.push(option)
        rest = child
        break
      }

      skip -= ways_below
    }
  }

  chosen
}

fn Diagram.child(self, set: Subset, level: Int, option: Int) -> Subset {
  require 0 <= level < @option_counts.size
  claim if 0 <= option < @option_counts[level] { result < @nodes.size }
  claim if 0 <= option < @option_counts[level] and level <= @nodes[set].level {
    @is_below(result, level)
  }

  claim every item: Item {
    option_at(item, level, @option_counts) != option or @has(result, item) == @has(set, item)
  }

  node = @nodes[set]
  if node.level == level { @edges[Int(node.first_edge) + option] } else { set }
}

// Finds or makes the node with these edges.
fn Diagram.node(edit self, level: Int, children: [Subset]) -> Subset {
  proved require 0 <= level < @option_counts.size and children.size == @option_counts[level]
  proved require every child in children { @is_below(child, level) }
  claim @keeps(old self) and result < @nodes.size and @nodes[result].level >= level
  claim every item: Item {
    @has(result, item) == @has(children[option_at(item, level, @option_counts)], item)
  }

  if children.all(child => child == children[0]) { return children[0] }

  var slot = hash_node(level, children) & (@slots.size - 1)
  while @slots[slot] != nothing {
    found = @slots[slot]
    if @nodes[found].level == level and @children(found) == children { return found }
    slot = (slot + 1) & (@slots.size - 1)
  }

  // A child ignores this level, so its count is a multiple of the number of options.
  var total: i128 = 0
  for at, child in children {
    invariant total == range_list(0, at).sum(option => count_at(@nodes, children, option))

    total += @nodes[child].count
  }

  id = Subset(@nodes.size)
  @nodes.push(Node {
    count: Int(total / children.size),
    first_edge: u32(@edges.size),
    level: u32(level),
  })

  @edges.extend(children)
  prove every set: Subset, item: Item {
    set >= id or reaches(@nodes, @edges, @option_counts, set, item) == (old self).has(set, item)
  } by {
    if set < id {
      growth_is_harmless(old @nodes, old @edges, @nodes, @edges, @option_counts, set, item)
    }
  }

  prove every earlier in 2..Int(id) {
    is_counted(@nodes[earlier], @nodes, @edges, @option_counts)
  } by {
    count_is_kept(old @nodes, old @edges, @nodes, @edges, @option_counts, @nodes[earlier])
  }

  proof sum_same(
    range_list(0, children.size),
    option => count_at(old @nodes, children, option),
    option => count_at(@nodes, @edges, @nodes[id].first_edge + option),
  )

  @slots[slot] = id
  if 2 * @nodes.size > @slots.size { @grow() }
  id
}

fn Diagram.children(self, set: Subset) -> [Subset] {
  node = @nodes[set]
  @edges[Int(node.first_edge)..Int(node.first_edge) + @option_counts[node.level]]
}

fn Diagram.grow(edit self) {
  var slots = List.filled(2 * @slots.size, nothing)
  for id in 2..@nodes.size {
    var slot = hash_node(@nodes[id].level, @children(Subset(id))) & (slots.size - 1)
    while slots[slot] != nothing { slot = (slot + 1) & (slots.size - 1) }
    slots[slot] = Subset(id)
  }

  @cache = List.filled(@slots.size, blank)
  @slots = slots
}

fn Diagram.recall(self, operation: Operation, left: Subset, right: u32) -> Subset? {
  entry = @cache[@cache_slot(operation, left, right)]
  if entry.operation == operation and entry.left == left and entry.right == right {
    entry.answer
  } else {
    none
  }
}

fn Diagram.remember(edit self, entry: Remembered) {
  proved require is_right(entry, @nodes, @edges, @option_counts)

  slot = @cache_slot(entry.operation, entry.left, entry.right)
  @cache[slot] = entry
}

fn Diagram.cache_slot(self, operation: Operation, left: Subset, right: u32) -> Size {
  Int(mix(mix(u64(Int(operation)) << 32, left), right) >> 32) & (@cache.size - 1)
}

fn hash_node(level: Int, children: [Subset]) -> Size {
  var hash = mix(0, u32(level))
  for child in children { hash = mix(hash, child) }
  Int(hash >> 32)
}

fn mix(hash: u64, word: u32) -> u64 { (hash.rotate_left(23) ^ u64(word)) *% 0x9e37_79b9_7f4a_7c15 }
