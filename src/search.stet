// Looks for small records that a sample of the survivors lay out in many different ways. This is
// only a heuristic: experiment.stet scores what it finds exactly, and checks the winner.
import parallel
import random { Rng }
import ./layout { Cursor, Shape }
import ./machine { Integer, Machine, Scalar }
import ./record { BitField, Element, Member, Record }
import ./rules { Rules }

const climbs = 8
const steps = 1500

// Early compilers only take bit fields of type int, and the earliest have none.
pub type FieldTypes = off | int | all

pub const max_members = 8

pub type MemberLimit = Int where 1 <= it <= max_members

pub data Limits { members: MemberLimit, bit_fields: FieldTypes }

// A survivor's rules, and the helpers' shapes under them.
type Sampled { rules: Rules, shapes: List<Shape> }

pub type Search {
  machine: Machine,
  limits: Limits,
  sample: List<Sampled>,
  field_types: List<Integer>,
  pub readonly helpers: List<List<Member>>,  // the records that a candidate may hold
}

pub fn Search.new(machine: Machine, limits: Limits, sample: [Rules]) -> Search {
  field_types: List<Integer> = match limits.bit_fields {
    :off => []
    :int => [:int]
    :all => machine.scalars().filter_map(scalar => Integer.of(scalar))
  }

  helpers = helpers_for(machine, field_types)
  records = helpers.map(members => Record { name: "", members, names: members.map(_ => "") })
  sampled = sample.map(rules => Sampled {
    rules,
    shapes: layout.lay_out_all(records, machine, rules).map(it => it.shape),
  })

  Search { machine, limits, sample: sampled, field_types, helpers }
}

// There's a helper for each basic type, starting with char.
//
// If records aren't padded, the boundary that a bit field gives its record only shows when that's
// inside another. So there's a helper for each type, and for each unit that the width could pick.
fn helpers_for(machine: Machine, field_types: [Integer]) -> List<List<Member>> {
  widths = Set.of(machine.scalars().filter(it => it.is_integer).map(it => machine.bits_in(it)))
  var helpers: List<List<Member>> = machine.scalars().map(it => [:single(:scalar(it))])
  for scalar in field_types {
    for width in widths {
      if width > machine.bits_in(scalar) { continue }
      helpers.push([:bits(BitField { scalar, width, is_named: true })])
      for beside in [Scalar.char, :int] {
        helpers.push([:single(:scalar(beside)), :bits(BitField { scalar, width, is_named: false })])
      }
    }
  }

  helpers
}

// Returns the best record from each climb, if it separates any of the sample. One strictly aligned
// member can hide a rule, and a long record nearly always has one. So if no climb finds anything,
// they start again with a member fewer.
pub fn Search.finalists(self) -> List<List<Member>> {
  for length in reverse 1..=@limits.members {
    found = parallel.filled_by(climbs, seed => @climb(seed, length)).filter_map(members => members)
    if not found.is_empty() { return Set.of(found).keys() }
  }

  []
}

// Changes a random record a little at a time, keeping each change that does no harm. It stays at
// this length until the end, as some rules only show in several members together.
fn Search.climb(self, seed: Int, length: MemberLimit) -> List<Member>? {
  var rng = random.new(seed)
  var best = List.filled_by(length, _ => @random_member(edit rng))
  var fewest = @ties(best)
  for _ in 1..steps {
    var changed = copy best
    removed = changed.remove(rng.below(changed.size))
    member = if rng.chance(0.3) { removed } else { @random_member(edit rng) }
    changed.insert(rng.below(changed.size + 1), member)
    ties = @ties(changed)
    if ties <= fewest { (best, fewest) = (changed, ties) }
  }

  if fewest == @all_tied() { none } else { @shorten(best) }
}

// Tries every way to leave members out, and returns the best, or the shortest of the best.
fn Search.shorten(self, members: [Member]) -> List<Member> {
  var best = copy members, score = (@ties(members), members.size)
  for kept in 1..1 << members.size {
    var shorter = List<Member>()
    for index, member in members {
      if (kept >> index) & 1 == 1 { shorter.push(member) }
    }

    new_score = (@ties(shorter), shorter.size)
    if new_score < score { (best, score) = (shorter, new_score) }
  }

  best
}

fn Search.random_member(self, edit rng: Rng) -> Member {
  if @field_types.is_empty() or rng.chance(0.55) { return @random_object(edit rng) }

  scalar = @field_types[rng.below(@field_types.size)]
  if rng.chance(0.2) { return :zero_width(scalar) }
  widest = if rng.chance(0.5) { @machine.char_bits } else { @machine.bits_in(scalar) }
  :bits(BitField { scalar, width: rng.between(1, widest), is_named: rng.chance(0.75) })
}

// A char is the usual way to leave the next member off its boundary, so it's the likeliest.
fn Search.random_object(self, edit rng: Rng) -> Member {
  scalars = @machine.scalars()
  if @limits.members == 1 {
    // The shortest records are scored at any cost, so they're kept plain.
    return :single(:scalar(scalars[rng.below(scalars.size)]))
  }

  element: Element = match rng.below(10) {
    0..=2 => :scalar(:char)
    3 => :record(0)
    4 => :record(rng.below(@helpers.size))
    else => :scalar(scalars[rng.below(scalars.size)])
  }

  is_array = rng.chance(if element is :scalar(:char) { 0.4 } else { 0.1 })
  if is_array { :array(element, rng.between(1, 3)) } else { :single(element) }
}

fn Search.all_tied(self) -> Int { @sample.size * (@sample.size - 1) / 2 }

// Counts the pairs in the sample that lay a record out alike. Layouts are compared by a hash, so a
// rare collision can only make a record look worse.
fn Search.ties(self, members: [Member]) -> Int {
  if not members.any(member => member.is_named()) { return @all_tied() }  // C doesn't allow it.
  var seen = Map<u64, Int>(), ties = 0
  for survivor in @sample {
    hash = @hash_layout(members, survivor) catch _ { panic("a survivor makes every choice") }
    edit alike = seen.get_or_insert(hash, 0)
    ties += alike
    alike += 1
  }

  ties
}

fn Search.hash_layout(self, members: [Member], survivor: Sampled) -> u64 {
  var cursor = Cursor {}, hash = u64(0)
  for member in members {
    inner = member.inner().map(id => survivor.shapes[id])
    placed = layout.place(cursor, :struct, member, inner, @machine, survivor.rules)
    if placed.position is some(position) { hash = mix(hash, position) }
    cursor = placed.next
  }

  mix(hash, layout.finish(cursor, survivor.rules).size)
}

fn mix(hash: u64, value: Int) -> u64 {
  (hash.rotate_left(23) ^ u64(value)) *% 0x9e37_79b9_7f4a_7c15
}
