// The rules that explain every measurement, kept as groups of choices that are independent of each
// other. A record's measurements only touch the groups that its layout may depend on.
part survivors_meaning, survivors_lemmas

import ./diagram { Item, differ_only_at, max_levels, Level, Levels, Subset, everything, nothing }
import ./family { Family, other_levels_are_irrelevant }
import ./layout
import ./notebook { Measurement, Quantity }
import ./outcomes
import ./record { Record, RecordId, is_closed }
import ./rules { Answer, Choice }

// The set restricts only the choices at these levels, and isn't empty.
pub data Group { levels: Levels, set: Subset }

// Each level is in one group. The survivors are the rules that are in every group's set.
pub type Survivors { pub readonly groups: List<Group> }

// Returns none if no rules explain all the measurements.
pub fn solve(edit family: Family, records: [Record], measurements: [Measurement]) -> Survivors? {
  var by_record = Map<RecordId, Map<Quantity, Int>>()
  for measurement in measurements {
    edit values = by_record.get_or_insert(measurement.record, Map())
    if values.get_or_insert(measurement.quantity, measurement.value) != measurement.value {
      return none
    }
  }

  var survivors = Survivors {
    groups: List.filled_by(family.questions.size, level => Group {
      levels: bit(level),
      set: everything,
    }),
  }

  // Each member that wasn't measured multiplies the layouts to follow, so those come last, when
  // there are fewest rules left.
  for id in by_record.keys().sorted_by(id => records[id].members.size - by_record[id].size) {
    before = survivors.concerning(edit family, records, id)
    after = outcomes.explaining(edit family, before.set, records, id, by_record[id])
    if after == nothing { return none }
    if after == before.set { continue }
    survivors.groups.retain(group => group.levels & before.levels == 0)
    survivors.groups.append(independent_groups(edit family, Group { ..before, set: after }))
  }

  survivors.groups.sort_by(group => group.levels.trailing_zeros())
  survivors
}

// Joins the groups that have a choice that a record's layout may depend on.
pub fn Survivors.concerning(self, edit family: Family, records: [Record], id: RecordId) -> Group {
  claim family.keeps(old family) and family.is_set(result.set)
  claim if @is_sound(old family) { decide_layout(result.levels, family, records, id) }

  needed = needed_levels(family, records, id)
  var joined = Group { levels: 0, set: everything }
  for at, group in @groups {
    invariant family.keeps(old family) and family.is_set(joined.set)
    invariant every done in @groups[..at], level in 0..max_levels {
      if has_bit32(done.levels, level) and has_bit32(needed, level) {
        has_bit32(joined.levels, level)
      }
    }

    if group.levels & needed == 0 { continue }
    joined = Group {
      levels: joined.levels | group.levels,
      set: family.intersect(joined.set, group.set),
    }
  }

  prove if @is_sound(old family) {
    every level in 0..max_levels {
      if has_bit32(needed, level) { has_bit32(joined.levels, level) }
    }
  }

  joined
}

fn needed_levels(family: Family, records: [Record], id: RecordId) -> Levels {
  claim decide_layout(result, family, records, id)
  claim every level in family.questions.size..max_levels { not has_bit32(result, level) }

  ids = outcomes.with_inner_records(records, id)
  var needed: Levels = 0
  for level, question in family.questions {
    invariant every at in 0..max_levels {
      has_bit32(needed, at) == (at < level and is_needed(records, ids, family.questions[at].choice))
    }

    if question.choice is :tail
        or ids.any(
          each => records[each].members.any(member => layout.may_need(member, question.choice))
        ) {
      needed |= bit(level)
    }
  }

  proof needed_levels_decide(needed, family, records, ids, id)
  needed
}

// Breaks a group into as many independent ones as it can. It takes in one level at a time, ignoring
// those that are still to come, and joins that level to each earlier group that it's linked with.
fn independent_groups(edit family: Family, whole: Group) -> List<Group> {
  claim family.keeps(old family)
  claim if whole.is_sound(old family) { is_partition(family, result, whole) }

  spec is_sound = whole.is_sound(family)
  proof if is_sound { extreme_variants(family, whole) }
  var groups = List<Group>(), to_come = whole.levels
  for level in 0..max_levels {
    invariant family.keeps(old family)
    invariant every at in 0..max_levels {
      has_bit32(to_come, at) == (at >= level and has_bit32(whole.levels, at))
    }

    invariant if is_sound { divides(family, groups, whole.levels & ~to_come) }
    invariant if is_sound {
      every item: Item {
        all_have(family, groups, item) == (old family).sets.has_variant(whole.set, to_come, item)
      }
    }

    if whole.levels & bit(level) == 0 { continue }
    spec done = whole.levels & ~to_come
    to_come &= ~bit(level)
    so_far = Group { levels: whole.levels & ~to_come, set: family.forget(whole.set, to_come) }
    proof if is_sound {
      forgetting_is_sound(family, whole, to_come, so_far)
      diagram.variants_are_kept((old family).sets, family.sets, whole.set, to_come)
    }

    prove has_bit32(so_far.levels, level) and so_far.levels & ~bit(level) == done
    prove if is_sound { divides(family, groups, done) }
    groups = take_in(edit family, groups, level, so_far)
  }

  groups
}

// Divides `whole` into groups, given the groups that it has without one of its levels.
fn take_in(edit family: Family, groups: [Group], level: Level, whole: Group) -> List<Group> {
  spec is_sound = whole.is_sound(old family)
    and has_bit32(whole.levels, level)
    and divides(old family, groups, whole.levels & ~bit(level))
  claim family.keeps(old family)
  claim if is_sound { is_partition(family, result, whole) }

  var apart = List<Group>(), apart_levels: Levels = 0
  proof if is_sound { extreme_variants(family, whole) }
  for at, group in groups {
    invariant family.keeps(old family)
    invariant if is_sound { divides(family, apart, apart_levels) }
    invariant every each in 0..max_levels {
      if has_bit32(apart_levels, each) { owners(groups[..at], each) > 0 }
    }

    invariant if is_sound {
      every item: Item {
        family.has(whole.set, item)
          == (all_have(family, apart, item)
            and family.sets.has_variant(whole.set, apart_levels, item))
      }
    }

    spec before = family
    others = family.forget(whole.set, group.levels)
    if family.intersect(group.set, others) == whole.set {
      proof if is_sound {
        diagram.variants_are_kept(before.sets, family.sets, whole.set, group.levels)
        owners_split(groups, at)
        set_apart(family, whole.set, group, apart_levels)
      }

      apart.push(group)
      apart_levels |= group.levels
    }
  }

  linked = Group {
    levels: whole.levels & ~apart_levels,
    set: family.forget(whole.set, apart_levels),
  }

  proof if is_sound { forgetting_is_sound(family, whole, apart_levels, linked) }
  apart.push(linked)
  apart
}

fn bit(level: Level) -> Levels {
  claim every at in 0..max_levels { has_bit32(result, at) == (at == level) }

  Levels(1) << level
}

pub fn Group.level_list(self) -> List<Level> {
  var found = List<Level>()
  for level in 0..max_levels {
    if @levels & bit(level) != 0 { found.push(level) }
  }

  found
}

// Returns how many combinations of answers to the group's own questions survive.
pub fn Group.count(self, family: Family) -> Int {
  family.count(@set) / (family.count(everything) / @possible_count(family))
}

pub fn Group.possible_count(self, family: Family) -> Int {
  var count = 1
  for level in @level_list() { count *= family.questions[level].answers.size }
  count
}

pub fn Survivors.count(self, family: Family) -> Int {
  var count = 1
  for group in @groups { count *= group.count(family) }
  count
}

// Returns all the survivors as one subset.
pub fn Survivors.all(self, edit family: Family) -> Subset {
  var all = everything
  for group in @groups { all = family.intersect(all, group.set) }
  all
}

// Returns the answers to a question that some survivor gives.
pub fn Survivors.answers(self, edit family: Family, level: Level) -> List<Answer> {
  group =
    @groups.first_where(it => it.levels & bit(level) != 0) else panic("each level has a group")
  var found = List<Answer>()
  for option in 0..family.questions[level].answers.size {
    if family.part_giving(group.set, level, option) != nothing {
      found.push(family.questions[level].answers[option])
    }
  }

  found
}

// Lists the surviving combinations of answers to the group's questions, last level first.
pub fn Group.combinations(self, edit family: Family) -> List<List<Answer>> {
  // With one answer to each of the other questions, each combination is one item of the set.
  var pinned = @set
  for level in 0..family.questions.size {
    if @levels & bit(level) == 0 { pinned = family.part_giving(pinned, level, 0) }
  }

  levels = @level_list().reversed()
  items = List.filled_by(family.count(pinned), index => family.sets.item(pinned, index))
  items
    .sorted_by(options => options.reversed())
    .map(options => levels.map(level => family.questions[level].answers[options[level]]))
}

// Counts the survivors that are in a part of `joined`, which came from `concerning`. The other
// groups are independent of it, so the part has the same share of all the survivors.
pub fn Survivors.count_in(self, family: Family, joined: Group, part: Subset) -> Int {
  Int(i128(@count(family)) * family.count(part) / family.count(joined.set))
}
