// The rules that explain every measurement, kept as groups of choices that are independent of each
// other. A record's measurements only touch the groups that its layout may depend on.
part survivors_meaning, survivors_lemmas

import ./diagram {
  Item, Level, Levels, Subset, agree_at, depends_only_on, differ_only_at, everything, max_levels,
  nothing,
}
import ./family { Family, other_levels_are_irrelevant }
import ./layout { Compiler }
import ./notebook { Measurement, Quantity, explains }
import ./outcomes
import ./record { Record, RecordId, is_closed }
import ./rules { Answer, Choice }
import ./subject { Subject, agree_on_subjects }

// The set restricts only the choices at these levels, and isn't empty.
pub data Group { levels: Levels, set: Subset }

// Each level is in one group. The survivors are the rules that are in every group's set.
pub type Survivors { pub readonly groups: List<Group> }

// Returns none if no rules explain all the measurements.
pub fn solve(edit family: Family, records: [Record], measurements: [Measurement]) -> Survivors? {
  claim family.keeps(old family)
  claim if succeeds and result is some(survivors) { survivors.is_sound(family) }

  // Every survivor explains all the measurements, and all the rules that do so survive.
  claim every item: Item {
    if succeeds {
      (result is some(survivors) and survivors.has(family, item))
        == explains(family.compiler(records, item), measurements)
    }
  }

  // It's a contradiction exactly when no rules explain them.
  claim if succeeds {
    (result is not none) == is_explicable(family, records, measurements)
  }

  by_record = try values_by_record(measurements)
  var survivors = Survivors.of_everything(family)

  // Each member that wasn't measured multiplies the layouts to follow, so those come last, when
  // there are fewest rules left. That includes all the members of the records inside it.
  ids = by_record.keys().sorted_by(id => members_within(records, id) - by_record[id].size)
  prove every id in ids { by_record.has(id) }
  prove every id, _ in by_record { ids.has(id) }
  for at, id in ids {
    invariant every item: Item {
      survivors.has(family, item) == every done in ids[..at] {
        outcomes.prints_all((old family).compiler(records, item), done, by_record[done])
      }
    }

    if not survivors.narrow(edit family, records, id, by_record[id]) { return none }
  }

  prove every item: Item {
    survivors.has(family, item) == prints_each((old family).compiler(records, item), by_record)
  }

  survivors.groups.sort_by(group => group.levels.trailing_zeros())
  proof some_rules_survive(family, survivors)
  survivors
}

fn members_within(records: [Record], id: RecordId) -> Int {
  outcomes.with_inner_records(records, id).sum(each => records[each].members.size)
}

// Returns none if one quantity has two values.
fn values_by_record(measurements: [Measurement]) -> Map<RecordId, Map<Quantity, Int>>? {
  claim every compiler: Compiler {
    explains(compiler, measurements)
      == (result is some(by_record) and prints_each(compiler, by_record))
  }

  var by_record = Map<RecordId, Map<Quantity, Int>>()
  for at, measurement in measurements {
    invariant every done in measurements[..at] {
      by_record.get(done.record) is some(values) and values.get(done.quantity) == done.value
    }

    invariant every id, values in by_record {
      every quantity, value in values {
        any done in measurements[..at] {
          done.record == id and done.quantity == quantity and done.value == value
        }
      }
    }

    edit values = by_record.get_or_insert(measurement.record, Map())
    if values.get_or_insert(measurement.quantity, measurement.value) != measurement.value {
      return none
    }
  }

  by_record
}

fn Survivors.of_everything(family: Family) -> Survivors {
  claim result.is_sound(family) and every item: Item { result.has(family, item) }

  prove family.has(everything, [0; max_levels])
  var groups = List<Group>()
  for level in 0..family.questions.size {
    invariant every group in groups { group.set == everything }
    invariant every at in 0..max_levels { owners(groups, at) == Int(at < level) }

    groups.push(Group { levels: bit(level), set: everything })
  }

  Survivors { groups }
}

// Keeps the survivors under which a record has these values, unless there are none.
fn Survivors.narrow(
  edit self,
  edit family: Family,
  records: [Record],
  id: RecordId,
  values: Map<Quantity, Int>,
) -> Bool {
  proved require @is_sound(family)
  claim family.keeps(old family)
  claim if succeeds { @is_sound(family) }
  claim every item: Item {
    if succeeds {
      (result and @has(family, item))
        == ((old self).has(old family, item)
          and outcomes.prints_all((old family).compiler(records, item), id, values))
    }
  }

  before = @concerning(edit family, records, id)
  spec joined = family
  after = Group { ..before, set: outcomes.explaining(edit family, before.set, records, id, values) }
  prove before.joins(family, @groups) and @is_sound(family)

  if after.set == nothing { return false }
  if after.set == before.set { return true }

  prove after.is_sound(family) by {
    diagram.only_nothing_is_empty(family.sets, after.set)
    own_quantities_are_decided(before.levels, joined, records, id)
    prove every a: Item, b: Item {
      if agree_at(before.levels, a, b) {
        outcomes.prints_all(joined.compiler(records, a), id, values)
          == outcomes.prints_all(joined.compiler(records, b), id, values)
      }
    }
  }

  @replace(edit family, before, after)
  true
}

// Replaces the groups that were joined into `before` by a part of it.
fn Survivors.replace(edit self, edit family: Family, before: Group, after: Group) {
  proved require @is_sound(family) and before.joins(family, @groups)
  proved require after.is_sound(family) and after.levels == before.levels
  proved require every item: Item {
    if family.has(after.set, item) { family.has(before.set, item) }
  }

  claim family.keeps(old family) and @is_sound(family)
  claim every item: Item {
    @has(family, item) == ((old self).has(old family, item) and (old family).has(after.set, item))
  }

  parts = independent_groups(edit family, after)
  prove every group in @groups { group.is_sound(family) }
  @groups.retain(group => group.levels & before.levels == 0)
  prove every level in 0..max_levels {
    owners(@groups, level)
      == if has_bit32(before.levels, level) { 0 } else { owners(old @groups, level) }
  } by {
    owners_of_the_rest(old @groups, before.levels, level)
  }

  @groups.append(parts)
}

// Joins the groups that have a choice that a record's layout may depend on.
pub fn Survivors.concerning(self, edit family: Family, records: [Record], id: RecordId) -> Group {
  claim family.keeps(old family) and family.is_set(result.set)
  claim if @is_sound(old family) {
    result.joins(family, @groups) and decide_layout(result.levels, family, records, id)
  }

  needed = needed_levels(family, records, id)
  var joined = Group { levels: 0, set: everything }
  for at, group in @groups {
    invariant family.keeps(old family) and family.is_set(joined.set)
    invariant every level in 0..max_levels {
      has_bit32(joined.levels, level)
        == any done in @groups[..at] { done.levels & needed != 0 and has_bit32(done.levels, level) }
    }

    invariant if @is_sound(old family) {
      every item: Item {
        family.has(joined.set, item) == every done in @groups[..at] {
          done.levels & needed == 0 or (old family).has(done.set, item)
        }
      }
    }

    if group.levels & needed == 0 { continue }
    joined = Group {
      levels: joined.levels | group.levels,
      set: family.intersect(joined.set, group.set),
    }
  }

  proof if @is_sound(old family) { joining_is_sound(family, self, needed, joined) }
  joined
}

fn needed_levels(family: Family, records: [Record], id: RecordId) -> Levels {
  claim decide_layout(result, family, records, id)
  claim every level in family.questions.size..max_levels { not has_bit32(result, level) }

  ids = outcomes.with_inner_records(records, id)
  var needed: Levels = 0
  for level, question in family.questions {
    invariant every at in 0..max_levels {
      has_bit32(needed, at) == (at < level and is_needed(records, ids, family.questions[at].choice))
    }

    if question.choice is :tail
        or ids.any(
          each => records[each].members.any(member => layout.may_need(member, question.choice))
        ) {
      needed |= bit(level)
    }
  }

  proof needed_levels_decide(needed, family, records, ids, id)
  needed
}

// Breaks a group into as many independent ones as it can. It takes in one level at a time, ignoring
// those that are still to come, and joins that level to each earlier group that it's linked with.
fn independent_groups(edit family: Family, whole: Group) -> List<Group> {
  claim family.keeps(old family)
  claim if whole.is_sound(old family) { is_partition(family, result, whole) }

  spec is_sound = whole.is_sound(family)
  proof if is_sound { extreme_variants(family, whole) }
  var groups = List<Group>(), to_come = whole.levels
  for level in 0..max_levels {
    invariant family.keeps(old family)
    invariant every at in 0..max_levels {
      has_bit32(to_come, at) == (at >= level and has_bit32(whole.levels, at))
    }

    invariant if is_sound { divides(family, groups, whole.levels & ~to_come) }
    invariant if is_sound {
      every item: Item {
        all_have(family, groups, item) == (old family).sets.has_variant(whole.set, to_come, item)
      }
    }

    if whole.levels & bit(level) == 0 { continue }
    spec done = whole.levels & ~to_come
    to_come &= ~bit(level)
    so_far = Group { levels: whole.levels & ~to_come, set: family.forget(whole.set, to_come) }
    proof if is_sound {
      forgetting_is_sound(family, whole, to_come, so_far)
      diagram.variants_are_kept((old family).sets, family.sets, whole.set, to_come)
    }

    prove if is_sound { divides(family, groups, done) }
    groups = take_in(edit family, groups, level, so_far)
  }

  groups
}

// Divides `whole` into groups, given the groups that it has without one of its levels.
fn take_in(edit family: Family, groups: [Group], level: Level, whole: Group) -> List<Group> {
  spec is_sound = whole.is_sound(old family)
    and has_bit32(whole.levels, level)
    and divides(old family, groups, whole.levels & ~bit(level))
  claim family.keeps(old family)
  claim if is_sound { is_partition(family, result, whole) }

  var apart = List<Group>(), apart_levels: Levels = 0
  proof if is_sound { extreme_variants(family, whole) }
  for at, group in groups {
    invariant family.keeps(old family)
    invariant if is_sound { divides(family, apart, apart_levels) }
    invariant every each in 0..max_levels {
      if has_bit32(apart_levels, each) { owners(groups[..at], each) > 0 }
    }

    invariant if is_sound {
      every item: Item {
        family.has(whole.set, item)
          == (all_have(family, apart, item)
            and family.sets.has_variant(whole.set, apart_levels, item))
      }
    }

    spec before = family
    others = family.forget(whole.set, group.levels)
    if family.intersect(group.set, others) == whole.set {
      proof if is_sound {
        diagram.variants_are_kept(before.sets, family.sets, whole.set, group.levels)
        owners_split(groups, at)
        set_apart(family, whole.set, group, apart_levels)
      }

      apart.push(group)
      apart_levels |= group.levels
    }
  }

  linked = Group {
    levels: whole.levels & ~apart_levels,
    set: family.forget(whole.set, apart_levels),
  }

  proof if is_sound { forgetting_is_sound(family, whole, apart_levels, linked) }
  apart.push(linked)
  apart
}

fn bit(level: Level) -> Levels {
  claim every at in 0..max_levels { has_bit32(result, at) == (at == level) }

  Levels(1) << level
}

pub fn Group.level_list(self) -> List<Level> {
  var found = List<Level>()
  for level in 0..max_levels {
    if @levels & bit(level) != 0 { found.push(level) }
  }

  found
}

// Returns how many combinations of answers to the group's own questions survive.
pub fn Group.count(self, family: Family) -> Int {
  family.count(@set) / (family.count(everything) / @possible_count(family))
}

pub fn Group.possible_count(self, family: Family) -> Int {
  var count = 1
  for level in @level_list() { count *= family.questions[level].answers.size }
  count
}

pub fn Survivors.count(self, family: Family) -> Int {
  claim if @is_sound(family) {
    result == family.sets.items().count(item => @has(family, item))
  }

  // The groups are independent, so each keeps its own share of what the others leave.
  total = family.count(everything)
  prove total == family.sets.items().size
  var count = total
  for at, group in @groups {
    invariant if @is_sound(family) {
      count == family.sets.items().count(item => all_have(family, @groups[..at], item))
    }

    proof if @is_sound(family) { next_group_keeps_its_share(family, @groups, at) }
    count = Int(i128(count) * family.count(group.set) / total)
  }

  count
}

// Returns all the survivors as one subset.
pub fn Survivors.all(self, edit family: Family) -> Subset {
  var all = everything
  for group in @groups { all = family.intersect(all, group.set) }
  all
}

// An open choice has the answers that survive.
pub type Verdict = settled(Answer) | open(List<Answer>)

pub fn Survivors.verdict(self, edit family: Family, level: Level) -> Verdict {
  require level < family.questions.size
  proved require @is_sound(family)
  claim family.keeps(old family) and @is_sound(family)

  // A choice is settled exactly when all the survivors make it in one way.
  claim every answer: Answer {
    (result == :settled(answer)) == every item: Item {
      if @has(old family, item) { (old family).answer(item, level) == answer }
    }
  }

  claim if result is :open(answers) {
    every answer: Answer { answers.has(answer) == @some_give(old family, level, answer) }
  }

  answers = @answers(edit family, level)
  proof some_rules_survive(old family, self)
  prove every item: Item {
    if @has(old family, item) { answers.has((old family).answer(item, level)) }
  }

  if answers is [only] { return :settled(only) }
  prove answers.size >= 2
    and @some_give(old family, level, answers[0])
    and @some_give(old family, level, answers[1])
  :open(answers)
}

// Returns the answers to a question that some survivor gives.
fn Survivors.answers(self, edit family: Family, level: Level) -> List<Answer> {
  require level < family.questions.size
  proved require @is_sound(family)
  claim family.keeps(old family) and @is_sound(family)
  claim every answer: Answer { result.has(answer) == @some_give(old family, level, answer) }
  claim every j in 0..result.size, i in 0..j { result[i] != result[j] }

  group =
    @groups.first_where(it => it.levels & bit(level) != 0) else panic("each level has a group")
  spec answers = family.questions[level].answers
  var found = List<Answer>()
  for option in 0..family.questions[level].answers.size {
    invariant family.keeps(old family) and @is_sound(family)
    invariant every answer in found {
      answers[..option].has(answer) and @some_give(old family, level, answer)
    }

    invariant every item: Item {
      if @has(old family, item) and (old family).sets.option(item, level) < option {
        found.has((old family).answer(item, level))
      }
    }

    invariant every j in 0..found.size, i in 0..j { found[i] != found[j] }

    part = family.part_giving(group.set, level, option)
    if part != nothing {
      proof diagram.only_nothing_is_empty(family.sets, part)
      proof answer_survives(family, self, group, level, option)
      found.push(family.questions[level].answers[option])
    }
  }

  found
}

// Lists the surviving combinations of answers to the group's questions, last level first.
pub fn Group.combinations(self, edit family: Family) -> List<List<Answer>> {
  // With one answer to each of the other questions, each combination is one item of the set.
  var pinned = @set
  for level in 0..family.questions.size {
    if @levels & bit(level) == 0 { pinned = family.part_giving(pinned, level, 0) }
  }

  levels = @level_list().reversed()
  items = List.filled_by(family.count(pinned), index => family.sets.item(pinned, index))
  items
    .sorted_by(options => options.reversed())
    .map(options => levels.map(level => family.questions[level].answers[options[level]]))
}

// Counts the survivors that are in a part of `joined`, which came from `concerning`. The other
// groups are independent of it, so the part has the same share of all the survivors.
pub fn Survivors.count_in(self, family: Family, joined: Group, part: Subset) -> Int {
  spec is_part =
    @is_sound(family) and joined.joins(family, @groups) and joined.has_part(family, part)
  claim if is_part {
    result == family.sets.items().count(item => @has(family, item) and family.has(part, item))
  }

  proof if is_part { part_keeps_its_share(family, self, joined, part) }
  Int(i128(@count(family)) * family.count(part) / family.count(joined.set))
}
