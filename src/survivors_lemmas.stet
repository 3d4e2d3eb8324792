// The lemmas behind the claims in survivors.stet.
part of survivors

// The item that has `inside`'s options at these levels, and `outside`'s at the others.
spec fn merged(levels: Levels, inside: Item, outside: Item) -> Item {
  opaque

  claim every level in 0..max_levels {
    result[level] == if has_bit32(levels, level) { inside[level] } else { outside[level] }
  }

  var item = outside
  for level in 0..max_levels {
    if has_bit32(levels, level) { item[level] = inside[level] }
  }

  item
}

proof fn owners_split(groups: [Group], at: Int) {
  require 0 <= at < groups.size

  claim every level in 0..max_levels {
    owners(groups[..at], level) + Int(has_bit32(groups[at].levels, level)) <= owners(groups, level)
  }
}

// Freeing none of a group's levels changes nothing, and freeing them all allows every item.
proof fn extreme_variants(family: Family, whole: Group) {
  require whole.is_sound(family)

  claim every item: Item {
    family.sets.has_variant(whole.set, 0, item) == family.has(whole.set, item)
  }

  claim every item: Item { family.sets.has_variant(whole.set, whole.levels, item) }

  prove every item: Item, other: Item {
    if family.has(whole.set, other) { family.sets.has_variant(whole.set, whole.levels, item) }
  } by {
    moved = merged(whole.levels, other, item)
    prove agree_at(whole.levels, other, moved) and differ_only_at(whole.levels, item, moved)
  }
}

// Once some of a group's levels are forgotten, it restricts only the rest.
proof fn forgetting_is_sound(family: Family, whole: Group, freed: Levels, rest: Group) {
  require whole.is_sound(family), family.is_set(rest.set), rest.levels == whole.levels & ~freed
  require every item: Item {
    family.has(rest.set, item) == family.sets.has_variant(whole.set, freed, item)
  }

  claim rest.is_sound(family)

  prove every item: Item {
    if family.has(whole.set, item) { family.has(rest.set, item) }
  }

  prove every a: Item, b: Item, other: Item {
    if agree_at(rest.levels, a, b)
        and differ_only_at(freed, a, other)
        and family.has(whole.set, other) {
      family.sets.has_variant(whole.set, freed, b)
    }
  } by {
    moved = merged(freed, other, b)
    prove agree_at(whole.levels, other, moved) and differ_only_at(freed, b, moved)
  }

  prove every a: Item, b: Item { agree_at(rest.levels, a, b) == agree_at(rest.levels, b, a) }
}

// A group that's independent of the rest of a set still is once some other levels are freed. So
// groups that pass the test one at a time are also independent all together.
proof fn set_apart(family: Family, set: Subset, group: Group, freed: Levels) {
  require group.is_sound(family)
  require every level in 0..max_levels {
    not (has_bit32(group.levels, level) and has_bit32(freed, level))
  }

  require every item: Item {
    family.has(set, item)
      == (family.has(group.set, item) and family.sets.has_variant(set, group.levels, item))
  }

  claim every item: Item {
    family.sets.has_variant(set, freed, item)
      == (family.has(group.set, item) and family.sets.has_variant(set, freed | group.levels, item))
  }

  prove every item: Item, other: Item {
    if differ_only_at(freed, item, other) and family.has(set, other) {
      family.has(group.set, item) and family.sets.has_variant(set, freed | group.levels, item)
    }
  }

  prove every item: Item, other: Item {
    if family.has(group.set, item)
        and differ_only_at(freed | group.levels, item, other)
        and family.has(set, other) {
      family.sets.has_variant(set, freed, item)
    }
  } by {
    moved = merged(group.levels, item, other)
    prove agree_at(group.levels, item, moved) and differ_only_at(group.levels, moved, other)
    prove family.has(set, moved) and differ_only_at(freed, item, moved)
  }
}

// Whether the levels include each one whose choice these records may need.
spec fn cover_needs(levels: Levels, family: Family, records: [Record], ids: [RecordId]) -> Bool {
  every level, question in family.questions {
    if is_needed(records, ids, question.choice) { has_bit32(levels, level) }
  }
}

spec fn is_needed(records: [Record], ids: [RecordId], choice: Choice) -> Bool {
  choice is :tail or any id in ids {
    id < records.size and any member in records[id].members { layout.may_need(member, choice) }
  }
}

proof fn needed_levels_decide(
  levels: Levels,
  family: Family,
  records: [Record],
  ids: [RecordId],
  id: RecordId,
) {
  require is_closed(records, ids), ids.has(id), cover_needs(levels, family, records, ids)

  claim decide_layout(levels, family, records, id)

  prove every a: Item, b: Item, subject: Subject {
    if agree_at(levels, a, b) {
      subject.printed_by(family.compiler(records, a), id)
        == subject.printed_by(family.compiler(records, b), id)
    }
  } by {
    first = family.compiler(records, a)
    second = family.compiler(records, b)
    prove every choice: Choice {
      if is_needed(records, ids, choice) {
        first.rules.answer_to(choice) == second.rules.answer_to(choice)
      }
    } by {
      other_levels_are_irrelevant(family.questions, choice, a, b)
    }

    prove first.rules.answer_to(:tail) == second.rules.answer_to(:tail)
    prove every each in ids, quantity: Quantity {
      quantity.printed_by(first, each) == quantity.printed_by(second, each)
    } by {
      count = if quantity is :position(member) { Int(member) } else { first.member_count(each) }
      layout.unneeded_choices_are_irrelevant(first, second, ids, each, count)
    }

    agree_on_subjects(first, second, ids, id, subject)
  }
}

proof fn own_quantities_are_decided(
  levels: Levels,
  family: Family,
  records: [Record],
  id: RecordId,
) {
  require decide_layout(levels, family, records, id)

  claim every a: Item, b: Item, quantity: Quantity {
    if agree_at(levels, a, b) {
      quantity.printed_by(family.compiler(records, a), id)
        == quantity.printed_by(family.compiler(records, b), id)
    }
  } by {
    own = Subject { quantity }
    prove own.printed_by(family.compiler(records, a), id)
      == own.printed_by(family.compiler(records, b), id)
  }
}

proof fn owners_of_the_rest(groups: [Group], levels: Levels, level: Int) {
  require splits_none(levels, groups), 0 <= level < max_levels

  claim owners(groups.filter(group => group.levels & levels == 0), level)
    == if has_bit32(levels, level) { 0 } else { owners(groups, level) }

  if groups.size > 0 { owners_of_the_rest(groups[..groups.size - 1], levels, level) }
}

// Since the groups are independent, answers that suit some of them are part of some survivor's.
proof fn answers_can_be_completed(family: Family, groups: [Group], levels: Levels, item: Item) {
  require every group in groups { group.is_sound(family) }
  require every level in 0..max_levels { owners(groups, level) <= 1 }
  require splits_none(levels, groups), those_at_have(family, groups, levels, item)
  decreases groups.size

  claim any whole: Item {
    agree_at(levels, item, whole) and all_have(family, groups, whole)
  }

  if groups.size == 0 { return }

  last = groups[groups.size - 1]
  rest = groups[..groups.size - 1]
  answers_can_be_completed(family, rest, levels, item)
  prove every i in 0..rest.size { groups[i].levels & last.levels == 0 }

  prove any own: Item {
    family.has(last.set, own) and agree_at(last.levels & levels, item, own)
  }

  prove every partial: Item, own: Item {
    if agree_at(levels, item, partial)
        and all_have(family, rest, partial)
        and family.has(last.set, own)
        and agree_at(last.levels & levels, item, own) {
      any whole: Item {
        agree_at(levels, item, whole) and all_have(family, groups, whole)
      }
    }
  } by {
    whole = merged(last.levels, own, partial)
    prove agree_at(last.levels, own, whole) and agree_at(levels, item, whole)
    prove every group in rest { agree_at(group.levels, partial, whole) }
    prove all_have(family, groups, whole)
  }
}

pub proof fn some_rules_survive(family: Family, survivors: Survivors) {
  require survivors.is_sound(family)

  claim any item: Item { survivors.has(family, item) }

  answers_can_be_completed(family, survivors.groups, 0, [0; max_levels])
}

proof fn joining_is_sound(family: Family, survivors: Survivors, needed: Levels, joined: Group) {
  spec groups = survivors.groups

  require survivors.is_sound(family), family.is_set(joined.set)
  require every level in 0..max_levels {
    has_bit32(joined.levels, level) == any group in groups {
      group.levels & needed != 0 and has_bit32(group.levels, level)
    }
  }

  require every item: Item {
    family.has(joined.set, item) == those_at_have(family, groups, needed, item)
  }

  claim joined.joins(family, groups)
  claim every level in 0..min(family.questions.size, max_levels) {
    if has_bit32(needed, level) { has_bit32(joined.levels, level) }
  }

  prove every i in 0..groups.size {
    if groups[i].levels & needed == 0 {
      groups[i].levels & joined.levels == 0
    } else {
      groups[i].levels & ~joined.levels == 0
    }
  }

  some_rules_survive(family, survivors)
  prove every a: Item, b: Item {
    if agree_at(joined.levels, a, b) { family.has(joined.set, a) == family.has(joined.set, b) }
  }
}

proof fn next_group_keeps_its_share(family: Family, groups: [Group], at: Int) {
  require 0 <= at < groups.size, every group in groups { group.is_sound(family) }
  require every level in 0..max_levels { owners(groups, level) <= 1 }

  spec items = family.sets.items()

  claim items.count(it => all_have(family, groups[..at + 1], it)) * items.size
    == items.count(it => all_have(family, groups[..at], it))
      * items.count(it => family.has(groups[at].set, it))

  next = groups[at]
  earlier = groups[..at]
  so_far = groups[..at + 1]
  prove every i in 0..at { groups[i].levels & next.levels == 0 }

  prove every a: Item, b: Item {
    if agree_at(~next.levels, a, b) { all_have(family, earlier, a) == all_have(family, earlier, b) }
  }

  diagram.independent_shares_multiply(
    family.sets,
    next.levels,
    it => family.has(next.set, it),
    it => all_have(family, earlier, it),
  )
  count_same(
    items,
    it => all_have(family, so_far, it),
    it => family.has(next.set, it) and all_have(family, earlier, it),
  )
}

proof fn part_keeps_its_share(family: Family, survivors: Survivors, joined: Group, part: Subset) {
  require survivors.is_sound(family),
    joined.joins(family, survivors.groups),
    joined.has_part(family, part)

  spec items = family.sets.items()

  claim items.count(it => survivors.has(family, it) and family.has(part, it))
      * items.count(it => family.has(joined.set, it))
    == items.count(it => survivors.has(family, it)) * items.count(it => family.has(part, it))

  rest = survivors.groups.filter(group => group.levels & joined.levels == 0)
  prove every a: Item, b: Item {
    if agree_at(~joined.levels, a, b) { all_have(family, rest, a) == all_have(family, rest, b) }
  }

  diagram.independent_shares_multiply(
    family.sets,
    joined.levels,
    it => family.has(joined.set, it),
    it => all_have(family, rest, it),
  )
  diagram.independent_shares_multiply(
    family.sets,
    joined.levels,
    it => family.has(part, it),
    it => all_have(family, rest, it),
  )
  count_same(
    items,
    it => survivors.has(family, it),
    it => family.has(joined.set, it) and all_have(family, rest, it),
  )
  count_same(
    items,
    it => survivors.has(family, it) and family.has(part, it),
    it => family.has(part, it) and all_have(family, rest, it),
  )
  same_ratio(
    items.count(it => survivors.has(family, it) and family.has(part, it)),
    items.count(it => family.has(part, it)),
    items.count(it => survivors.has(family, it)),
    items.count(it => family.has(joined.set, it)),
    items.count(it => all_have(family, rest, it)),
    items.size,
  )
}

proof fn same_ratio(a: Int, b: Int, c: Int, d: Int, over: Int, under: Int) {
  require a * under == b * over, c * under == d * over, 0 <= b <= under, 0 <= d <= under

  claim a * d == c * b
}

proof fn answer_survives(
  family: Family,
  survivors: Survivors,
  group: Group,
  level: Int,
  option: Int,
) {
  require survivors.is_sound(family), survivors.groups.has(group), has_bit32(group.levels, level)
  require level < family.questions.size
  require any item: Item {
    family.has(group.set, item) and family.sets.option(item, level) == option
  }

  spec groups = survivors.groups

  claim any item: Item {
    survivors.has(family, item) and family.sets.option(item, level) == option
  }

  prove every own in 0..groups.size, other in 0..groups.size {
    own == other or groups[own].levels & groups[other].levels == 0
  }

  prove every item: Item {
    if family.has(group.set, item) and family.sets.option(item, level) == option {
      any whole: Item {
        survivors.has(family, whole) and family.sets.option(whole, level) == option
      }
    }
  } by {
    answers_can_be_completed(family, groups, group.levels, item)
  }
}
