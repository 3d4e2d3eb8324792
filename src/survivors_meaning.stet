// What groups of choices mean, for the claims in survivors.stet.
part of survivors

// Whether a group's set has an item, and restricts only the group's own levels.
spec fn Group.is_sound(self, family: Family) -> Bool {
  family.is_set(@set) and (any item: Item { family.has(@set, item) }) and every a: Item, b: Item {
    if agree_at(@levels, a, b) { family.has(@set, a) == family.has(@set, b) }
  }
}

// Whether the groups are sound, and have each of these levels once, and no others.
spec fn divides(family: Family, groups: [Group], levels: Levels) -> Bool {
  (every group in groups { group.is_sound(family) })
    and every level in 0..max_levels { owners(groups, level) == Int(has_bit32(levels, level)) }
}

spec fn owners(groups: [Group], level: Int) -> Int {
  groups.count(group => has_bit32(group.levels, level))
}

spec fn all_have(family: Family, groups: [Group], item: Item) -> Bool {
  every group in groups { family.has(group.set, item) }
}

// Whether the groups divide up another's levels, and together allow just what it does.
spec fn is_partition(family: Family, groups: [Group], whole: Group) -> Bool {
  divides(family, groups, whole.levels) and every item: Item {
    all_have(family, groups, item) == family.has(whole.set, item)
  }
}

// Whether a set of rules survives.
pub spec fn Survivors.has(self, family: Family, item: Item) -> Bool {
  all_have(family, @groups, item)
}

// Whether these are survivors in this family, in groups that really are independent.
pub spec fn Survivors.is_sound(self, family: Family) -> Bool {
  (every group in @groups { group.is_sound(family) }) and every level in 0..max_levels {
    owners(@groups, level) == Int(level < family.questions.size)
  }
}

// Whether the choices at these levels decide all that can be measured of a record.
pub spec fn decide_layout(levels: Levels, family: Family, records: [Record], id: RecordId) -> Bool {
  every a: Item, b: Item, subject: Subject {
    if agree_at(levels, a, b) {
      subject.printed_by(family.compiler(records, a), id)
        == subject.printed_by(family.compiler(records, b), id)
    }
  }
}

// Whether any rules in the family explain all the measurements.
pub spec fn is_explicable(family: Family, records: [Record], measurements: [Measurement]) -> Bool {
  any item: Item { explains(family.compiler(records, item), measurements) }
}

spec fn prints_each(compiler: Compiler, by_record: Map<RecordId, Map<Quantity, Int>>) -> Bool {
  every id, values in by_record { outcomes.prints_all(compiler, id, values) }
}

// Whether this group is some of these groups joined, and has nothing to do with the rest.
pub spec fn Group.joins(self, family: Family, groups: [Group]) -> Bool {
  @is_sound(family)
    and splits_none(@levels, groups)
    and (every level in family.questions.size..max_levels { not has_bit32(@levels, level) })
    and every item: Item {
      family.has(@set, item) == those_at_have(family, groups, @levels, item)
    }
}

// Whether each group has all of its levels among these, or none.
spec fn splits_none(levels: Levels, groups: [Group]) -> Bool {
  every group in groups { group.levels & levels == 0 or group.levels & ~levels == 0 }
}

// Whether the groups that have any of these levels all have an item.
spec fn those_at_have(family: Family, groups: [Group], levels: Levels, item: Item) -> Bool {
  every group in groups { group.levels & levels == 0 or family.has(group.set, item) }
}

// Whether a set is some of this group's, and restricts no other levels.
pub spec fn Group.has_part(self, family: Family, part: Subset) -> Bool {
  (every item: Item {
    if family.has(part, item) { family.has(@set, item) }
  }) and depends_only_on(@levels, item => family.has(part, item))
}

pub spec fn Survivors.some_give(self, family: Family, level: Int, answer: Answer) -> Bool {
  any item: Item { @has(family, item) and family.answer(item, level) == answer }
}

// Whether these are the rules that explain all the measurements: rules 1 and 2 of NOTES.md.
pub spec fn Survivors.are_exact(
  self,
  family: Family,
  records: [Record],
  measurements: [Measurement],
) -> Bool {
  @is_sound(family) and every item: Item {
    @has(family, item) == explains(family.compiler(records, item), measurements)
  }
}
