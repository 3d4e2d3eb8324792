// What groups of choices mean, for the claims in survivors.stet.
part of survivors

// Whether a group's set has an item, and restricts only the group's own levels.
spec fn Group.is_sound(self, family: Family) -> Bool {
  family.is_set(@set) and (any item: Item { family.has(@set, item) }) and every a: Item, b: Item {
    if agree_at(@levels, a, b) { family.has(@set, a) == family.has(@set, b) }
  }
}

spec fn agree_at(levels: Levels, a: Item, b: Item) -> Bool {
  every level in 0..max_levels {
    if has_bit32(levels, level) { a[level] == b[level] }
  }
}

// Whether the groups are sound, and have each of these levels once, and no others.
spec fn divides(family: Family, groups: [Group], levels: Levels) -> Bool {
  (every group in groups { group.is_sound(family) })
    and every level in 0..max_levels { owners(groups, level) == Int(has_bit32(levels, level)) }
}

spec fn owners(groups: [Group], level: Int) -> Int {
  groups.count(group => has_bit32(group.levels, level))
}

spec fn all_have(family: Family, groups: [Group], item: Item) -> Bool {
  every group in groups { family.has(group.set, item) }
}

// Whether the groups divide up another's levels, and together allow just what it does.
spec fn is_partition(family: Family, groups: [Group], whole: Group) -> Bool {
  divides(family, groups, whole.levels) and every item: Item {
    all_have(family, groups, item) == family.has(whole.set, item)
  }
}

// Whether a set of rules survives.
pub spec fn Survivors.has(self, family: Family, item: Item) -> Bool {
  all_have(family, @groups, item)
}

// Whether these are survivors in this family, in groups that really are independent.
pub spec fn Survivors.is_sound(self, family: Family) -> Bool {
  (every group in @groups { group.is_sound(family) }) and every level in 0..max_levels {
    owners(@groups, level) == Int(level < family.questions.size)
  }
}

// Whether the choices at these levels decide all that can be measured of a record.
spec fn decide_layout(levels: Levels, family: Family, records: [Record], id: RecordId) -> Bool {
  every a: Item, b: Item, quantity: Quantity {
    if agree_at(levels, a, b) {
      quantity.printed_by(family.compiler(records, a), id)
        == quantity.printed_by(family.compiler(records, b), id)
    }
  }
}
