// What a prediction means, for the claims in prediction.stet.
part of prediction

pub spec fn Prediction.is_right(
  self,
  family: Family,
  survivors: Survivors,
  records: [Record],
  id: Int,
) -> Bool {
  opaque
  items = family.sets.items()

  // A value is certain exactly when every survivor would print it.
  (every value: Int {
    (@certain() == value) == every item: Item {
      if survivors.has(family, item) { prints(family, item, records, id, @subject, value) }
    }
  })
    // Each share is the number of survivors that would print its value, and no value is left out.
    and @survivors == items.count(item => survivors.has(family, item))
    and (every share in @shares {
      share.survivors == items.count(
        item => survivors.has(family, item)
          and prints(family, item, records, id, @subject, share.value)
      )
    })
    and every item: Item {
      if survivors.has(family, item) {
        any share in @shares { prints(family, item, records, id, @subject, share.value) }
      }
    }
}

spec fn prints(
  family: Family,
  item: Item,
  records: [Record],
  id: Int,
  subject: Subject,
  value: Int,
) -> Bool {
  subject.printed_by(family.compiler(records, item), id) == value
}

// Whether it has a share for each of the cases.
spec fn Prediction.tallies(
  self,
  family: Family,
  survivors: Survivors,
  start: Group,
  cases: Cases<Int>,
) -> Bool {
  (not survivors.is_sound(family)
      or @survivors == family.sets.items().count(item => survivors.has(family, item)))
    and (every share in @shares { share.counts_case(family, survivors, start, cases) })
    and every value, _ in cases {
      any share in @shares { share.value == value }
    }
}

spec fn Share.counts_case(
  self,
  family: Family,
  survivors: Survivors,
  start: Group,
  cases: Cases<Int>,
) -> Bool {
  set = cases.get(@value) else return false
  if not (survivors.is_sound(family)
      and start.joins(family, survivors.groups)
      and start.has_part(family, set)) {
    return true
  }

  @survivors
    == family.sets.items().count(item => survivors.has(family, item) and family.has(set, item))
}

proof fn tally_is_right(
  family: Family,
  survivors: Survivors,
  start: Group,
  records: [Record],
  id: RecordId,
  cases: Cases<Int>,
  prediction: Prediction,
) {
  spec subject = prediction.subject

  require survivors.is_sound(family), start.joins(family, survivors.groups)
  require decide_layout(start.levels, family, records, id)
  require are_values(family, cases, start.set, records, id, subject)
  require prediction.tallies(family, survivors, start, cases)

  claim prediction.is_right(family, survivors, records, id)

  items = family.sets.items()

  prove every share in prediction.shares {
    share.survivors == items.count(
      item => survivors.has(family, item)
        and prints(family, item, records, id, subject, share.value)
    )
  } by {
    set = cases[share.value]
    prove every item: Item {
      family.has(set, item)
        == (family.has(start.set, item) and prints(family, item, records, id, subject, share.value))
    }

    prove start.has_part(family, set)
    count_same(
      items,
      item => survivors.has(family, item) and family.has(set, item),
      item => survivors.has(family, item)
        and prints(family, item, records, id, subject, share.value),
    )
  }

  prove every item: Item {
    if survivors.has(family, item) {
      any share in prediction.shares { prints(family, item, records, id, subject, share.value) }
    }
  }

  some_rules_survive(family, survivors)
  prove every value: Int {
    if every item: Item {
      if survivors.has(family, item) { prints(family, item, records, id, subject, value) }
    } {
      prediction.certain() == value
    }
  }
}
