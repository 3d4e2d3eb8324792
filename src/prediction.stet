// What the survivors say that the machine would print for a record.
part prediction_meaning

import ./diagram { Item, Subset, agree_at }
import ./family { Cases, Family }
import ./outcomes { are_values }
import ./record { Record, RecordId }
import ./subject { Subject }
import ./survivors { Group, Survivors, decide_layout, some_rules_survive }

// A value, and how many survivors give it.
pub data Share { value: Int, survivors: Int } where survivors > 0

// The shares are in order of value, and account for all the survivors.
pub data Prediction { subject: Subject, survivors: Int, shares: List<Share> }
  where shares.sum(share => share.survivors) == survivors

// Predicts each named member's position, and then the size. With `shows_inner`, that includes the
// members of the records inside it.
pub fn predict(
  edit family: Family,
  survivors: Survivors,
  records: [Record],
  id: RecordId,
  shows_inner: Bool = false,
) -> List<Prediction> {
  proved require survivors.is_sound(family)
  claim family.keeps(old family)
  claim if succeeds {
    every prediction in result { prediction.is_right(family, survivors, records, id) }
  }

  // Each path to a named member has exactly one row, and so has the size. Nothing else has any.
  claim every subject: Subject {
    if succeeds and shows_inner {
      result.count(it => it.subject == subject) == Int(subject.needs_row(records, id))
    }
  }

  start = survivors.concerning(edit family, records, id)
  rows = if shows_inner {
    outcomes.each_inner_quantity(edit family, start.set, records, id)
  } else {
    outcomes.each_quantity(edit family, start.set, records, id)
  }

  prove survivors.is_sound(family) and start.joins(family, survivors.groups)
  prove decide_layout(start.levels, family, records, id)
  var found = List<Prediction>()
  for at, (subject, cases) in rows {
    invariant every goal: Subject {
      found.count(it => it.subject == goal) == rows[..at].count(row => row.0 == goal)
    }

    invariant every prediction in found { prediction.is_right(family, survivors, records, id) }

    prediction = tally(family, survivors, start, subject, cases)
    proof tally_is_right(family, survivors, start, records, id, cases, prediction)
    found.push(prediction)
  }

  found
}

fn tally(
  family: Family,
  survivors: Survivors,
  start: Group,
  subject: Subject,
  cases: Cases<Int>,
) -> Prediction {
  claim result.subject == subject and result.tallies(family, survivors, start, cases)

  var shares = List<Share>()
  for value, set in cases {
    invariant every share in shares { share.counts_case(family, survivors, start, cases) }
    invariant every done, _ in cases {
      _rest.has(done) or any share in shares { share.value == done }
    }

    shares.push(Share { value, survivors: survivors.count_in(family, start, set) })
  }

  shares.sort_by(share => share.value)
  Prediction { subject, survivors: survivors.count(family), shares }
}

// Returns the value, if it's certain.
pub fn Prediction.certain(self) -> Int? {
  // It's certain exactly when all the survivors give one value.
  claim (result is not none) == @shares.any(share => share.survivors == @survivors)
  claim if result is some(value) {
    every share in @shares { share.value == value }
  }

  if @shares is [only] { only.value } else { none }
}
