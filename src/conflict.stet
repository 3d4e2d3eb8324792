// Finds which measurements contradict each other.
import ./diagram { Item }
import ./family { Family }
import ./notebook { Measurement, explains }
import ./prediction { Prediction, predict }
import ./record { Record }
import ./survivors { is_explicable, solve }

// `otherwise` is what the rest of the notebook predicts in its place, or none if the rest has a
// contradiction too.
pub data Suspect { measurement: Measurement, otherwise: Prediction? }

// Given measurements that no rules explain, returns some that still contradict each other, but
// wouldn't without any one of them. They're in their original order.
pub fn suspects(
  edit family: Family,
  records: [Record],
  measurements: [Measurement],
) -> List<Suspect> {
  proved require not is_explicable(family, records, measurements)
  claim if succeeds {
    every suspect in result { measurements.has(suspect.measurement) }
  }

  // Every set of rules gets one of them wrong.
  claim every item: Item {
    if succeeds {
      any suspect in result { not fits(old family, records, item, suspect.measurement) }
    }
  }

  // But for each of them, some set of rules gets all the others right.
  claim if succeeds {
    every left_out in 0..result.size {
      any item: Item {
        every at, suspect in result {
          at == left_out or fits(old family, records, item, suspect.measurement)
        }
      }
    }
  }

  indexes = culprits(edit family, records, measurements)
  var found = List<Suspect>()
  for at, index in indexes {
    invariant found.size == at
    invariant every done in 0..at { found[done].measurement == measurements[indexes[done]] }

    otherwise = predicted_without(edit family, records, measurements, index)
    found.push(Suspect { measurement: measurements[index], otherwise })
  }

  found
}

// Whether an item's rules explain one measurement.
spec fn fits(family: Family, records: [Record], item: Item, measurement: Measurement) -> Bool {
  measurement.quantity.printed_by(family.compiler(records, item), measurement.record)
    == measurement.value
}

fn predicted_without(
  edit family: Family,
  records: [Record],
  measurements: [Measurement],
  index: Size,
) -> Prediction? {
  measurement = measurements[index]
  left = try solve(edit family, records, measurements[..index] + measurements[index + 1..])
  predict(edit family, left, records, measurement.record)
    .first_where(it => it.subject.quantity == measurement.quantity)
}

// Each round finds the shortest prefix that contradicts the culprits so far. Its last measurement
// is needed, and none after it are. A long record costs most to solve with nothing beside it, so
// the empty prefix is only tried once the search comes down to it.
fn culprits(edit family: Family, records: [Record], measurements: [Measurement]) -> List<Size> {
  spec first = old family
  proved require not is_explicable(family, records, measurements)
  claim if succeeds {
    every index in result { index < measurements.size }
  }

  claim if succeeds {
    not any item: Item { fits_all(first, records, item, measurements, 0, result) }
  }

  claim if succeeds {
    every left_out in 0..result.size {
      any item: Item {
        every at, index in result {
          at == left_out or fits(first, records, item, measurements[index])
        }
      }
    }
  }

  var indexes = List<Size>(), end = measurements.size
  loop {
    invariant family.keeps(first) and 0 <= end <= measurements.size
    invariant every index in indexes { end <= index < measurements.size }
    invariant every j in 0..indexes.size, i in 0..j { indexes[i] < indexes[j] }
    invariant every culprit in indexes { is_needed(first, records, measurements, culprit, indexes) }

    // The culprits so far still contradict the measurements before them.
    invariant not any item: Item { fits_all(first, records, item, measurements, end, indexes) }

    var consistent = -1, conflicting = end
    while conflicting - consistent > 1 {
      invariant consistent < 0 or any item: Item {
        fits_all(first, records, item, measurements, consistent, indexes)
      }

      // So the measurement that's needed lies between the two.
      invariant not any item: Item {
        fits_all(first, records, item, measurements, conflicting, indexes)
      }

      middle = (consistent + conflicting) / 2
      if are_consistent(edit family, records, measurements, middle, indexes) {
        consistent = middle
      } else {
        conflicting = middle
      }
    }

    if conflicting == 0 { return indexes }
    end = conflicting - 1
    indexes.insert(0, end)
  }
}

// Whether any rules explain the first `count` measurements, and those at these indexes.
fn are_consistent(
  edit family: Family,
  records: [Record],
  measurements: [Measurement],
  count: Size,
  indexes: [Size],
) -> Bool {
  claim family.keeps(old family)
  claim if succeeds {
    result == any item: Item {
      fits_all(old family, records, item, measurements, count, indexes)
    }
  }

  chosen = measurements[..count] + indexes.map(index => measurements[index])
  solve(edit family, records, chosen) is not none
}

spec fn fits_all(
  family: Family,
  records: [Record],
  item: Item,
  measurements: [Measurement],
  count: Int,
  indexes: [Size],
) -> Bool {
  every index, measurement in measurements {
    if index < count or indexes.has(index) { fits(family, records, item, measurement) }
  }
}

// Whether some rules explain all the measurements before a culprit, and the culprits after it.
spec fn is_needed(
  family: Family,
  records: [Record],
  measurements: [Measurement],
  culprit: Size,
  indexes: [Size],
) -> Bool {
  any item: Item {
    every index, measurement in measurements {
      if index < culprit or (index > culprit and indexes.has(index)) {
        fits(family, records, item, measurement)
      }
    }
  }
}
