// Finds which measurements contradict each other.
import ./family { Family }
import ./notebook { Measurement }
import ./prediction { Prediction, predict }
import ./record { Record }
import ./survivors { solve }

// `otherwise` is what the rest of the notebook predicts in its place, or none if the rest has a
// contradiction too.
pub data Suspect { measurement: Measurement, otherwise: Prediction? }

// Given measurements that no rules explain, returns some that still contradict each other, but
// wouldn't without any one of them. They're in their original order.
pub fn suspects(
  edit family: Family,
  records: [Record],
  measurements: [Measurement],
) -> List<Suspect> {
  culprits(edit family, records, measurements).map(index => {
    measurement = measurements[index]
    rest = measurements[..index] + measurements[index + 1..]
    left = solve(edit family, records, rest) else return Suspect { measurement, otherwise: none }
    predictions = predict(edit family, left, records, measurement.record)
    Suspect {
      measurement,
      otherwise: predictions.first_where(it => it.quantity == measurement.quantity),
    }
  })
}

// Each round finds the shortest prefix that contradicts the culprits so far. Its last measurement
// is needed, and none after it are.
fn culprits(edit family: Family, records: [Record], measurements: [Measurement]) -> List<Size> {
  var indexes = List<Size>(), found = List<Measurement>(), end = measurements.size
  while solve(edit family, records, found) is not none {
    var consistent = 0, conflicting = end
    while conflicting - consistent > 1 {
      middle = (consistent + conflicting) / 2
      if solve(edit family, records, measurements[..middle] + copy found) is none {
        conflicting = middle
      } else {
        consistent = middle
      }
    }

    end = conflicting - 1
    indexes.push(end)
    found.push(measurements[end])
  }

  indexes.reversed()
}
