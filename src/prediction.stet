// What the survivors say that the machine would print for a record.
import ./family { Family }
import ./notebook { Quantity }
import ./outcomes
import ./record { Record, RecordId }
import ./survivors { Survivors }

// A value, and how many survivors give it.
pub data Share { value: Int, survivors: Int } where survivors > 0

// The shares are in order of value, and account for all the survivors.
pub data Prediction { quantity: Quantity, survivors: Int, shares: List<Share> }
  where shares.sum(share => share.survivors) == survivors

// Predicts each named member's position, and then the size.
pub fn predict(
  edit family: Family,
  survivors: Survivors,
  records: [Record],
  id: RecordId,
) -> List<Prediction> {
  start = survivors.concerning(edit family, records, id)
  outcomes.each_quantity(edit family, start.set, records, id).map(((quantity, cases)) => {
    shares =
      cases.map((value, set) => Share { value, survivors: survivors.count_in(family, start, set) })
    Prediction {
      quantity,
      survivors: survivors.count(family),
      shares: shares.sorted_by(share => share.value),
    }
  })
}

// Returns the value, if it's certain.
pub fn Prediction.certain(self) -> Int? {
  // It's certain exactly when all the survivors give one value.
  claim (result is not none) == @shares.any(share => share.survivors == @survivors)
  claim if result is some(value) {
    every share in @shares { share.value == value }
  }

  if @shares is [only] { only.value } else { none }
}
