// Lists a subset of a family in full, so that a test can compare it with the model's.
import ./diagram { Subset }
import ./family { Family }
import ./rules { Rules }

pub fn rules_in(family: Family, set: Subset) -> Set<Rules> {
  Set.of(List.filled_by(family.count(set), index => family.rules_at(set, index)))
}
