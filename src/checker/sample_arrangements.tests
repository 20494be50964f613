// A helper for the checker's tests.
import ./arrangement { Arrangement }

pub fn arranged(labels: [Int]) -> Arrangement {
  Arrangement.from_labels(labels) else panic("a bad sample")
}
