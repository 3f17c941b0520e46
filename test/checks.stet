// What the scripts in this folder share.
import cutoffs { Observation }

pub data WrongAnswer { check: Text, row: Int? }

pub fn verify(check: Str, is_right: Bool, row: Int? = none) {
  if not is_right { fail WrongAnswer { check, row } }
}

pub fn minute(n: Int) -> Moment { Moment.epoch() + n * 1m }

// A history whose one source is "orders".
pub fn stored_orders(orders: [Observation]) -> Map<Text, List<Observation>> {
  Map.of_pairs([(copy "orders", copy orders)])
}
