// Finds the middle of some values, for a median.

// For an odd number of values, these are the same one.
pub fn middle_two<T: Ordered + Copy>(values: [T]) -> (T, T) {
  require not values.is_empty()

  claim values.has(result.0) and has_rank(values, result.0, (values.size - 1) / 2)
  claim values.has(result.1) and has_rank(values, result.1, values.size / 2)

  in_order = values.sorted()
  (in_order[(values.size - 1) / 2], in_order[values.size / 2])
}

// Whether `value` comes at this position, counting from 0 for the least.
pub spec fn has_rank<T: Ordered>(values: [T], value: T, rank: Int) -> Bool {
  values.count(it => it < value) <= rank < values.count(it => it <= value)
}
