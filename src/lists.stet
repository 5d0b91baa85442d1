// Keeps the first of each value, in order.
pub fn once_each<T: Key + Copy + Owned>(values: [T]) -> List<T> {
  claim every value: T { result.has(value) == values.has(value) }
  claim (result.size == 0) == (values.size == 0)

  // Most of a record's lists are this short, and building a Set for each would be slow.
  if values.size < 2 { copy values } else { Set.of(values).into_list() }
}
