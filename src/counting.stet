// A lemma for showing that a loop or a recursion ends, by counting what it has left.

// If all that passes `narrow` passes `wide`, and the item `at` only passes `wide`, fewer pass
// `narrow`.
pub proof fn counts_fewer<T: Exact>(
  items: [T],
  narrow: fn(T) -> Bool,
  wide: fn(T) -> Bool,
  at: Int,
) {
  require 0 <= at < items.size, wide(items[at]), not narrow(items[at])
  require every item in items {
    if narrow(item) { wide(item) }
  }

  claim items.count(narrow) < items.count(wide)
}
