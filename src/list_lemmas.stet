// Facts about lists of any kind, which proofs use. Nothing here runs.

// Two lists that each have the same items once differ only in their order.
pub proof fn same_items<T: Exact>(a: [T], b: [T]) {
  require has_no_repeats(a), has_no_repeats(b)
  require every item in a + b { lists(a, item) and lists(b, item) }
  claim is_permutation(a, b)
}

spec fn lists<T: Exact>(items: [T], item: T) -> Bool {
  any each in items { identical(each, item) }
}

spec fn has_no_repeats<T: Exact>(items: [T]) -> Bool {
  every j in 0..items.size {
    every i in 0..j { not identical(items[i], items[j]) }
  }
}
