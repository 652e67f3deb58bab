// A sort that takes no memory. Those in std may, and `sort_unstable` makes no claim about its
// order.

// Shell's sort. Items that tie may change places.
pub fn sort_in_place<T: Plain>(edit items: [T], before: pure fn(T, T) -> Bool) {
  proved require is_strict_weak_order(items, before)
  claim is_permutation(items, old items) and items.sorted(before)

  var gap = 1
  while gap < items.size / 3 { gap = 3 * gap + 1 }
  while gap > 1 {
    sort_at_gap(edit items, gap, before)
    gap /= 3
  }

  sort_at_gap(edit items, 1, before)
}

// Puts the items that are `gap` apart in order, by insertion.
fn sort_at_gap<T: Plain>(edit items: [T], gap: Size, before: pure fn(T, T) -> Bool) {
  proved require gap > 0 and is_strict_weak_order(items, before)
  claim is_permutation(items, old items) and is_strict_weak_order(items, before)
  claim if gap == 1 { items.sorted(before) }

  for end in gap..items.size {
    // The last pass is a plain insertion sort, so the order doesn't depend on the earlier ones.
    invariant if gap == 1 {
      every i in 1..min(end, items.size) { not before(items[i], items[i - 1]) }
    }

    var at = end
    while at >= gap and before(items[at], items[at - gap]) {
      invariant if gap == 1 {
        every i in 1..=end { i == at or not before(items[i], items[i - 1]) }
          and if 0 < at < end { not before(items[at + 1], items[at - 1]) }
      }

      items.swap(at, at - gap)
      at -= gap
    }
  }

  proof if gap == 1 { neighbors_suffice(items, items.size, before) }
}

proof fn neighbors_suffice<T: Exact>(items: [T], end: Int, before: fn(T, T) -> Bool) {
  require 0 <= end <= items.size and is_strict_weak_order(items, before)
  require every i in 1..end { not before(items[i], items[i - 1]) }
  claim every j in 0..end {
    every i in 0..j { not before(items[j], items[i]) }
  }

  if end > 1 { neighbors_suffice(items, end - 1, before) }
}
