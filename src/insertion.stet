// An insertion sort, which follows each call of `sorted.sort_unstable`. That one is fast, but makes
// no claim about the order. This one does, and on a list that's in order already, it only compares
// each item with its neighbor.

pub inline fn sort<T: Plain>(edit items: [T], before: fn(T, T) -> Bool) {
  claim is_permutation(items, old items)
  claim every later in 0..items.size {
    every earlier in 0..later { not before(items[later], items[earlier]) }
  }

  for next in 0..items.size {
    var at = next
    while at > 0 and before(items[at], items[at - 1]) {
      invariant every later in 0..next + 1 {
        every earlier in 0..later { later == at or not before(items[later], items[earlier]) }
      }

      items.swap(at - 1, at)
      at -= 1
    }
  }
}
