// Groups items by a key. The prelude's group_by does the same, but doesn't claim the groups' order.

// Each key once, in order of first appearance.
pub spec fn distinct<K: Exact>(keys: [K]) -> [K] {
  claim every key in keys { result.has(key) }
  claim every key in result { keys.has(key) }
  claim every at in 0..result.size {
    every earlier in 0..at { result[at] != result[earlier] }
  }

  last = keys.last() else return []
  earlier = distinct(keys[..keys.size - 1])
  if earlier.has(last) { earlier } else { earlier + [last] }
}

// Returns the items of each key, in the order of their first items.
pub fn in_order<T: Copy + Equal, K: Key + Copy>(items: [T], key: fn(T) -> K) -> List<List<T>> {
  spec keys = distinct(items.map(key))
  claim result.size == keys.size
  claim every at in 0..keys.size { result[at] == items.filter(item => key(item) == keys[at]) }

  var groups = Map<K, List<T>>()
  for at, item in items {
    invariant groups.keys() == distinct(items[..at].map(key))
    invariant every name, group in groups { group == items[..at].filter(each => key(each) == name) }

    prove items[..at + 1] == items[..at] + [item]
    prove if not groups.has(key(item)) { not items[..at].map(key).has(key(item)) }
    prove if not groups.has(key(item)) { items[..at].filter(each => key(each) == key(item)) == [] }
    groups.get_or_insert(key(item), []).push(item)
  }

  groups.values()
}

spec fn total_for<T: Exact, K: Exact>(
  items: [T],
  key: fn(T) -> K,
  amount: fn(T) -> Int,
  keys: [K],
) -> Int {
  items.sum(item => if keys.has(key(item)) { amount(item) } else { 0 })
}

// Every item is in just one group, so the groups' totals add up to that of the items.
pub proof fn totals_add_up<T: Exact, K: Exact>(
  items: [T],
  key: fn(T) -> K,
  amount: fn(T) -> Int,
  keys: [K],
  totals: [Int],
) {
  require totals.size == keys.size
  require every at in 0..keys.size {
    totals[at] == items.filter(item => key(item) == keys[at]).sum(amount)
      and every earlier in 0..at { keys[at] != keys[earlier] }
  }

  claim totals.sum() == total_for(items, key, amount, keys)

  if keys.last() is some(last) {
    spec earlier = keys[..keys.size - 1]
    totals_add_up(items, key, amount, earlier, totals[..keys.size - 1])
  }
}
