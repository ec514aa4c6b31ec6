// Lemmas about counting the items of any list.

pub proof fn at_most_one<T: Exact>(items: [T], is_wanted: fn(T) -> Bool) {
  require every j in 0..items.size {
    every i in 0..j { not (is_wanted(items[i]) and is_wanted(items[j])) }
  }

  claim items.count(is_wanted) <= 1

  if items.size > 0 { at_most_one(items[..items.size - 1], is_wanted) }
}

// If each value's index belongs to just one holder, then counting either gives the same number.
pub proof fn count_by_holder<Holder: Exact, Value: Exact>(
  holders: [Holder],
  values: [Value],
  index_of: fn(Holder) -> Int,
  is_wanted: fn(Value) -> Bool,
) {
  require every at in 0..values.size { holders.count(holder => index_of(holder) == at) == 1 }

  claim holders.count(holder => is_wanted_at(values, index_of(holder), is_wanted))
    == values.count(is_wanted)

  if values.last() is some(last) {
    earlier = values[..values.size - 1]
    count_by_holder(holders, earlier, index_of, is_wanted)
    if is_wanted(last) {
      count_either(
        holders,
        holder => is_wanted_at(values, index_of(holder), is_wanted),
        holder => is_wanted_at(earlier, index_of(holder), is_wanted),
        holder => index_of(holder) == earlier.size,
      )
    }
  }
}

pub spec fn is_wanted_at<T: Exact>(values: [T], at: Int, is_wanted: fn(T) -> Bool) -> Bool {
  0 <= at < values.size and is_wanted(values[at])
}

pub proof fn count_either<T: Exact>(
  items: [T],
  is_either: fn(T) -> Bool,
  is_one: fn(T) -> Bool,
  is_other: fn(T) -> Bool,
) {
  require every item in items {
    Int(is_either(item)) == Int(is_one(item)) + Int(is_other(item))
  }

  claim items.count(is_either) == items.count(is_one) + items.count(is_other)

  if items.size > 0 {
    count_either(items[..items.size - 1], is_either, is_one, is_other)
  }
}

pub proof fn count_in_step<A: Exact, B: Exact>(
  a: [A],
  b: [B],
  is_wanted_a: fn(A) -> Bool,
  is_wanted_b: fn(B) -> Bool,
) {
  require a.size == b.size and every at in 0..a.size { is_wanted_a(a[at]) == is_wanted_b(b[at]) }

  claim a.count(is_wanted_a) == b.count(is_wanted_b)

  if a.size > 0 {
    count_in_step(a[..a.size - 1], b[..b.size - 1], is_wanted_a, is_wanted_b)
  }
}
