// For proofs that a list has only some of another's items, unchanged and in their order.

pub spec fn is_subsequence<T: Exact>(part: [T], whole: [T]) -> Bool {
  claim if result { part.size <= whole.size }

  if part.size == 0 { return true }
  if whole.size == 0 { return false }
  earlier = whole[..whole.size - 1]
  is_subsequence(part, earlier)
    or (identical(part[part.size - 1], whole[whole.size - 1])
      and is_subsequence(part[..part.size - 1], earlier))
}

pub spec fn is_among<T: Exact>(item: T, items: [T]) -> Bool {
  any other in items { identical(other, item) }
}

pub proof fn of_filtered<T: Exact>(whole: [T], is_kept: fn(T) -> Bool) {
  claim is_subsequence(whole.filter(item => is_kept(item)), whole)

  if whole.size > 0 { of_filtered(whole[..whole.size - 1], is_kept) }
}

pub proof fn of_joined<T: Exact>(a: [T], whole_a: [T], b: [T], whole_b: [T]) {
  require is_subsequence(a, whole_a), is_subsequence(b, whole_b)

  claim is_subsequence(a + b, whole_a + whole_b)

  if whole_b.size > 0 {
    earlier = whole_b[..whole_b.size - 1]
    if is_subsequence(b, earlier) {
      of_joined(a, whole_a, b, earlier)
    } else {
      of_joined(a, whole_a, b[..b.size - 1], earlier)
    }
  }
}

pub proof fn of_each<T: Exact>(wholes: [[T]], part_of: fn([T]) -> List<T>) {
  require every whole in wholes { is_subsequence(part_of(whole), whole) }

  claim is_subsequence(wholes.flat_map(whole => part_of(whole)), wholes.flat_map(whole => whole))

  if wholes.last() is some(last) {
    earlier = wholes[..wholes.size - 1]
    of_each(earlier, part_of)
    of_joined(earlier.flat_map(it => part_of(it)), earlier.flat_map(it => it), part_of(last), last)
  }
}

pub proof fn of_subsequence<T: Exact>(part: [T], middle: [T], whole: [T]) {
  require is_subsequence(part, middle), is_subsequence(middle, whole)

  about is_subsequence(part, middle), is_subsequence(middle, whole)

  claim is_subsequence(part, whole)

  if part.size > 0 {
    earlier = whole[..whole.size - 1]
    if is_subsequence(middle, earlier) {
      of_subsequence(part, middle, earlier)
    } else if is_subsequence(part, middle[..middle.size - 1]) {
      of_subsequence(part, middle[..middle.size - 1], earlier)
    } else {
      of_subsequence(part[..part.size - 1], middle[..middle.size - 1], earlier)
    }
  }
}

pub proof fn adds_nothing<T: Exact>(part: [T], whole: [T]) {
  require is_subsequence(part, whole)

  claim every item in part { is_among(item, whole) }

  if part.size > 0 {
    earlier = whole[..whole.size - 1]
    if is_subsequence(part, earlier) {
      adds_nothing(part, earlier)
    } else {
      adds_nothing(part[..part.size - 1], earlier)
    }
  }
}
