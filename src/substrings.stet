// Lemmas about a text that's inside another, for the claims about what's printed.

pub proof fn contains_middle(before: [u8], middle: [u8], after: [u8]) {
  claim (before + middle + after).contains(middle)

  prove appears_at(before + middle + after, middle, before.size)
}

pub proof fn contains_inner(outer: [u8], middle: [u8], inner: [u8]) {
  claim if outer.contains(middle) and middle.contains(inner) { outer.contains(inner) }

  prove every i in 0..=outer.size, j in 0..=middle.size {
    if appears_at(outer, middle, i) and appears_at(middle, inner, j) {
      appears_at(outer, inner, i + j)
    }
  }
}

pub proof fn stays_inside(before: [u8], middle: [u8], after: [u8], inner: [u8]) {
  claim if middle.contains(inner) { (before + middle + after).contains(inner) }

  contains_middle(before, middle, after)
  contains_inner(before + middle + after, middle, inner)
}

pub proof fn join_contains(items: [[u8]], separator: [u8], at: Int) {
  require 0 <= at < items.size
  claim items.join(separator).contains(items[at])
  decreases items.size

  earlier = items[..items.size - 1]
  last = items[items.size - 1]
  if items.size == 1 {
    contains_middle([], last, [])
  } else if at == items.size - 1 {
    contains_middle(earlier.join(separator) + separator, last, [])
  } else {
    join_contains(earlier, separator, at)
    stays_inside([], earlier.join(separator), separator + last, items[at])
  }
}
