part of model

pub proof fn first_unequal_is_at(orders: [Order], at: Int) {
  require 0 <= at < orders.size, orders[at] is not :equal
  require every i in 0..at { orders[i] is :equal }
  claim first_unequal(orders) == orders[at]
}

pub proof fn first_unequal_of_both(first: [Order], second: [Order]) {
  claim first_unequal(first + second) == then(first_unequal(first), first_unequal(second))
}

pub proof fn bytes_in_two_parts(a: [u8], b: [u8], start: Int, middle: Int, end: Int) {
  require start <= middle <= end
  decreases middle - start
  claim bytes_order(a, b, start, end)
    == then(bytes_order(a, b, start, middle), bytes_order(a, b, middle, end))

  if start < middle { bytes_in_two_parts(a, b, start + 1, middle, end) }
}

pub proof fn same_texts_are_equal(a: [u8], b: [u8], start: Int, end: Int) {
  require are_same(a, b, start, end)
  decreases end - start
  claim text_order(a, b, start, end) is :equal

  if start < end { same_texts_are_equal(a, b, start + 1, end) }
}

pub proof fn same_bytes_are_equal_slices(a: [u8], b: [u8], start: Int, end: Int) {
  require 0 <= start <= end <= min(a.size, b.size)
  claim are_same(a, b, start, end) == (a[start..end] == b[start..end])
}
