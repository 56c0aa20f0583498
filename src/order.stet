// The answer of a comparison.
pub type Order = less | equal | greater

pub inline fn of_lengths(x: i128, y: i128) -> Order {
  if x < y { :less } else if x > y { :greater } else { :equal }
}

pub inline fn of_keys(x: u64, y: u64) -> Order {
  if x < y { :less } else if x > y { :greater } else { :equal }
}
