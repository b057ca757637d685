// The chi-square distribution, which the squared distances of a normal class's members follow.

// Returns the value that `probability` of the distribution lies below.
pub fn quantile(probability: F64, freedom: Size) -> F64 {
  require 0.0 < probability < 1.0

  if freedom == 0 { return 0.0 }

  tail = 1.0 - probability
  var low = 0.0, high = F64(freedom)
  while upper_tail(high, freedom) > tail { high *= 2.0 }

  // Each pass settles one of an F64's 53 bits.
  for _ in 0..53 {
    middle = (low + high) / 2.0
    if upper_tail(middle, freedom) > tail { low = middle } else { high = middle }
  }

  high
}

// Starts from the tail for 0 or 1 degrees of freedom, and adds a term for every two more.
fn upper_tail(value: F64, freedom: Size) -> F64 {
  half = value / 2.0
  var tail = if freedom % 2 == 1 { half.sqrt().erfc() } else { 0.0 }
  for reached in freedom % 2..freedom by 2 {
    power = F64(reached) / 2.0
    tail += (power * half.ln() - half - (power + 1.0).ln_gamma()).exp()
  }

  tail
}
