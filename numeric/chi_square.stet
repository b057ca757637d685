// The chi-square distribution, which the squared distances of a normal class's members follow.

// Returns the value that `probability` of the distribution lies below.
pub fn quantile(probability: F64, freedom: Size) -> F64 {
  require 0.0 < probability < 1.0

  if freedom == 0 { return 0.0 }

  var low = 0.0, high = F64(freedom)
  while is_below_quantile(high, probability, freedom) { high *= 2.0 }

  // This halves the range until no number lies inside it.
  loop {
    middle = (low + high) / 2.0
    if middle == low or middle == high { return high }
    if is_below_quantile(middle, probability, freedom) { low = middle } else { high = middle }
  }
}

// Compares the smaller tail, whose digits would be lost if it were taken from 1.
fn is_below_quantile(value: F64, probability: F64, freedom: Size) -> Bool {
  if probability < 0.5 {
    lower_tail(value, freedom) < probability
  } else {
    upper_tail(value, freedom) > 1.0 - probability
  }
}

// Starts from the tail for 0 or 1 degrees of freedom, and adds a term for every two more.
fn upper_tail(value: F64, freedom: Size) -> F64 {
  var tail = if freedom % 2 == 1 { (value / 2.0).sqrt().erfc() } else { 0.0 }
  for reached in freedom % 2..freedom by 2 { tail += term(value, reached) }
  tail
}

// Adds the terms that `upper_tail` leaves out. They only shrink, for a value up to the mean.
fn lower_tail(value: F64, freedom: Size) -> F64 {
  var tail = 0.0, reached: Int = freedom
  loop {
    sum = tail + term(value, reached)
    if sum == tail { return tail }
    tail = sum
    reached += 2
  }
}

// What two more degrees of freedom add to the upper tail.
fn term(value: F64, freedom: Int) -> F64 {
  (half, power) = (value / 2.0, F64(freedom) / 2.0)
  (power * half.ln() - half - (power + 1.0).ln_gamma()).exp()
}
