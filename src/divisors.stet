// Common factors of whole numbers.
import big { Integer }

pub fn divide_exactly(number: Integer, divisor: Integer) -> Integer {
  division = number.div_rem_truncated(divisor) else panic("the divisor is positive")
  division.quotient
}

pub fn greatest_common_divisor(numbers: [Integer]) -> Integer {
  var common = big.Nat.zero()
  for number in numbers { common = common.gcd(number.magnitude) }
  if common.is_zero() { Integer.from_int(1) } else { common.to_integer() }
}
