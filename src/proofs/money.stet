// The arithmetic of a number's digits: adding zeros, taking them off, and what a fraction is worth.

part of money

proof fn each_zero_is_times_ten(digits: [u8], zeros: Int) {
  require zeros >= 0
  claim value_of_digits(digits + repeated_byte('0', zeros), 10)
    == value_of_digits(digits, 10) * Int(10).power(zeros)

  if zeros > 0 { each_zero_is_times_ten(digits, zeros - 1) }
}

// `digits` has `places` decimal places. It's the same number when it's padded to `one` or `other`.
proof fn moving_the_point(digits: [u8], places: Int, one: Int, other: Int) {
  require 0 <= places, places <= one, places <= other
  claim value_of_digits(digits + repeated_byte('0', one - places), 10) * Int(10).power(other)
    == value_of_digits(digits + repeated_byte('0', other - places), 10) * Int(10).power(one)

  // Each side is the value of `digits` times ten to the power `one + other - places`.
  each_zero_is_times_ten(digits, one - places)
  each_zero_is_times_ten(digits, other - places)
  power_of_sum(10, one - places, other)
  power_of_sum(10, other - places, one)
}

proof fn each_digit_is_a_char(digits: [u8]) {
  require every digit in digits { '0' <= digit <= '9' }
  claim digits.char_count() == digits.size

  if digits.size > 0 { each_digit_is_a_char(digits[..digits.size - 1]) }
}

// The digits after the point are worth less than one, and nothing just if they're all zeros.
proof fn a_fraction_is_under_one(whole: [u8], fraction: [u8]) {
  require every digit in fraction { '0' <= digit <= '9' }

  spec one = Int(10).power(fraction.size)
  spec part = value_of_digits(whole + fraction, 10) - value_of_digits(whole, 10) * one
  claim 0 <= part < one
  claim (part > 0) == any digit in fraction { digit != '0' }

  if fraction.size > 0 {
    a_fraction_is_under_one(whole, fraction[..fraction.size - 1])
  }
}
