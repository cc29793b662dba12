// Rounding near the limits on a job's time step, tensions and clamps.

// Few decimals are exact as floats, so a number that's right at a limit can come out just over it:
// 0.00205 is more than 41 / 100 / 200. A limit is stretched by this factor to let it pass.
pub const allowance = 1.0 + 1e-13

// Keeps the first digits of a positive number, as it prints, and drops the rest.
pub fn down(value: F64, significant_digits: Int) -> F64 {
  var (digits, exponent) = value.decimal_digits() else panic("the value is finite")
  while digits >= u64(10).pow(significant_digits) {
    digits /= 10
    exponent += 1
  }

  F64.from_decimal(digits, exponent)
}
