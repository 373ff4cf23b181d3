// Complex numbers. Angles here, and everywhere in the library, are in turns.

import math { tau }

pub data Complex { re: F64, im: F64 }

pub Complex is vector

pub const zero = Complex { re: 0.0, im: 0.0 }

// Returns the point on the unit circle that's at an angle.
pub fn unit(turns: F64) -> Complex {
  radians = tau * (turns - turns.round())
  Complex { re: radians.cos(), im: radians.sin() }
}

pub fn Complex.times(self, other: Complex) -> Complex {
  Complex { re: @re * other.re - @im * other.im, im: @re * other.im + @im * other.re }
}

pub fn Complex.conj(self) -> Complex { Complex { re: @re, im: -@im } }

pub fn Complex.power(self) -> F64 { @re * @re + @im * @im }

pub fn Complex.angle(self) -> F64 { @im.atan2(@re) / tau }

// Returns the sum of the values, each turned back by the one that's in its place in `expected`.
pub fn correlate(values: [Complex], expected: [Complex]) -> Complex {
  require values.size == expected.size

  var sum = copy zero
  for index, value in values { sum += value * expected[index].conj() }
  sum
}
