import random

test "the transform agrees with its definition" {
  size = each(2, 4, 8, 32, 64)
  var rng = random.new(size)
  values = List.filled_by(size, _ => Complex { re: rng.normal(), im: rng.normal() })
  var spectrum = copy values, fft = Fft.new(size)
  fft.transform(edit spectrum)

  for bin, found in spectrum {
    var sum = complex.zero
    for index, value in values { sum += value * complex.unit(-F64(bin * index) / F64(size)) }
    expect (found - sum).power() < 1e-20
  }
}

test size_for {
  0  => 2
  64 => 64
  65 => 128
}
