import ./bench { detector_at }

test "a confidence is eight times the log-likelihood ratio, and is never 0 or -128" {
  var bits = List<Confidence>()
  symbols = [0.5, -0.25, 0.0, -1e-9, 1e30, -1e30].map(re => Complex { re, im: 9.0 })
  detector_at(:bpsk, 0.0).add_bits(symbols, edit bits)
  expect bits == [16, -8, 1, -1, 127, -127]
}
