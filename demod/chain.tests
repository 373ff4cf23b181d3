fn turned(modulation: Modulation, count: Int) -> List<Confidence> {
  var bits: List<Confidence> = [1, 2]
  turn_bits(edit bits, modulation, count)
  bits
}

test turned {
  :bpsk, -1 => [-1, -2]
  :bpsk, 2  => [1, 2]
  :qpsk, 1  => [-2, 1]
  :qpsk, -1 => [2, -1]
  :qpsk, 6  => [-1, -2]
}
