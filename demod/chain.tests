fn turned(modulation: Modulation, count: Int) -> List<Confidence> {
  turn_bits([1, 2], modulation, count)
}

test turned {
  :bpsk, -1 => [-1, -2]
  :bpsk, 2  => [1, 2]
  :qpsk, 1  => [-2, 1]
  :qpsk, -1 => [2, -1]
  :qpsk, 6  => [-1, -2]
}
