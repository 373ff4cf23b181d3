// How bits become symbols.

import ./complex { Complex }

// A 1 is sent as a positive amplitude and a 0 as a negative one. BPSK sends each bit on I. QPSK
// sends the first of each pair on I, and the second on Q.
pub table Modulation | bits_per_symbol: Int {
  bpsk               | 1
  qpsk               | 2
}

// Returns the symbols that carry `bits`. Each has a power of 1.
pub fn Modulation.symbols(self, bits: [u8]) -> List<Complex> {
  List.filled_by(bits.size / @bits_per_symbol, index => match self {
    :bpsk => Complex { re: sign_of(bits[index]), im: 0.0 }
    :qpsk => Complex { re: sign_of(bits[2 * index]), im: sign_of(bits[2 * index + 1]) } / 2.0.sqrt()
  })
}

fn sign_of(bit: u8) -> F64 {
  if bit == 1 { 1.0 } else { -1.0 }
}
