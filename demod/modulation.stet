// How bits become symbols.

import ./complex { Complex }

// A 1 is sent as a positive amplitude and a 0 as a negative one. BPSK sends each bit on I. QPSK
// sends the first of each pair on I, and the second on Q.
//
// Lock is judged as if Es/N0 were at least `least_snr`, and each symbol has to give `toll` nats of
// evidence on average. A weaker signal could slip unseen.
pub table Modulation | bits_per_symbol: Int | least_snr: F64 | toll: F64 {
  bpsk               | 1                    | 0.8            | 0.08
  qpsk               | 2                    | 2.2            | 0.05
}

// Returns the symbols that carry `bits`. Each has a power of 1.
pub fn Modulation.symbols(self, bits: [u8]) -> List<Complex> {
  List.filled_by(bits.size / @bits_per_symbol, index => match self {
    :bpsk => Complex { re: sign_of(bits[index]), im: 0.0 }
    :qpsk => Complex { re: sign_of(bits[2 * index]), im: sign_of(bits[2 * index + 1]) } / 2.0.sqrt()
  })
}

fn sign_of(bit: u8) -> F64 {
  if bit == 1 { 1.0 } else { -1.0 }
}

// The smallest turn of the carrier after which the symbols look the same.
pub fn Modulation.ambiguity(self) -> F64 { 0.5 / F64(@bits_per_symbol) }
