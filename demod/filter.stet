// Removes a frequency shift from the samples, and reads the matched filter's output at any time,
// whether or not a sample was taken then.

import math { pi }
import ./complex { Complex }

// One radio sample. It has the layout of C's `float complex`.
pub data Sample { re: F32, im: F32 }

// When to read the filter, and the carrier to remove. Times are in symbols at the nominal rate,
// from the first sample.
pub data Strobes {
  first: F64,
  spacing: F64,
  phase: F64,      // At the first strobe.
  frequency: F64,  // In turns for each symbol.
}

// Rounding a strobe to one of this many steps in a symbol adds noise that's over 40 dB down.
const steps_per_symbol = 64.0

// The settings ask for at least 1, give or take rounding, and a recording holds at least two
// symbols.
pub type SamplesPerSymbol = F64 where 0.99 <= it <= 1.5e14

// A root-raised-cosine filter.
pub type Filter {
  pub readonly samples_per_symbol: SamplesPerSymbol,
  pub readonly rolloff: F64,

  // How many symbols the filter looks to each side.
  pub readonly reach: F64,

  // A row of taps for each step from one sample to the next. The centre of row 0 is at `lead`.
  rows: List<List<F64>>,
  lead: Size,
}

// The shifted samples around the latest strobes, which are kept only to reuse their memory.
pub data Scratch { re: List<F64> = [], im: List<F64> = [] }

pub fn Filter.new(samples_per_symbol: SamplesPerSymbol, rolloff: F64) -> Filter {
  reach = (2.5 / rolloff).clamp(4.0, 16.0)  // A smaller rolloff has longer tails.
  lead = whole((reach * samples_per_symbol).ceil())
  row_count = whole((steps_per_symbol / samples_per_symbol).ceil())
  rows = List.filled_by(row_count, row => List.filled_by(2 * lead + 2, tap => {
    offset = F64(tap - lead) - F64(row) / F64(row_count)
    pulse(offset / samples_per_symbol, rolloff) / samples_per_symbol
  }))

  Filter { samples_per_symbol, rolloff, reach, rows, lead }
}

// Converts a count or a position that has been rounded. The settings and the recording's length
// keep each of these far inside the range.
pub fn whole(number: F64) -> Int {
  claim -(1 << 53) <= result <= 1 << 53

  number.to_int(-(1 << 53), 1 << 53) else panic("a count or a position is finite, and of sane size")
}

// Returns the height of a pulse, `time` symbols from its centre. Its energy is 1.
pub fn pulse(time: F64, rolloff: F64) -> F64 {
  if time.abs() < 1e-9 { return 1.0 - rolloff + 4.0 * rolloff / pi }

  // The general formula is 0/0 where this is 1 or -1.
  edge = 4.0 * rolloff * time
  if (edge.abs() - 1.0).abs() < 1e-7 {
    angle = pi * time.abs()
    return rolloff / 2.0.sqrt() * ((1.0 + 2.0 / pi) * angle.sin() + (1.0 - 2.0 / pi) * angle.cos())
  }

  top = (pi * time * (1.0 - rolloff)).sin() + edge * (pi * time * (1.0 + rolloff)).cos()
  top / (pi * time * (1.0 - edge * edge))
}

// Returns the filter's output at `count` successive strobes. The recording is taken to be silent
// before its start and after its end.
pub fn Filter.read(self, samples: [Sample], strobes: Strobes, count: Size) -> List<Complex> {
  var symbols = List.filled(count, complex.zero), scratch = Scratch {}
  @read_into(samples, strobes, edit scratch, edit symbols)
  symbols
}

// The same, for a loop that reuses its memory.
pub simd fn Filter.read_into(
  self,
  samples: [Sample],
  strobes: Strobes,
  edit scratch: Scratch,
  edit symbols: [Complex],
) {
  first = strobes.first * @samples_per_symbol
  spacing = strobes.spacing * @samples_per_symbol
  start = whole(first.floor()) - @lead
  count = whole((spacing * F64(symbols.size)).ceil()) + 2 * @lead + 4

  frequency = strobes.frequency / @samples_per_symbol
  scratch.shift(samples, start, count, strobes.phase + frequency * (F64(start) - first), frequency)

  first_step = (first - first.floor()) * F64(@rows.size)
  for index, edit symbol in symbols {
    step = whole((first_step + F64(index) * spacing * F64(@rows.size)).round())
    taps = @rows[step % @rows.size]
    at = step / @rows.size
    symbol = Complex {
      re: math.dot(taps, scratch.re[at..at + taps.size]),
      im: math.dot(taps, scratch.im[at..at + taps.size]),
    }
  }
}

// Keeps `count` samples from `start` on, without a carrier that has `phase` at the first of them.
fn Scratch.shift(edit self, samples: [Sample], start: Int, count: Int, phase: F64, frequency: F64) {
  @re.grow_to(count, 0.0)
  @im.grow_to(count, 0.0)

  turn = complex.unit(-frequency)
  var oscillator = complex.unit(-phase)
  for index in 0..count {
    shifted = sample_at(samples, start + index) * oscillator
    (@re[index], @im[index]) = (shifted.re, shifted.im)
    oscillator = oscillator * turn
  }
}

// Returns a sample, or silence if `index` is outside the recording.
pub fn sample_at(samples: [Sample], index: Int) -> Complex {
  sample = samples.get(index) else return complex.zero
  Complex { re: sample.re, im: sample.im }
}
