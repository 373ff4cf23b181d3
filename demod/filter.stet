// Removes a frequency shift from the samples, and reads the matched filter's output at any time,
// whether or not a sample was taken then.

import math { pi }
import ./complex { Complex }

// One radio sample. It has the layout of C's `float complex`.
pub data Sample { re: F32, im: F32 }

// When to read the filter, and the carrier to remove. Times are in symbols at the nominal rate,
// from the first sample.
pub data Strobes {
  first: F64,
  spacing: F64 where 0.9 <= it <= 1.1,
  phase: F64,      // At the first strobe.
  frequency: F64,  // In turns for each symbol.
}

// Rounding a strobe to one of this many steps in a symbol adds noise that's over 40 dB down.
const steps_per_symbol = 64.0

// The settings ask for at least 1, before rounding, and a recording holds two symbols or more.
pub type SamplesPerSymbol = F64 where 0.99 <= it <= 1.5e14

pub type Rolloff = F64 where 0.0 < it <= 1.0

// A root-raised-cosine filter.
pub type Filter {
  pub readonly samples_per_symbol: SamplesPerSymbol,
  pub readonly rolloff: Rolloff,

  // How many symbols the filter looks to each side.
  pub readonly reach: F64 where 4.0 <= it <= 16.0,

  // A row of taps for each step from one sample to the next. The centre of row 0 is at `lead`.
  rows: List<List<F64>>,
  lead: Size,
}
  claim 1 <= @rows.size <= 66
  claim every row in @rows { row.size == 2 * @lead + 2 }

// The shifted samples around the latest strobes, which are kept only to reuse their memory.
pub data Scratch { re: List<F64> = [], im: List<F64> = [] }

pub fn Filter.new(samples_per_symbol: SamplesPerSymbol, rolloff: Rolloff) -> Filter {
  claim result.samples_per_symbol == samples_per_symbol

  reach = (2.5 / rolloff).clamp(4.0, 16.0)  // A smaller rolloff has longer tails.
  lead = whole((reach * samples_per_symbol).ceil())
  row_count = whole((steps_per_symbol / samples_per_symbol).ceil())
  rows = List.filled_by(row_count, row => List.filled_by(2 * lead + 2, tap => {
    offset = F64(tap - lead) - F64(row) / F64(row_count)
    pulse(offset / samples_per_symbol, rolloff) / samples_per_symbol
  }))

  Filter { samples_per_symbol, rolloff, reach, rows, lead }
}

// Converts a count or a position that has been rounded. A count past these limits wouldn't fit in
// memory, and a position past them is outside any recording.
pub inline fn whole(number: F64) -> Int { number.to_int_clamped(-(1 << 55), 1 << 55) }

// Returns the height of a pulse, `time` symbols from its centre. Its energy is 1.
pub fn pulse(time: F64, rolloff: F64) -> F64 {
  if time.abs() < 1e-9 { return 1.0 - rolloff + 4.0 * rolloff / pi }

  // The general formula is 0/0 where this is 1 or -1.
  edge = 4.0 * rolloff * time
  if (edge.abs() - 1.0).abs() < 1e-7 {
    angle = pi * time.abs()
    return rolloff / 2.0.sqrt() * ((1.0 + 2.0 / pi) * angle.sin() + (1.0 - 2.0 / pi) * angle.cos())
  }

  top = (pi * time * (1.0 - rolloff)).sin() + edge * (pi * time * (1.0 + rolloff)).cos()
  top / (pi * time * (1.0 - edge * edge))
}

// Returns the filter's output at `count` successive strobes. The recording is taken to be silent
// before its start and after its end.
pub fn Filter.read(self, samples: [Sample], strobes: Strobes, count: Size) -> List<Complex> {
  claim result.size == count

  var symbols = List.filled(count, complex.zero), scratch = Scratch {}
  @read_into(samples, strobes, edit scratch, edit symbols)
  symbols
}

// The same, for a loop that reuses its memory.
pub simd fn Filter.read_into(
  self,
  samples: [Sample],
  strobes: Strobes,
  edit scratch: Scratch,
  edit symbols: [Complex],
) {
  first = strobes.first * @samples_per_symbol
  if not first.abs() <= 1e16 {
    symbols.fill(complex.zero)  // No recording is this long.
    return
  }

  spacing = strobes.spacing * @samples_per_symbol
  start = whole(first.floor()) - @lead
  span = whole((spacing * F64(symbols.size)).ceil())
  count = span + 2 * @lead + 4

  frequency = strobes.frequency / @samples_per_symbol
  scratch.shift(samples, start, count, strobes.phase + frequency * (F64(start) - first), frequency)

  fraction = first - first.floor()
  prove 0.0 <= fraction <= 1.01 and 0.5 <= spacing <= 2e14 and 0 <= span <= 1 << 48
  for index, edit symbol in symbols {
    step = step_of(fraction, index, spacing, @rows.size)
    proof step_is_inside(fraction, index, spacing, @rows.size, symbols.size)
    taps = @rows[step % @rows.size]
    at = step / @rows.size
    symbol = Complex {
      re: math.dot(taps, scratch.re[at..at + taps.size]),
      im: math.dot(taps, scratch.im[at..at + taps.size]),
    }
  }
}

// Returns which step a strobe is nearest to, if each sample has `rows` of them and the first strobe
// is `fraction` of a sample along.
inline fn step_of(fraction: F64, index: Int, spacing: F64, rows: Int) -> Int {
  whole((fraction * F64(rows) + F64(index) * spacing * F64(rows)).round())
}

// Rounding can't carry a strobe past the samples that were shifted for it.
proof fn step_is_inside(fraction: F64, index: Int, spacing: F64, rows: Int, count: Int) {
  spec span = whole((spacing * F64(count)).ceil())

  require 0.0 <= fraction <= 1.01, 0.5 <= spacing <= 2e14, 1 <= rows <= 66
  require 0 <= index < count <= 1 << 48, span <= 1 << 48

  claim 0 <= step_of(fraction, index, spacing, rows) / rows <= span + 2
  claim step_of(fraction, index, spacing, rows) >= 0

  prove spacing * F64(count) <= 3e14
  prove F64(index) * spacing <= F64(span) + 0.25
  prove step_of(fraction, index, spacing, rows) < (span + 3) * rows by { cases rows }
}

// Keeps `count` samples from `start` on, without a carrier that has `phase` at the first of them.
fn Scratch.shift(
  edit self,
  samples: [Sample],
  start: Int,
  count: Size,
  phase: F64,
  frequency: F64,
) {
  require start <= 1 << 55

  claim @re.size >= count and @im.size >= count

  @re.grow_to(count, 0.0)
  @im.grow_to(count, 0.0)

  turn = complex.unit(-frequency)
  var oscillator = complex.unit(-phase)
  for index in 0..count {
    shifted = sample_at(samples, start + index) * oscillator
    (@re[index], @im[index]) = (shifted.re, shifted.im)
    oscillator = oscillator * turn
  }
}

// Returns a sample, or silence if `index` is outside the recording.
pub fn sample_at(samples: [Sample], index: Int) -> Complex {
  sample = samples.get(index) else return complex.zero
  Complex { re: sample.re, im: sample.im }
}
