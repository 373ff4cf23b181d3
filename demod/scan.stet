// Correlates the recording with the opening pattern at every time and frequency, on a coarse grid.
// It works on a block's spectrum, where a frequency shift is only an offset in bins.

import math { pi }
import ./complex { Complex }
import ./fft { Fft }
import ./filter { Filter, Sample, whole }

// A point of the grid, and roughly how well the pattern fits there. The time is in symbols, and
// the frequency in turns for each symbol. Beside perfect silence the score can be far too high,
// as there's nothing there but the filters' ringing, so a guess is never trusted by itself.
pub data Guess { time: F64, frequency: F64, score: F64 }

// The matched filter's power hardly changes over this much frequency, so it's worked out just once.
const band_width = 0.125

pub type Scanner {
  samples_per_symbol: F64,
  pattern_size: Size,

  // How many symbols a block holds, which is also how many bins make one turn for each symbol.
  block_symbols: F64,

  // The pulses' tails wrap around a block, so this many samples at its start give no guesses.
  margin: Int,

  // How many samples each block gives guesses for.
  pub readonly hop: Int where it >= 1,

  // The shifts to try, in bins. Those of one list are in the same band.
  bands: List<List<Int>>,

  // The bins around 0 of the matched filter, and of the filter that's matched to the whole pattern.
  pulse_response: List<Complex>,
  pattern_response: List<Complex>,

  block_fft: Fft,
  spectrum: List<Complex>,
  grid_fft: Fft,
  grid: List<Complex>,
}

pub fn Scanner.new(filter: Filter, pattern: [Complex], max_frequency: F64) -> Scanner {
  samples_per_symbol = filter.samples_per_symbol
  margin = whole((filter.reach * samples_per_symbol).ceil())
  extent = whole((F64(pattern.size) * samples_per_symbol).ceil()) + 2 * margin
  block_size = fft.size_for(3 * extent)
  block_symbols = F64(block_size) / samples_per_symbol
  grid_size = fft.size_for(whole((2.0 * block_symbols).ceil()))

  var block_fft = Fft.new(block_size), spectrum = waveform(filter, pattern, block_size)
  block_fft.transform(edit spectrum)
  edge = whole((block_symbols * (1.0 + filter.rolloff) / 2.0).ceil()) - 1

  Scanner {
    samples_per_symbol,
    pattern_size: pattern.size,
    block_symbols,
    margin,
    hop: block_size - extent,
    bands: bands_of(max_frequency, block_symbols, pattern.size),
    pulse_response: List.filled_by(2 * edge + 1, index => {
      Complex { re: pulse_gain(F64(index - edge) / block_symbols, filter.rolloff), im: 0.0 }
    }),
    pattern_response: List.filled_by(2 * edge + 1, index => {
      spectrum[(index - edge).floor_mod(block_size)].conj() / samples_per_symbol
    }),
    block_fft,
    spectrum,
    grid_fft: Fft.new(grid_size),
    grid: List.filled(grid_size, complex.zero),
  }
}

// Returns the pattern as it's sent, around a circle on which its first symbol is at 0.
fn waveform(shape: Filter, pattern: [Complex], size: Size) -> List<Complex> {
  var wave = List.filled(size, complex.zero)
  for index, symbol in pattern {
    from = whole(((F64(index) - shape.reach) * shape.samples_per_symbol).ceil())
    to = whole(((F64(index) + shape.reach) * shape.samples_per_symbol).floor())
    for at in from..=to {
      height = filter.pulse(F64(at) / shape.samples_per_symbol - F64(index), shape.rolloff)
      wave[at.floor_mod(size)] += symbol * height
    }
  }

  wave
}

// Returns the matched filter's gain at a frequency in its passband.
fn pulse_gain(frequency: F64, rolloff: F64) -> F64 {
  past_flat = frequency.abs() - (1.0 - rolloff) / 2.0
  if past_flat <= 0.0 { 1.0 } else { (pi / 2.0 * past_flat / rolloff).cos() }
}

// Shifts are so close that any carrier is within a quarter of a turn of one, over the pattern.
fn bands_of(max_frequency: F64, block_symbols: F64, pattern_size: Size) -> List<List<Int>> {
  step = whole((block_symbols / F64(2 * pattern_size)).floor())
  steps = whole((max_frequency * block_symbols / F64(step)).round())
  shifts = List.filled_by(2 * steps + 1, index => (index - steps) * step)
  shifts.chunks(whole((band_width * block_symbols / F64(step)).ceil())).map(band => copy band)
}

// Returns the best guess for each time on the grid, in the `hop` samples from `start` on.
pub fn Scanner.scan(edit self, samples: [Sample], start: Int) -> List<Guess> {
  origin = start - @margin
  for index, edit value in @spectrum { value = filter.sample_at(samples, origin + index) }
  @block_fft.transform(edit @spectrum)

  samples_per_point = F64(@spectrum.size) / F64(@grid.size)
  first = whole((F64(@margin) / samples_per_point).ceil())
  count = whole((F64(@margin + @hop) / samples_per_point).ceil()) - first
  var guesses = List.filled_by(count, index => {
    time = (F64(origin) + F64(first + index) * samples_per_point) / @samples_per_symbol
    Guess { time, frequency: 0.0, score: 0.0 }
  })

  // Scores stay squared until the end.
  window = whole((F64(@pattern_size * @grid.size) / @block_symbols).round())
  for band in @bands {
    apply(@spectrum, band[band.size / 2], @pulse_response, edit @grid_fft, edit @grid)
    scales = scales_of(@grid[first..first + count + window], window, @pattern_size)
    for shift in band {
      apply(@spectrum, shift, @pattern_response, edit @grid_fft, edit @grid)
      frequency = F64(shift) / @block_symbols
      for index, edit guess in guesses {
        score = @grid[first + index].power() * scales[index]
        if score > guess.score { (guess.score, guess.frequency) = (score, frequency) }
      }
    }
  }

  for edit guess in guesses { guess.score = guess.score.sqrt() }
  guesses
}

// Shifts a block, filters it, and leaves it in `grid`. It's left conjugated, which saves having an
// inverse transform and doesn't change its power.
fn apply(
  spectrum: [Complex],
  shift: Int,
  response: [Complex],
  edit grid_fft: Fft,
  edit grid: List<Complex>,
) {
  grid.fill(complex.zero)
  edge = response.size / 2
  for index, gain in response {
    bin = index - edge
    grid[bin & (grid.size - 1)] = (spectrum[(bin + shift) & (spectrum.size - 1)] * gain).conj()
  }

  grid_fft.transform(edit grid)
}

// Returns what turns a correlation's power into a squared score, for each window of `filtered`.
fn scales_of(filtered: [Complex], window: Int, pattern_size: Size) -> List<F64> {
  var totals: List<F64> = [0.0], total = 0.0
  for value in filtered {
    total += value.power()
    totals.push(total)
  }

  List.filled_by(filtered.size - window, index => {
    energy = totals[index + window] - totals[index]

    // A window that's this much quieter than its block holds only the block's rounding errors.
    if energy <= 1e-14 * total { return 0.0 }
    F64(window) / (energy * F64(pattern_size) * F64(pattern_size))
  })
}
