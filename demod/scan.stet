// Correlates the recording with the opening pattern at every time and frequency, on a coarse grid.
// It works on a block's spectrum, where a frequency shift is only an offset in bins.

import math { pi }
import ./complex { Complex }
import ./fft { Fft }
import ./filter { Filter, Sample, SamplesPerSymbol, whole }

// A point of the grid, and roughly how well the pattern fits there. The time is in symbols, and
// the frequency in turns for each symbol. Beside perfect silence the score can be far too high,
// as there's nothing there but the filters' ringing, so a guess is never trusted by itself.
pub data Guess { time: F64, frequency: F64, score: F64 }

// Shifts are tried in bands, whose matched filters mostly pass the same frequencies. This many of
// them span the symbol rate.
const bands_per_turn = 8

// The `count` points of a block's grid that give guesses, and how many points the pattern covers.
data Points { first: Size, count: Size, window: Size }

type Shift = Int where -(1 << 49) <= it <= 1 << 49

// No recording that fits in memory could hold a pattern of more samples than this.
const longest_pattern = 6e14

pub spec fn can_scan(filter: Filter, pattern: [Complex]) -> Bool {
  pattern.size >= 1 and F64(pattern.size) * filter.samples_per_symbol <= longest_pattern
}

pub type Scanner {
  samples_per_symbol: F64,
  pattern_size: Size,

  // How many symbols a block holds, which is also how many bins make one turn for each symbol.
  block_symbols: F64,

  // The pulses' tails wrap around a block, so this many samples at its start give no guesses.
  margin: Size,

  // How many samples each block gives guesses for.
  pub readonly hop: Size where it >= 1,

  points: Points,

  // The shifts to try, in bins. Those of one list are in the same band.
  bands: List<List<Shift>>,

  // The bins around 0 of the matched filter, and of the filter that's matched to the whole pattern.
  pulse_response: List<Complex>,
  pattern_response: List<Complex>,

  // Those that the matched filter passes at every shift of a band, around the band's middle.
  shared_response: List<Complex>,

  block_fft: Fft,
  spectrum: List<Complex>,
  grid_fft: Fft,
  grid: List<Complex>,
}
  claim @block_fft.size == @spectrum.size and @grid_fft.size == @grid.size
  claim @points.first + @points.count + @points.window <= @grid.size
  claim every band in @bands { band.size > 0 }

// It tries the frequencies up to `max_frequency` to each side of `centre`.
pub fn Scanner.new(
  filter: Filter,
  pattern: [Complex],
  max_frequency: F64,
  centre: F64 = 0.0,
) -> Scanner {
  proved require can_scan(filter, pattern)

  samples_per_symbol = filter.samples_per_symbol
  margin = round_up(filter.reach * samples_per_symbol)
  extent = round_up(F64(pattern.size) * samples_per_symbol) + 2 * margin
  block_size = fft.size_for(3 * extent)
  var block_fft = Fft.new(block_size), spectrum = waveform(filter, pattern, block_size)
  block_fft.transform(edit spectrum)

  block_symbols = F64(block_size) / samples_per_symbol
  prove 2.5 * F64(pattern.size) <= block_symbols <= 3e14
  grid_fft = Fft.new(fft.size_for(round_up(2.0 * block_symbols)))
  hop = block_size - extent
  edge = round_up(block_symbols * (1.0 + filter.rolloff) / 2.0) - 1

  Scanner {
    samples_per_symbol,
    pattern_size: pattern.size,
    block_symbols,
    margin,
    hop,
    points: points_of(block_size, grid_fft.size, margin, hop, pattern.size, samples_per_symbol),
    bands: bands_of(centre, max_frequency, block_size, block_symbols, pattern.size),
    pulse_response: response_of(filter.rolloff, edge, block_symbols, 0.0),
    pattern_response: List.filled_by(2 * edge + 1, index => {
      spectrum[(index - edge).floor_mod(block_size)].conj() / samples_per_symbol
    }),
    shared_response: response_of(filter.rolloff, edge, block_symbols, 0.5 / F64(bands_per_turn)),
    block_fft,
    spectrum,
    grid: List.filled(grid_fft.size, complex.zero),
    grid_fft,
  }
}

fn round_up(number: F64) -> Size {
  proved require 0.5 <= number <= 3e15

  claim 1 <= result <= 1 << 52 and F64(result) >= number

  whole(number.ceil())
}

fn points_of(
  block_size: Size,
  grid_size: Size,
  margin: Size,
  hop: Size,
  pattern_size: Size,
  samples_per_symbol: SamplesPerSymbol,
) -> Points {
  proved require 1 <= block_size <= 1 << 48
    and 1 <= grid_size <= 1 << 48
    and pattern_size <= 1 << 48
  proved require F64(grid_size) >= 1.99 * (F64(block_size) / samples_per_symbol)
  proved require F64(margin) >= 3.9 * samples_per_symbol and hop >= margin
  proved require F64(pattern_size) * samples_per_symbol <= F64(block_size - hop - 2 * margin)

  // The margin at the block's end leaves room for all the rounding.
  claim result.first + result.count + result.window <= grid_size

  samples_per_point = F64(block_size) / F64(grid_size)
  first = F64(margin) / samples_per_point
  end = F64(margin + hop) / samples_per_point
  window = F64(pattern_size) * F64(grid_size) / (F64(block_size) / samples_per_symbol)

  spec rest = F64(block_size - hop - 2 * margin) / samples_per_point
  prove samples_per_point <= 0.51 * samples_per_symbol
  prove 7.0 <= first <= 3e14
  prove 2.0 * first - 0.5 <= end <= 3e14
  prove 0.0 <= rest <= 3e14
  prove 0.0 <= window <= rest + 0.5
  prove end + rest + first <= F64(grid_size) + 0.5

  Points {
    first: whole(first.ceil()),
    count: whole(end.ceil()) - whole(first.ceil()),
    window: whole(window.round()),
  }
}

// Returns the pattern as it's sent, around a circle on which its first symbol is at 0.
fn waveform(shape: Filter, pattern: [Complex], size: Size) -> List<Complex> {
  require size >= 1

  claim result.size == size

  var wave = List.filled(size, complex.zero)
  for index, symbol in pattern {
    from = whole(((F64(index) - shape.reach) * shape.samples_per_symbol).ceil())
    to = whole(((F64(index) + shape.reach) * shape.samples_per_symbol).floor())
    for at in from..=to {
      height = filter.pulse(F64(at) / shape.samples_per_symbol - F64(index), shape.rolloff)
      wave[at.floor_mod(size)] += symbol * height
    }
  }

  wave
}

// Returns the least gain that the matched filter has in each bin up to `edge` to each side, if it's
// shifted by any frequency up to `leeway`.
fn response_of(rolloff: F64, edge: Size, block_symbols: F64, leeway: F64) -> List<Complex> {
  require edge <= 1 << 52

  List.filled_by(2 * edge + 1, index => {
    past_flat = F64(index - edge).abs() / block_symbols + leeway - (1.0 - rolloff) / 2.0
    Complex { re: (pi / 2.0 * (past_flat / rolloff).clamp(0.0, 1.0)).cos(), im: 0.0 }
  })
}

// Shifts are so close that any carrier is within a quarter of a turn of one, over the pattern.
fn bands_of(
  centre: F64,
  max_frequency: F64,
  block_size: Size,
  block_symbols: F64,
  pattern_size: Size,
) -> List<List<Shift>> {
  proved require block_size <= 1 << 48 and pattern_size >= 1
  proved require 2.5 * F64(pattern_size) <= block_symbols <= 3e14

  claim every band in result { band.size > 0 }

  step = whole((block_symbols / F64(2 * pattern_size)).floor())

  // Shifts wrap around the spectrum, so there's nothing new past its size.
  steps = (max_frequency * block_symbols / F64(step)).round().to_int_clamped(0, block_size / step)
  middle = (centre * block_symbols).round().to_int_clamped(-block_size, block_size)
  shifts: List<Shift> = List.filled_by(2 * steps + 1, index => middle + (index - steps) * step)
  to_each_side = whole(block_symbols.floor()) / (2 * bands_per_turn) / step
  shifts.chunks(2 * to_each_side + 1).map(band => copy band)
}

// Returns the guesses that score `least` or more in the `hop` samples from `start` on, in order of
// time. Each is a peak in its own band, so that nothing at a far frequency can hide it.
pub fn Scanner.scan(edit self, samples: [Sample], start: Int, least: F64) -> List<Guess> {
  require -(1 << 55) <= start <= 1 << 55

  origin = start - @margin
  for index, edit value in @spectrum { value = filter.sample_at(samples, origin + index) }
  @block_fft.transform(edit @spectrum)

  samples_per_point = F64(@spectrum.size) / F64(@grid.size)
  (first, count, window) = (@points.first, @points.count, @points.window)
  var peaks = List<Guess>()
  for band in @bands {
    var best = List.filled_by(count, index => {
      time = (F64(origin) + F64(first + index) * samples_per_point) / @samples_per_symbol
      Guess { time, frequency: 0.0, score: 0.0 }
    })

    // Beside a tone or silence, the power that the matched filter passes can differ hugely from one
    // shift to the next. So the power that a band shares is only used to rule shifts out.
    apply(@spectrum, band[band.size / 2], @shared_response, edit @grid_fft, edit @grid)
    most_scales = scales_of(@grid[first..first + count + window], window, @pattern_size)
    for shift in band {
      apply(@spectrum, shift, @pattern_response, edit @grid_fft, edit @grid)
      if not may_reach(@grid[first..first + count], most_scales, least) { continue }

      powers = @grid[first..first + count].map(value => value.power())
      apply(@spectrum, shift, @pulse_response, edit @grid_fft, edit @grid)
      scales = scales_of(@grid[first..first + count + window], window, @pattern_size)
      frequency = F64(shift) / @block_symbols
      for index, edit guess in best {
        score = (powers[index] * scales[index]).sqrt()
        if score > guess.score { (guess.score, guess.frequency) = (score, frequency) }
      }
    }

    for index, guess in best {
      if guess.score >= least and is_peak(best, index) { peaks.push(guess) }
    }
  }

  peaks.sort_by(guess => guess.time)
  peaks
}

fn may_reach(correlations: [Complex], scales: [F64], score: F64) -> Bool {
  require scales.size == correlations.size

  for index, correlation in correlations {
    if correlation.power() * scales[index] >= score * score { return true }
  }

  false
}

fn is_peak(guesses: [Guess], index: Size) -> Bool {
  require index < guesses.size

  around = guesses[max(index - 1, 0)..min(index + 2, guesses.size)]
  around.all(guess => guess.score <= guesses[index].score)
}

// Shifts a block, filters it, and leaves it in `grid`. It's left conjugated, which saves having an
// inverse transform and doesn't change its power.
fn apply(
  spectrum: [Complex],
  shift: Shift,
  response: [Complex],
  edit grid_fft: Fft,
  edit grid: List<Complex>,
) {
  require spectrum.size.is_power_of_two(), grid.size == grid_fft.size

  claim grid.size == (old grid).size and grid_fft.size == grid.size

  grid.fill(complex.zero)
  edge = response.size / 2
  for index, gain in response {
    bin = index - edge
    grid[bin & (grid.size - 1)] = (spectrum[(bin + shift) & (spectrum.size - 1)] * gain).conj()
  }

  grid_fft.transform(edit grid)
}

// Returns what turns a correlation's power into a squared score, for each window of `filtered`.
fn scales_of(filtered: [Complex], window: Size, pattern_size: Size) -> List<F64> {
  require window <= filtered.size

  claim result.size == filtered.size - window

  var totals: List<F64> = [0.0], total = 0.0
  for value in filtered {
    total += value.power()
    totals.push(total)
  }

  List.filled_by(filtered.size - window, index => {
    energy = totals[index + window] - totals[index]

    // A window that's this much quieter than its block holds only the block's rounding errors.
    if energy <= 1e-14 * total { return 0.0 }
    F64(window) / (energy * F64(pattern_size) * F64(pattern_size))
  })
}
