// Carries a phase across a gap. On the far side it's only known up to a whole number of cycles, and
// a wrong number would shift or invert every later bit. So this says so when it can't be sure.

import math { tau }
import ./track { Reading, Wander, coast }

// What's assumed about a phase before any reading. Spreads are standard deviations.
pub data Prior {
  cycle: F64,
  rate: F64,
  rate_spread: F64,
  drift_spread: F64,
  wander: Wander,

  // How likely this is beside any others that are tried with it.
  weight: F64 = 1.0,
}

// A gap is bridged only if the chance of being wrong is under this.
const most_doubt = 1e-4

// The weight given to a phase having jumped by any amount at all, as when samples were dropped.
// It rejects an offset that's about five standard deviations from a whole number.
const jump_chance = 1e-8

// How steady the oscillators are isn't known. So each of these multiples of the usual wander is
// tried, and counts for as much as it explains the readings. Those over 1 start out as much less
// likely as they're larger.
const phase_scales = [1e-3, 3e-2, 1.0, 10.0, 100.0, 1000.0]
const rate_scales = [1e-7, 3e-6, 1e-4, 3e-3, 0.1, 3.0, 100.0]

// Returns how many cycles the readings `after` the gap are ahead of those `before` it. Each prior
// counts for as much as it explains them.
pub fn cycles_ahead(before: [Reading], after: [Reading], priors: [Prior]) -> Int? {
  claim if result is some(cycles) { -(1 << 53) <= cycles <= 1 << 53 }

  context = try context_of(before, after)
  var steps = List<Step>()
  for prior in priors {
    steps.append(measure_steps(before.last_items(context), after.first_items(context), prior))
  }

  likeliest = try steps.max_by(step => step.log_likelihood)
  cycles = likeliest.cycles.round()
  var right = 0.0, wrong = 0.0
  for step in steps {
    weight = (step.log_likelihood - likeliest.log_likelihood).exp()
    right += weight * step.fit_of(cycles)
    wrong += weight * step.fit_of_others(cycles)
  }

  if wrong < most_doubt * right { cycles.to_int(-(1 << 53), 1 << 53) } else { none }
}

// Tells whether `after` is so long that more readings at its end couldn't change `cycles_ahead`.
pub fn has_enough(before: [Reading], after: [Reading]) -> Bool {
  context_of(before, after) is some(context) and after.size >= context
}

// Returns how many readings are used on each side of the gap. Those that are far from it, for its
// length, take time and say little.
fn context_of(before: [Reading], after: [Reading]) -> Size? {
  gap = (try after.first()).time - (try before.last()).time
  (gap / 8.0).to_int_clamped(64, 2048)
}

// The step at the gap that best explains the readings, and how well it does.
data Step { cycles: F64, variance: F64, log_likelihood: F64 }

// How likely a step of `cycles` is, beside the best one.
fn Step.fit_of(self, cycles: F64) -> F64 { (-(cycles - @cycles).powi(2) / (2.0 * @variance)).exp() }

// The same for all the other whole numbers together, and for a jump.
fn Step.fit_of_others(self, cycles: F64) -> F64 {
  area = (tau * @variance).sqrt()
  if @variance > 0.25 { return area }  // A curve this wide sums to its area.

  var total = jump_chance * area
  for nearby in -2..=2 {
    other = @cycles.round() + F64(nearby)
    if other != cycles { total += @fit_of(other) }
  }

  total
}

// A number for each pair of a phase scale and a rate scale.
type Row = [F64; 42]
type Lane = Int where 0 <= it < 42

const zeros: Row = [0.0; 42]
const phase_row = row_of(at => phase_scales[at / rate_scales.size])
const rate_row = row_of(at => rate_scales[at % rate_scales.size])

fn row_of(value_at: fn(Lane) -> F64) -> Row {
  var row = copy zeros
  for at in 0..42 { row[at] = value_at(at) }
  row
}

// A Track for each pair of scales. They're laid out in rows to run side by side, since a recording
// may have a hundred gaps in each second. Each has a twin that's given nothing but a step of one
// cycle. A track is linear, so the readings' step is the multiple of the twin's errors that best
// matches their own.
data Bank {
  time: F64,
  states: [Row; 3],
  twins: [Row; 3] = [zeros; 3],

  // A twin has the same covariance as its track. This is its upper half, row by row.
  covariance: [Row; 6],

  // Sums over the readings' errors and the twins'.
  misfit: Row = zeros,
  overlap: Row = zeros,
  information: Row = zeros,

  // The product of how many times each error's variance was its reading's, since it was last taken
  // into `misfit`. That saves most of the logarithms.
  spread: Row = [1.0; 42],
}

// Measures the step at each multiple of the prior's wander.
fn measure_steps(before: [Reading], after: [Reading], prior: Prior) -> List<Step> {
  require not before.is_empty()

  start = before[0]
  (of_rate, of_drift) = ([prior.rate_spread.powi(2); 42], [prior.drift_spread.powi(2); 42])
  var bank = Bank {
    time: start.time,
    states: [[start.phase; 42], [prior.rate; 42], zeros],
    covariance: [[start.variance; 42], zeros, zeros, of_rate, zeros, of_drift],
  }

  for (readings, step) in [(before[1..], 0.0), (after, prior.cycle)] {
    for some_readings in readings.chunks(16) {
      for reading in some_readings { bank.observe(reading, step, prior.wander) }
      for at, spread in bank.spread { bank.misfit[at] += spread.ln() }
      bank.spread = [1.0; 42]
    }
  }

  List.filled_by(42, at => {
    cycles = bank.overlap[at] / bank.information[at]
    weight = prior.weight / (max(phase_row[at], 1.0) * max(rate_row[at], 1.0))
    log_likelihood = (cycles * bank.overlap[at] - bank.misfit[at]) / 2.0 + weight.ln()
    Step { cycles, variance: 1.0 / bank.information[at], log_likelihood }
  })
}

// Does what Track.observe does, with `reading` for the tracks and a phase of `step` for the twins.
simd fn Bank.observe(edit self, reading: Reading, step: F64, usual: Wander) {
  elapsed = reading.time - @time
  @time = reading.time
  of_phase = Wander { ..usual, rate: 0.0, drift: 0.0 }.over(elapsed)[0][0]
  of_rate = Wander { ..usual, phase: 0.0 }.over(elapsed)
  for at in 0..42 {
    state = coast([@states[0][at], @states[1][at], @states[2][at]], elapsed)
    twin = coast([@twins[0][at], @twins[1][at], @twins[2][at]], elapsed)

    first = coast([@covariance[0][at], @covariance[1][at], @covariance[2][at]], elapsed)
    second = coast([@covariance[1][at], @covariance[3][at], @covariance[4][at]], elapsed)
    third = coast([@covariance[2][at], @covariance[4][at], @covariance[5][at]], elapsed)
    var with_phase = coast([first[0], second[0], third[0]], elapsed)
    with_rate = coast([first[1], second[1], third[1]], elapsed)
    for i in 0..3 { with_phase[i] += rate_row[at] * of_rate[0][i] }
    with_phase[0] += phase_row[at] * of_phase

    total = with_phase[0] + reading.variance
    weight = 1.0 / total
    (error, echo) = (reading.phase - state[0], step - twin[0])
    gains = [with_phase[0] * weight, with_phase[1] * weight, with_phase[2] * weight]
    for i in 0..3 {
      @states[i][at] = state[i] + gains[i] * error
      @twins[i][at] = twin[i] + gains[i] * echo
      @covariance[i][at] = gains[i] * reading.variance
    }

    @covariance[3][at] = with_rate[1] + rate_row[at] * of_rate[1][1] - gains[1] * with_phase[1]
    @covariance[4][at] = with_rate[2] + rate_row[at] * of_rate[1][2] - gains[1] * with_phase[2]
    @covariance[5][at] = third[2] + rate_row[at] * of_rate[2][2] - gains[2] * with_phase[2]

    @misfit[at] += error * error * weight
    @overlap[at] += error * echo * weight
    @information[at] += echo * echo * weight
    @spread[at] *= total * (1.0 / reading.variance)
  }
}
