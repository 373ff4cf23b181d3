// Carries a phase across a gap. On the far side it's only known up to a whole number of cycles, and
// a wrong number would shift or invert every later bit. So this says so when it can't be sure.

import math { tau }
import ./track { Reading, Wander, coast }

// What's assumed about a phase before any reading. Spreads are standard deviations.
pub data Prior {
  cycle: F64,
  rate: F64,
  rate_spread: F64,
  drift_spread: F64,
  wander: Wander,

  // How likely this is beside any others that are tried with it.
  weight: F64 = 1.0,
}

// A gap is bridged only if the chance of being wrong is under this.
const most_doubt = 1e-4

// The weight given to a phase having jumped by any amount at all, as when samples were dropped.
// It rejects an offset that's about five standard deviations from a whole number.
const jump_chance = 1e-8

// How steady the oscillators are isn't known. So each of these multiples of the usual wander is
// tried, and counts for as much as it explains the readings. Those over 1 start out as much less
// likely as they're larger.
const phase_scales = [1e-3, 3e-2, 1.0, 10.0, 100.0, 1000.0]
const rate_scales = [1e-7, 3e-6, 1e-4, 3e-3, 0.1, 3.0, 100.0]

// Returns how many cycles the readings `after` the gap are ahead of those `before` it. Each prior
// counts for as much as it explains them.
pub fn cycles_ahead(before: [Reading], after: [Reading], priors: [Prior]) -> Int? {
  claim if result is some(cycles) { -(1 << 53) <= cycles <= 1 << 53 }

  context = try context_of(before, after)
  var steps = List<Step>()
  for prior in priors {
    steps.append(measure_steps(before.last_items(context), after.first_items(context), prior))
  }

  likeliest = try steps.max_by(step => step.log_likelihood)
  cycles = likeliest.cycles.round()
  var right = 0.0, wrong = 0.0
  for step in steps {
    weight = (step.log_likelihood - likeliest.log_likelihood).exp()
    right += weight * step.fit_of(cycles)
    wrong += weight * step.fit_of_others(cycles)
  }

  if wrong < most_doubt * right { cycles.to_int(-(1 << 53), 1 << 53) } else { none }
}

// Tells whether `after` is so long that more readings at its end couldn't change `cycles_ahead`.
pub fn has_enough(before: [Reading], after: [Reading]) -> Bool {
  context_of(before, after) is some(context) and after.size >= context
}

// Returns how many readings are used on each side of the gap. Those that are far from it, for its
// length, take time and say little.
fn context_of(before: [Reading], after: [Reading]) -> Size? {
  gap = (try after.first()).time - (try before.last()).time
  (gap / 8.0).to_int_clamped(64, 2048)
}

// The step at the gap that best explains the readings, and how well it does.
data Step { cycles: F64, variance: F64, log_likelihood: F64 }

// How likely a step of `cycles` is, beside the best one.
fn Step.fit_of(self, cycles: F64) -> F64 { (-(cycles - @cycles).powi(2) / (2.0 * @variance)).exp() }

// The same for all the other whole numbers together, and for a jump.
fn Step.fit_of_others(self, cycles: F64) -> F64 {
  area = (tau * @variance).sqrt()
  if @variance > 0.25 { return area }  // A curve this wide sums to its area.

  var total = jump_chance * area
  for nearby in -2..=2 {
    other = @cycles.round() + F64(nearby)
    if other != cycles { total += @fit_of(other) }
  }

  total
}

// There's a lane for each pair of a phase scale and a rate scale, and a row has a number for each.
const lanes = phase_scales.size * rate_scales.size

type Lane = Int where 0 <= it < lanes
type Row = [F64; lanes]

const zeros: Row = [0.0; lanes]
const ones: Row = [1.0; lanes]
const phase_row = row_of(at => phase_scales[at / rate_scales.size])
const rate_row = row_of(at => rate_scales[at % rate_scales.size])

fn row_of(value_at: fn(Lane) -> F64) -> Row {
  var row = copy zeros
  for at in 0..lanes { row[at] = value_at(at) }
  row
}

// What a track believes, in each lane.
data States { phase: Row = zeros, rate: Row = zeros, drift: Row = zeros }

inline fn States.in_lane(self, at: Lane) -> [F64; 3] { [@phase[at], @rate[at], @drift[at]] }

// Sets a lane to a prediction, corrected by its error.
inline fn States.correct(edit self, at: Lane, predicted: [F64; 3], gains: [F64; 3], error: F64) {
  @phase[at] = predicted[0] + gains[0] * error
  @rate[at] = predicted[1] + gains[1] * error
  @drift[at] = predicted[2] + gains[2] * error
}

// The variances of those three, and the covariance of each pair of them.
data Covariance {
  phase: Row,
  rate: Row,
  drift: Row,
  phase_rate: Row = zeros,
  phase_drift: Row = zeros,
  rate_drift: Row = zeros,
}

// Returns the covariances of a lane's phase, of its rate and of its drift with all three, after a
// coast that adds no wander.
inline fn Covariance.coasted(self, at: Lane, elapsed: F64) -> ([F64; 3], [F64; 3], [F64; 3]) {
  phase = coast([@phase[at], @phase_rate[at], @phase_drift[at]], elapsed)
  rate = coast([@phase_rate[at], @rate[at], @rate_drift[at]], elapsed)
  drift = coast([@phase_drift[at], @rate_drift[at], @drift[at]], elapsed)
  (
    coast([phase[0], rate[0], drift[0]], elapsed),
    coast([phase[1], rate[1], drift[1]], elapsed),
    coast([phase[2], rate[2], drift[2]], elapsed),
  )
}

// A Track in each lane. They're laid out in rows to run side by side, since a recording may have a
// hundred gaps in each second. Each has a twin that's given nothing but a step of one cycle. A
// track is linear, so the readings' step is the multiple of the twin's errors that best matches
// their own.
data Bank {
  time: F64,
  tracks: States,
  twins: States = States {},
  covariance: Covariance,  // A twin has the same as its track.

  // Sums over the tracks' errors and the twins'.
  misfit: Row = zeros,
  overlap: Row = zeros,
  information: Row = zeros,

  // The misfit also has the logarithm of how many times each error's variance was its reading's.
  // This is the product of the ratios that aren't in it yet.
  ratio_product: Row = ones,
}

// Logarithms are slow, so one is taken of the product of this many ratios. The product of them all
// could overflow, but this many can each be 10^19.
const ratios_per_logarithm = 16

fn Bank.new(start: Reading, prior: Prior) -> Bank {
  Bank {
    time: start.time,
    tracks: States { phase: [start.phase; lanes], rate: [prior.rate; lanes] },
    covariance: Covariance {
      phase: [start.variance; lanes],
      rate: [prior.rate_spread.powi(2); lanes],
      drift: [prior.drift_spread.powi(2); lanes],
    },
  }
}

// Measures the step at each multiple of the prior's wander.
fn measure_steps(before: [Reading], after: [Reading], prior: Prior) -> List<Step> {
  require not before.is_empty()

  var bank = Bank.new(before[0], prior)
  bank.observe_all(before[1..], 0.0, prior.wander)
  bank.observe_all(after, prior.cycle, prior.wander)

  List.filled_by(lanes, at => {
    cycles = bank.overlap[at] / bank.information[at]
    weight = prior.weight / (max(phase_row[at], 1.0) * max(rate_row[at], 1.0))
    log_likelihood = (cycles * bank.overlap[at] - bank.misfit[at]) / 2.0 + weight.ln()
    Step { cycles, variance: 1.0 / bank.information[at], log_likelihood }
  })
}

fn Bank.observe_all(edit self, readings: [Reading], step: F64, usual: Wander) {
  for batch in readings.chunks(ratios_per_logarithm) {
    for reading in batch { @observe(reading, step, usual) }
    for at, product in @ratio_product { @misfit[at] += product.ln() }
    @ratio_product = ones
  }
}

// Does what Track.observe does, with `reading` for the tracks and a phase of `step` for the twins.
simd fn Bank.observe(edit self, reading: Reading, step: F64, usual: Wander) {
  elapsed = reading.time - @time
  @time = reading.time

  // What the usual wander adds. A lane's phase scale multiplies the first, and its rate scale the
  // second.
  of_phase = Wander { ..usual, rate: 0.0, drift: 0.0 }.over(elapsed)[0][0]
  of_rate = Wander { ..usual, phase: 0.0 }.over(elapsed)
  for at in 0..lanes {
    track = coast(@tracks.in_lane(at), elapsed)
    twin = coast(@twins.in_lane(at), elapsed)
    (coasted, with_rate, with_drift) = @covariance.coasted(at, elapsed)
    with_phase = [
      coasted[0] + rate_row[at] * of_rate[0][0] + phase_row[at] * of_phase,
      coasted[1] + rate_row[at] * of_rate[0][1],
      coasted[2] + rate_row[at] * of_rate[0][2],
    ]

    total = with_phase[0] + reading.variance
    weight = 1.0 / total
    gains = [with_phase[0] * weight, with_phase[1] * weight, with_phase[2] * weight]
    (error, twin_error) = (reading.phase - track[0], step - twin[0])
    @tracks.correct(at, track, gains, error)
    @twins.correct(at, twin, gains, twin_error)

    edit covariance = @covariance
    covariance.phase[at] = gains[0] * reading.variance
    covariance.phase_rate[at] = gains[1] * reading.variance
    covariance.phase_drift[at] = gains[2] * reading.variance
    covariance.rate[at] = with_rate[1] + rate_row[at] * of_rate[1][1] - gains[1] * with_phase[1]
    covariance.rate_drift[at] =
      with_rate[2] + rate_row[at] * of_rate[1][2] - gains[1] * with_phase[2]
    covariance.drift[at] = with_drift[2] + rate_row[at] * of_rate[2][2] - gains[2] * with_phase[2]

    @misfit[at] += error * error * weight
    @overlap[at] += error * twin_error * weight
    @information[at] += twin_error * twin_error * weight
    @ratio_product[at] *= total * (1.0 / reading.variance)
  }
}
