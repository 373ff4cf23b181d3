// A transmitter and a channel for the tests. They share no code with the library.

import math { pi, tau }
import random
import ./filter { Sample }

// Times are in symbols, and angles in turns.
pub data Pass {
  bits_per_symbol: Int = 2,
  samples_per_symbol: F64 = 4.0,
  rolloff: F64 = 0.5,
  delay: F64 = 40.3,  // From the first sample to the centre of the first symbol.
  tail: F64 = 0.5,    // From the centre of the last symbol to the end of the recording.
  phase: F64 = 0.3,   // At the centre of the first symbol, as is the frequency.
  frequency: F64 = 0.013,
  drift: F64 = 0.0,
  clock_error: F64 = 0.0,  // Positive if the satellite's clock is fast.
  snr_db: F64 = 15.0,      // Es/N0
  gain: F64 = 1.0,
  seed: Int = 1,

  // From the first symbol of each pair up to the second, the signal is gone.
  fades: List<(Int, Int)> = [],
}

pub fn random_bits(count: Size, seed: Int) -> List<u8> {
  var rng = random.new(seed)
  List.filled_by(count, _ => u8(rng.below(2)))
}

const pulse_reach = 10
const pulse_steps = 64

// Works out a pulse from its spectrum, as a check on the library's closed formula.
fn pulse_table(rolloff: F64) -> List<F64> {
  slices = 100
  width = (1.0 + rolloff) / 2.0 / F64(slices)
  List.filled_by(pulse_reach * pulse_steps + 2, step => {
    var height = 0.0
    for slice in 0..slices {
      frequency = (F64(slice) + 0.5) * width
      past_flat = frequency - (1.0 - rolloff) / 2.0
      gain = if past_flat <= 0.0 { 1.0 } else { (pi / 2.0 * past_flat / rolloff).cos() }
      height += 2.0 * width * gain * (tau * frequency * F64(step) / F64(pulse_steps)).cos()
    }

    height
  })
}

fn height_at(pulse: [F64], time: F64) -> F64 {
  distance = time.abs() * F64(pulse_steps)
  step = floor_of(distance)
  pulse[step] + (pulse[step + 1] - pulse[step]) * (distance - F64(step))
}

fn floor_of(number: F64) -> Int {
  number.floor().to_int() else panic("a test's numbers are finite")
}

// Returns the in-phase and quadrature parts of a symbol.
pub fn Pass.symbol(self, bits: [u8], index: Int) -> (F64, F64) {
  if @fades.any(((from, to)) => from <= index < to) { return (0.0, 0.0) }
  if @bits_per_symbol == 1 { return (2.0 * F64(bits[index]) - 1.0, 0.0) }
  (
    (2.0 * F64(bits[2 * index]) - 1.0) * 0.5.sqrt(),
    (2.0 * F64(bits[2 * index + 1]) - 1.0) * 0.5.sqrt(),
  )
}

// Returns what a station would record while `bits` were sent.
pub fn Pass.record(self, bits: [u8]) -> List<Sample> {
  pulse = pulse_table(@rolloff)
  symbols = List.filled_by(bits.size / @bits_per_symbol, index => @symbol(bits, index))
  duration = @delay + F64(symbols.size - 1) / (1.0 + @clock_error) + @tail
  noise = (@samples_per_symbol / 2.0 / 10.0.pow(@snr_db / 10.0)).sqrt()

  var rng = random.new(@seed)
  List.filled_by(floor_of(duration * @samples_per_symbol) + 1, index => {
    time = F64(index) / @samples_per_symbol - @delay
    place = time * (1.0 + @clock_error)
    nearest = floor_of(place)
    var re = 0.0, im = 0.0
    for sent in max(0, nearest - pulse_reach + 1)..min(symbols.size, nearest + pulse_reach + 1) {
      height = height_at(pulse, place - F64(sent))
      (re, im) = (re + symbols[sent].0 * height, im + symbols[sent].1 * height)
    }

    angle = tau * (@phase + @frequency * time + @drift * time * time / 2.0)
    Sample {
      re: F32(@gain * (re * angle.cos() - im * angle.sin() + noise * rng.normal())),
      im: F32(@gain * (re * angle.sin() + im * angle.cos() + noise * rng.normal())),
    }
  })
}

// Works out the normalized correlation of `samples` with `bits`, straight from its definition, at
// this pass's delay and frequency.
pub fn Pass.score(self, samples: [Sample], bits: [u8]) -> F64 {
  pulse = pulse_table(@rolloff)
  count = bits.size / @bits_per_symbol
  var sum_re = 0.0, sum_im = 0.0, energy = 0.0
  for symbol in 0..count {
    var re = 0.0, im = 0.0
    for index, sample in samples {
      time = F64(index) / @samples_per_symbol - @delay
      if (time - F64(symbol)).abs() >= F64(pulse_reach) { continue }
      (height, angle) = (height_at(pulse, time - F64(symbol)), tau * @frequency * time)
      re += height * (sample.re * angle.cos() + sample.im * angle.sin())
      im += height * (sample.im * angle.cos() - sample.re * angle.sin())
    }

    (i, q) = @symbol(bits, symbol)
    (sum_re, sum_im) = (sum_re + re * i + im * q, sum_im + im * i - re * q)
    energy += re * re + im * im
  }

  ((sum_re * sum_re + sum_im * sum_im) / (F64(count) * energy)).sqrt()
}
