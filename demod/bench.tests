// What the tests of levels, confidences, evidence and offsets all start from.

import ./complex { Complex }
import ./detector { Detector }
import ./filter { Filter, Strobes }
import ./level { Level }
import ./modulation { Modulation }
import ./satellite { Pass }

// Reads symbols with the clock and the carrier behind the true ones by the amounts given.
pub fn received(
  pass: Pass,
  bits: [u8],
  clock_lag: F64 = 0.0,
  carrier_lag: F64 = 0.0,
) -> List<Complex> {
  filter = Filter.new(pass.samples_per_symbol, pass.rolloff)
  phase = pass.phase + pass.frequency * clock_lag - carrier_lag
  strobes = Strobes {
    first: pass.delay + clock_lag,
    spacing: 1.0,
    phase,
    frequency: pass.frequency,
  }

  filter.read(pass.record(bits), strobes, bits.size / pass.bits_per_symbol)
}

pub fn detector_at(modulation: Modulation, snr_db: F64) -> Detector {
  Detector.new(modulation, Level {
    amplitude: 1.0,
    power: 1.0 + 10.0.pow(-snr_db / 10.0),
    count: 1.0,
  })
}
