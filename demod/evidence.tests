import ./bench { detector_at, received }
import ./level { mean_power }
import ./modulation { Modulation }
import ./satellite { Pass, random_bits }

test "the evidence is for a signal, and against noise of the same power" {
  (snr_db, gain) = each((5.0, 1.0), (-60.0, 0.00115))
  symbols = received(Pass { snr_db, gain }, random_bits(1000, 1))
  var evidence = List<F64>()
  weigh_presence(detector_at(:qpsk, 5.0), symbols, mean_power(symbols), edit evidence)
  expect if snr_db > 0.0 { math.sum(evidence) > 50.0 } else { math.sum(evidence) < -50.0 }
}

test "the evidence is for a steady phase, and against one that spins" {
  spin = each(0.0, 0.003)
  steady = received(Pass { snr_db: 5.0 }, random_bits(2000, 1))
  symbols = List.filled_by(steady.size, index => steady[index] * complex.unit(spin * F64(index)))
  var evidence = List<F64>()
  weigh_steadiness(detector_at(:qpsk, 5.0), symbols, edit evidence)
  expect if spin == 0.0 { math.sum(evidence) > 50.0 } else { math.sum(evidence) < -50.0 }
}

test "the evidence is for a clock that's on time, and against one that's out or slipping" {
  (modulation, snr_db) =
    each((Modulation.bpsk, 0.0), (Modulation.qpsk, 4.0), (Modulation.qpsk, 20.0))
  (lag, clock_error) = each((0.0, 0.0), (0.5, 0.0), (0.0, 0.01))
  width = modulation.bits_per_symbol
  pass = Pass { bits_per_symbol: width, snr_db, samples_per_symbol: 2.0, clock_error }
  bits = random_bits(2001 * width, 1)
  (symbols, halfway) = (received(pass, bits, lag)[..2000], received(pass, bits, lag - 0.5))
  var evidence = List<F64>()
  weigh_timing(detector_at(modulation, snr_db), symbols, halfway, edit evidence)
  is_on_time = lag == 0.0 and clock_error == 0.0
  expect if is_on_time { math.sum(evidence) > 50.0 } else { math.sum(evidence) < -50.0 }
}
