import ./modulation { Modulation }
import ./satellite { Pass, random_bits }

test "the best guess inside the recording is near the pattern, and scores about 1" {
  pass = Pass {
    samples_per_symbol: each(1.6, 4.0, 9.7),
    frequency: each(-0.3, 0.0, 0.077),
    delay: 20.2,
    snr_db: 30.0,
  }

  bits = random_bits(160, 2)
  pattern = Modulation.qpsk.symbols(bits[..64])
  var scanner = Scanner.new(Filter.new(pass.samples_per_symbol, pass.rolloff), pattern, 0.3)
  guesses = scanner.scan(pass.record(bits), 0, 0.0).filter(guess => guess.time < 100.0)
  best = guesses.max_by(guess => guess.score) else panic("no guesses")
  expect best.time.is_near(pass.delay, 0.26)
  expect best.frequency.is_near(pass.frequency, 0.008)
  expect 0.8 < best.score < 1.2
}

test "one block's guesses go on where the last one's ended" {
  var scanner = Scanner.new(Filter.new(3.37, 0.5), Modulation.bpsk.symbols(random_bits(16, 1)), 0.0)
  guesses = scanner.scan([], 0, 0.0) + scanner.scan([], scanner.hop, 0.0)
  for index in 1..guesses.size { expect guesses[index].time - guesses[index - 1].time < 1.0 }
  expect guesses.all(guess => guess.score == 0.0)
}
