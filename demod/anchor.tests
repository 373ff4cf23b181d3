import ./modulation { Modulation }
import ./satellite { Pass, random_bits }

// Sends a pattern of `size` symbols, and returns its fit and its anchor.
fn anchored(pass: Pass, size: Size) -> (Fit, Anchor) {
  bits = random_bits(2 * size, 7)
  (samples, pattern) = (pass.record(bits), Modulation.qpsk.symbols(bits))
  filter = Filter.new(pass.samples_per_symbol, pass.rolloff)
  target = search.Target { pattern, threshold: 0.55, max_frequency: 0.02 }
  whole = search.find(samples, filter, target) else panic("not found")
  (whole, choose(samples, filter, pattern, whole))
}

test "a steady pattern is its own anchor" {
  (whole, anchor) = anchored(Pass { snr_db: each(4.0, 40.0), seed: each(1..4) }, 64)
  expect anchor == Anchor { start: 0, end: 64, fit: whole }
}

test "the anchor is the longer side of a fade, and has that side's own strength" {
  (fade, start, end) = each(((0, 30), 30, 64), ((34, 64), 0, 34), ((10, 40), 40, 64))
  pass = Pass { snr_db: 20.0, fades: [fade] }
  (_, anchor) = anchored(pass, 64)
  expect start <= anchor.start <= start + 2 and end - 2 <= anchor.end <= end
  expect anchor.fit.time.is_near(pass.delay + F64(anchor.start), 0.05)
  expect anchor.fit.frequency.is_near(pass.frequency, 1e-3)
  expect anchor.fit.amplitude.is_near(1.0, 0.05)
}

test "a long pattern is anchored at the last of its signal" {
  end = each(700, 600, 400)
  (_, anchor) = anchored(Pass { samples_per_symbol: 2.0, fades: [(end, 700)] }, 700)

  // Edges are tried at every ninth symbol.
  expect (anchor.end - end).abs() < 9 and anchor.end - anchor.start >= 64
}
