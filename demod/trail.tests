import ./filter { Filter }
import ./modulation { Modulation }
import ./satellite { Pass, random_bits }
import ./search

test "a trail that's advanced in steps has the same runs as one that's advanced at once" {
  pass = Pass { samples_per_symbol: 2.0, snr_db: 8.0, fades: [(900, 1000), (2000, 3300)] }
  bits = random_bits(2 * 5000, 1)
  samples = pass.record(bits)
  receiver = Receiver { samples, filter: Filter.new(2.0, pass.rolloff), modulation: :qpsk }
  pattern = Modulation.qpsk.symbols(bits[..64])
  target = search.Target { pattern, threshold: 0.7, max_frequency: 0.02 }
  fit = search.find(samples, receiver.filter, target) else panic("not found")

  var at_once = Trail.new(receiver, Anchor { start: 0, end: 32, fit }, 32), in_steps = copy at_once
  at_once.advance(receiver, receiver.end_time())
  for until in 0..5200 by 100 {
    in_steps.advance(receiver, F64(until))
    if until == 2500 { expect in_steps.trusted.links.size == 2 }
  }

  expect at_once.trusted.links.size == 3
  expect in_steps.trusted.links.map(link => (link.first, link.turns, link.bits))
    == at_once.trusted.links.map(link => (link.first, link.turns, link.bits))
}
