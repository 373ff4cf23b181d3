// Looks for copies of the pattern among the symbols that were followed.

import ./chain { Chain, Turns }
import ./complex { Complex }
import ./follow { Receiver }
import ./search { Fit }

// How the pattern fits at one of a chain's symbols, and how many ambiguities the chain's carrier is
// ahead of the one that it gives.
pub data Sighting { symbol: Int, fit: Fit, turns: Turns }

// A clock and a carrier are carried no further than this many symbols into a gap.
const reach = 128.0

// Measures the pattern from `symbol` on, with the clock and the carrier that were followed there.
// Those know far more than one copy could, so there's no need to search around them.
pub fn look_at(receiver: Receiver, pattern: [Complex], chain: Chain, symbol: Int) -> Sighting? {
  half = F64(pattern.size - 1) / 2.0
  middle = F64(symbol) + half
  mark = try chain.mark_near(middle, mark => mark.symbol)
  if symbol >= chain.end or (middle - mark.symbol).abs() > half + reach { return none }

  (strobes, later) = (mark.strobes, (middle - mark.symbol) * mark.strobes.spacing)
  if strobes.first + later + half > receiver.end_time() { return none }

  time = strobes.first + later - half
  fit = search.fit_at(receiver.samples, receiver.filter, pattern, time, strobes.frequency)
  ahead = strobes.phase + strobes.frequency * (later - half) - fit.phase
  turns = try (ahead / receiver.modulation.ambiguity()).round().to_int()
  Sighting { symbol, fit, turns: turns.floor_mod(2 * receiver.modulation.bits_per_symbol) }
}
