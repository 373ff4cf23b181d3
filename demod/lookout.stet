// Tells a signal that has come back after a fade from one that's another burst. A new burst's clock
// and phase may happen to fit the old ones, so only its copy of the pattern can show that.

import ./complex { Complex }
import ./follow { Receiver, Run }
import ./scan { Scanner }
import ./search { Fit }

// What a copy of the pattern is, and when the opening began, which isn't one.
pub data Lookout { pattern: List<Complex>, threshold: F64, max_frequency: F64, opened: F64 }

// A copy has to have a symbol within this many of a run's first.
const reach = 32.0

// Tells whether a run that was regained begins with a copy of the pattern.
pub fn Lookout.sees_copy(self, receiver: Receiver, run: Run) -> Bool {
  proved require scan.can_scan(receiver.filter, @pattern)

  // The copy is at the run's own carrier, wherever that has drifted to. But lock can also hold on
  // one that's an ambiguity out in each symbol.
  start = run.start.strobes(F64(run.first))
  for turns in -1..=1 {
    frequency = start.frequency + F64(turns) * receiver.modulation.ambiguity()
    is_possible = turns == 0 or frequency.abs() <= @max_frequency + @slack()
    if is_possible and @is_copy_near(receiver, start.first, frequency) { return true }
  }

  false
}

// How far a copy's frequency may be from a run's, which is one turn over the pattern.
fn Lookout.slack(self) -> F64 { 1.0 / F64(@pattern.size) }

fn Lookout.is_copy_near(self, receiver: Receiver, time: F64, frequency: F64) -> Bool {
  proved require scan.can_scan(receiver.filter, @pattern)

  // These are the times at which it may begin, with half a symbol for rounding.
  length = F64(@pattern.size - 1)
  from = max(time - reach - length, @opened + length + 1.0) - 0.5
  until = time + reach + 0.5

  var scanner = Scanner.new(receiver.filter, @pattern, @slack(), frequency)
  var found = @first_copy(edit scanner, receiver, from, until)
  if found is some(early) and early.time < from {
    found = @first_copy(edit scanner, receiver, early.time + length, until)
  }

  found is some(fit) and from <= fit.time <= until
}

// This may return a copy that's a symbol or two too early, or a better one that's too late.
fn Lookout.first_copy(
  self,
  edit scanner: Scanner,
  receiver: Receiver,
  from: F64,
  until: F64,
) -> Fit? {
  (samples, filter) = (receiver.samples, receiver.filter)
  search.find_between(edit scanner, samples, filter, @pattern, @threshold, from, until + 0.5)
}
