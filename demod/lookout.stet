// Tells a signal that has come back after a fade from one that's another burst. A new burst's clock
// and phase may happen to fit the old ones, so only its copy of the pattern can show that.

import ./follow { Receiver, Run }
import ./scan
import ./search { Finder, Target }

// The opening, which began at the time `opened`, isn't taken for a copy.
pub data Lookout { target: Target, opened: F64 }

// A copy has to have a symbol within this many of a run's first.
const reach = 32.0

// Tells whether a run that was regained begins with a copy of the pattern.
pub fn Lookout.sees_copy(self, receiver: Receiver, run: Run) -> Bool {
  proved require scan.can_scan(receiver.filter, @target.pattern)

  // The copy is at the run's own carrier, wherever that has drifted to. But lock can also hold on
  // one that's an ambiguity out in each symbol.
  start = run.start.strobes(F64(run.first))
  for turns in -1..=1 {
    frequency = start.frequency + F64(turns) * receiver.modulation.ambiguity()
    is_possible = turns == 0 or frequency.abs() <= @target.max_frequency + @slack()
    if is_possible and @is_copy_near(receiver, start.first, frequency) { return true }
  }

  false
}

// How far a copy's frequency may be from a run's, which is one turn over the pattern.
fn Lookout.slack(self) -> F64 { 1.0 / F64(@target.pattern.size) }

fn Lookout.is_copy_near(self, receiver: Receiver, time: F64, frequency: F64) -> Bool {
  proved require scan.can_scan(receiver.filter, @target.pattern)

  // These are the times at which it may begin, with half a symbol for rounding.
  length = F64(@target.pattern.size - 1)
  from = max(time - reach - length, @opened + length + 1.0) - 0.5
  until = time + reach + 0.5

  var finder = Finder.near(receiver.samples, receiver.filter, @target, frequency, @slack())
  var found = finder.first_between(from, until + 0.5)

  // The finder stops at its first copy, even one that's just too early. Another may follow that.
  if found is some(early) and early.time < from {
    found = finder.first_between(early.time + length, until + 0.5)
  }

  found is some(fit) and from <= fit.time <= until
}
