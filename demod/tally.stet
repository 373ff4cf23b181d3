// Adds up a run's evidence for being in lock, against one rival, and notices when it has turned.
// This is Page's cumulative sum test. Evidence is in nats, and positions count symbols.

import ./lock { SaneLock }

// At a run's end, a symbol is kept only if there's this much evidence that lock reached it.
pub const margin = 5.0

pub type Tally {
  // Each symbol's evidence has this taken off.
  pub readonly toll: F64,
  pub readonly is_lost: Bool = false,
  total: F64 = 0.0,
  pub readonly count: Size = 0,

  // The best total, where it was, and the lock that the symbols there were read with.
  pub readonly best: F64 = 0.0,
  pub readonly peak: Size = 0,
  pub readonly lock: SaneLock,

  // A position that the total has since risen `margin` above, and the next one that may become so.
  pub readonly safe: Size = 0,
  candidate: Size = 0,
  candidate_total: F64 = 0.0,
}
  claim @peak <= @count and @safe <= @candidate <= @count

pub fn Tally.new(toll: F64, lock: SaneLock) -> Tally { Tally { toll, lock } }

// Adds the evidence of symbols that were read with `lock`. Lock is lost, and the rest are left out,
// if the total falls more than `limit` from its best.
pub fn Tally.add(edit self, weights: [F64], limit: F64, lock: SaneLock) {
  // Later evidence can't bring a lost lock back.
  proved require not @is_lost
  proved require @count <= 1 << 48

  claim old @count <= @count <= old @count + weights.size
  claim @is_lost or @count == old @count + weights.size
  claim weights.is_empty() or @is_lost == (@total < @best - limit)

  start = @count
  for weight in weights {
    @count += 1
    @total += weight - @toll
    if @total > @best { (@best, @peak) = (@total, @count) }
    if @total > @candidate_total + margin {
      (@safe, @candidate, @candidate_total) = (@candidate, @count, @total)
    }

    @is_lost = @total < @best - limit
    if @is_lost { break }
  }

  if @peak > start { @lock = lock }
}

// Tells whether the symbols since the peak can't be taken on trust.
pub fn Tally.is_doubtful(self) -> Bool { @is_lost or @total < @best - margin }

// Returns how many of `weights` it takes for their total to come within `margin` of its best.
// Evidence that's too wild to add up keeps none.
pub fn count_to_best(weights: [F64], toll: F64) -> Size {
  claim result <= weights.size

  var totals: List<F64> = [0.0], total = 0.0, best = 0.0
  for weight in weights {
    total += weight - toll
    totals.push(total)
    best = max(best, total)
  }

  totals.find_where(sum => sum > best - margin) else 0
}
