// How the samples stand by the counts so far: which have reads, and what would fill the others.
import ./forecast { Plan }
import ./sheet { Sheet }
import ./tags { Pair }
import ./tally { Tally }

// Early in a run, one read would be enough to fill a sample, but so few may just be noise.
pub const least_evidence = 3

pub type Standing {
  // Each sample's reads, by its row.
  pub readonly reads: List<Size>,
  // The pairs of the samples that have reads. The others count as empty.
  pub readonly pairs_with_reads: Set<Pair>,
  plan: Plan,
  total: Size,
}

pub fn Standing.new(current: Sheet, counts: Tally, plan: Plan) -> Standing {
  require counts.by_sample.size == current.size()
  claim result.reads == counts.by_sample
  claim every row, pair in current.pairs {
    if plan.has_reads(counts.by_sample[row], counts.total, current.size()) {
      result.has_reads(pair)
    }
  }

  var pairs_with_reads = Set<Pair>()
  pairs_with_reads.reserve(current.size())
  for row, pair in current.pairs {
    if plan.has_reads(counts.by_sample[row], counts.total, current.size()) {
      pairs_with_reads.add(pair)
    }
  }

  Standing { reads: counts.by_sample, pairs_with_reads, plan, total: counts.total }
}

// True if `pair` is that of a sample that has reads.
pub fn Standing.has_reads(self, pair: Pair) -> Bool { @pairs_with_reads.has(pair) }

// True if this many reads would fill an empty sample.
pub fn Standing.would_fill(self, reads: Size) -> Bool {
  reads >= least_evidence and @plan.has_reads(reads, @total, @reads.size)
}
