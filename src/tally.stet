// How many reads have had each verdict.
import ./sheet { Verdict }

pub type Tally {
  // By the sample's row.
  pub readonly by_sample: List<Size>,
  pub readonly ambiguous: Size = 0,
  pub readonly unknown: Size = 0,
  pub readonly total: Size = 0,
}
  // Every read is counted once, as assigned, ambiguous or unknown.
  claim @by_sample.sum() + @ambiguous + @unknown == @total

pub fn Tally.new(samples: Size) -> Tally {
  claim result.by_sample.size == samples and result.total == 0
  claim every verdict: Verdict { result.reads(verdict) == 0 }

  Tally { by_sample: List.filled(samples, 0) }
}

pub fn Tally.assigned(self) -> Size {
  claim result == @by_sample.sum()

  @total - @ambiguous - @unknown
}

pub spec fn Tally.reads(self, verdict: Verdict) -> Int {
  match verdict {
    :assigned(row) => @by_sample.get(row) else 0
    :ambiguous => @ambiguous
    :unknown => @unknown
  }
}

pub fn Tally.add(edit self, verdict: Verdict, reads: Size) {
  claim @total == old @total + reads and @by_sample.size == old @by_sample.size
  claim every each: Verdict {
    @reads(each) == (old self).reads(each) + if each == verdict { reads } else { 0 }
  }

  match verdict {
    :assigned(row) => @by_sample[row] += reads
    :ambiguous => @ambiguous += reads
    :unknown => @unknown += reads
  }

  @total += reads
}
