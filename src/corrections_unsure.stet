// When a correction is "unsure", and why. The list goes by the last study, and an open preview by
// the latest counts.
part of corrections

pub data WhyUnsure {
  // How many pairs that have reads would go to other samples. The tags alone can't show that this
  // is right.
  handed_pairs: Size = 0,
  // How many samples with `least_evidence` reads would lose their pairs to a rewrite that doesn't
  // fill them. They may be listed rightly, and just thinly pooled.
  dropped_pairs: Size = 0,
  // True if the same rewrite of the whole sheet is listed too, and hands on pairs that this leaves.
  has_rival: Bool = false,
}

// After a shift or a trade, several sheets can fit the same reads, and only the lab's records tell
// them apart. A change by hand needn't fit the reads at all.
pub fn Correction.is_unsure(self) -> Bool {
  @fix is :shift(_) | :trade(_) | :by_hand or @why_unsure != WhyUnsure {}
}

// Counts the pairs of `current` that this would hand on or drop. `is_filled` says whether it would
// fill a row.
pub inline fn Correction.count_pairs_at_risk(
  self,
  current: Sheet,
  standing: Standing,
  is_filled: fn(Size) -> Bool,
) -> WhyUnsure {
  handed_pairs = @changed_rows.count(row => standing.has_reads(@sheet.pairs[row]))
  if @fix is not :rewrite(_) | :rewrite_and_cut(_) { return WhyUnsure { handed_pairs } }

  unfilled =
    @changed_rows.filter(row => standing.reads[row] >= least_evidence and not is_filled(row))
  if unfilled.is_empty() { return WhyUnsure { handed_pairs } }

  listed = Set.of(@sheet.pairs)
  WhyUnsure {
    handed_pairs,
    dropped_pairs: unfilled.count(row => not listed.has(current.pairs[row])),
  }
}

// This is a rewrite of some samples, and `whole` is of the same rewrite of the whole sheet. If that
// hands on pairs, samples that look healthy may have each other's reads, and this would leave them.
pub fn Correction.compare_with_whole(edit self, whole: WhyUnsure) {
  claim @fix == old @fix and @sheet == old @sheet
  claim if (old self).is_unsure() { @is_unsure() }

  if whole.handed_pairs > 0 { @why_unsure.has_rival = true }
}

// Why this is unsure now that more reads have arrived, or none if it isn't. `after` has the counts
// of its preview, and `suggestions` is the latest list.
pub fn Correction.why_unsure_now(
  self,
  current: Sorting,
  after: Tally,
  plan: Plan,
  suggestions: [Correction],
) -> WhyUnsure? {
  if @fix is :cut { return none }

  standing = Standing.new(current.sheet, current.tally, plan)
  var why =
    @count_pairs_at_risk(current.sheet, standing, row => standing.would_fill(after.by_sample[row]))
  why.has_rival = suggestions.any(each => each.why_unsure.has_rival and each.sheet == @sheet)

  // Handing on a pair doesn't turn a sure correction unsure, which would let it be applied.
  // `harmed_row` stops it instead.
  if @is_unsure() or why.dropped_pairs > 0 or why.has_rival { why } else { none }
}
