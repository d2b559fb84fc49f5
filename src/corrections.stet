// Studies the commonest unassigned tags for mistakes in the sheet that would explain its empty
// samples. Searches propose new tags for the sheet, and `Study.judge` decides what's offered.
import ./fixes { Fix, Rewrite }
import ./forecast
import ./run { Stray }
import ./sheet { Sheet }
import ./tags { Pair }
import ./tally { Tally }

pub data Correction {
  fix: Fix,
  // The corrected sheet. Like any Sheet, it can't give two samples the same pair of tags.
  sheet: Sheet,
  changed_rows: List<Size>,
  // The common strays that it would assign.
  recovered: List<Stray>,
  // How many samples would be handed reads that are another's now. The tags alone can't show that
  // this is right.
  relabeled: Size,
}

pub fn Correction.recovered_reads(self) -> Int { @recovered.sum(stray => stray.reads) }

// Such as "Rye: swap the two tags".
pub fn Correction.describe(self) -> Text {
  samples = match @changed_rows {
    [row] => @sheet.names[row]
    _ if @changed_rows.size == @sheet.size() => "All {@changed_rows.size} samples"
    else => "{@changed_rows.size} samples"
  }

  "{samples}: {@fix.describe()}"
}

type Study {
  sheet: Sheet,
  mismatches: Size,
  // The fewest reads with which a sample isn't empty.
  least_present: Size,
  // The pairs of the samples that aren't empty.
  present: Set<Pair>,
  // Only those that are common enough to fill a sample.
  strays: List<Stray>,
}

// Returns the corrections to offer, the most promising first. `strays` has the commonest first.
pub fn suggest(
  current: Sheet,
  counts: Tally,
  strays: [Stray],
  mismatches: Size,
) -> List<Correction> {
  least_present = forecast.least_present(counts.total, current.size())
  var present = Set<Pair>()
  for row, pair in current.pairs {
    if counts.by_sample[row] >= least_present { present.add(pair) }
  }

  common = strays.filter(stray => stray.reads >= least_present)
  study = Study { sheet: current, mismatches, least_present, present, strays: common }

  var found = List<Correction>()
  for rewrite in fixes.all_rewrites() { found += study.try_rewrite(rewrite) }
  ranked(found)
}

fn Study.is_empty(self, row: Size) -> Bool { not @present.has(@sheet.pairs[row]) }

fn Study.has_stray_like(self, pair: Pair) -> Bool {
  @strays.any(stray => pair.distance(stray.pair) <= @mismatches)
}

// A mistake may run through the whole sheet, or only touch the empty samples that it explains.
fn Study.try_rewrite(self, rewrite: Rewrite) -> List<Correction> {
  everywhere = @sheet.pairs.map(pair => rewrite.apply(pair))
  where_needed = List.filled_by(@sheet.size(), row => {
    is_needed = @is_empty(row) and @has_stray_like(everywhere[row])
    if is_needed { everywhere[row] } else { @sheet.pairs[row] }
  })

  if where_needed == @sheet.pairs { return [] }

  [everywhere, where_needed].filter_map(pairs => @judge(:rewrite(rewrite), pairs))
}

// Makes a correction of the proposed `pairs`, unless they'd do harm or the reads don't bear them
// out.
fn Study.judge(self, fix: Fix, pairs: [Pair]) -> Correction? {
  // A sample that has reads shows that its pair is in the run, so the pair has to stay.
  if not Set.of(pairs).has_all(@present) { return none }
  corrected = Sheet.new(@sheet.names, copy pairs) catch _ { return none }

  var recovered = List<Stray>(), filled = Set<Size>()
  for stray in @strays {
    if corrected.verdict(stray.pair, @mismatches) is :assigned(row) {
      recovered.push(stray)
      if not @present.has(pairs[row]) { filled.add(row) }
    }
  }

  var changed_rows = List<Size>()
  for row, pair in pairs {
    if pair != @sheet.pairs[row] { changed_rows.push(row) }
  }

  // Some of the samples may simply have failed, but most of those that change must end up with
  // reads.
  relabeled = changed_rows.count(row => @present.has(pairs[row]))
  if filled.is_empty() or 2 * (filled.size + relabeled) <= changed_rows.size { return none }
  Correction { fix, sheet: corrected, changed_rows, recovered, relabeled }
}

fn ranked(take found: List<Correction>) -> List<Correction> {
  found.sort_by(each => (-each.recovered_reads(), each.relabeled, -each.exact_reads()))
  var kept = List<Correction>()
  for correction in take found {
    if not kept.any(better => better.makes_needless(correction)) { kept.push(correction) }
  }

  kept
}

// A tag that's nearly its own reverse or complement fits two rewrites, but only one to the letter.
fn Correction.exact_reads(self) -> Int {
  exact = @recovered.filter(stray => @sheet.pairs.any(pair => pair.distance(stray.pair) == 0))
  exact.sum(stray => stray.reads)
}

// True if this does all that `other` does, and takes no risk that `other` avoids.
fn Correction.makes_needless(self, other: Correction) -> Bool {
  @relabeled <= other.relabeled
    and other.changed_rows.all(row => @sheet.pairs[row] == other.sheet.pairs[row])
}
