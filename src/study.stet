// What the commonest unassigned tags say about a sheet. The searches in rewrites, shifts and trades
// propose new tags for it, and `Study.judge` decides which of those make a correction.
import ./corrections { Correction }
import ./fixes { Fix }
import ./forecast { Plan }
import ./run { Stray }
import ./sheet { Sheet, all_fit_in }
import ./standing { Standing, least_evidence }
import ./tags { Length, Pair }
import ./tally { Tally }

pub type Study {
  pub readonly sheet: Sheet,
  pub readonly mismatches: Size,
  pub readonly standing: Standing,
  // Only those that could help to fill a sample.
  pub readonly strays: List<Stray>,
}

pub fn Study.new(
  current: Sheet,
  counts: Tally,
  strays: [Stray],
  mismatches: Size,
  plan: Plan,
) -> Study {
  require counts.by_sample.size == current.size()
  claim result.sheet == current and result.mismatches == mismatches
  claim result.standing.reads == counts.by_sample
  claim every stray in result.strays { strays.has(stray) }
  claim every row, pair in current.pairs {
    if plan.has_reads(counts.by_sample[row], counts.total, current.size()) {
      result.standing.has_reads(pair)
    }
  }

  standing = Standing.new(current, counts, plan)
  common = evidence(strays, current.shortest_tag(), standing)
  Study { sheet: current, mismatches, standing, strays: common }
}

// The reads of a sample with a short tag are spread over several strays if the letters after it
// vary. So strays that only differ past `shortest_tag` are added up.
fn evidence(strays: [Stray], shortest_tag: Length, standing: Standing) -> List<Stray> {
  claim every stray in result { strays.has(stray) }

  // An ambiguous read is a slight misreading of a listed pair, and so no sign of a mistake.
  unknown = strays.filter(stray => not stray.is_ambiguous)
  var reads_by_start = Map<Pair, Size>()
  for stray in unknown {
    reads_by_start.get_or_insert(stray.pair.first_letters(shortest_tag), 0) += stray.reads
  }

  unknown.filter(
    stray => standing.would_fill(reads_by_start[stray.pair.first_letters(shortest_tag)])
  )
}

// What `offers.suggest` promises of each correction.
pub spec fn Study.allows(self, correction: Correction) -> Bool {
  correction.sheet.names == @sheet.names
    and all_fit_in(correction.sheet.pairs, @sheet.longest_tag())
    and correction.leaves_other_rows(@sheet)
    and every row, pair in @sheet.pairs {
      (if @standing.has_reads(pair) { correction.keeps(row, pair) })
        and if @standing.reads.get(row) is some(reads) and reads >= least_evidence {
          spares(correction, row, pair, @strays, @mismatches)
        }
    }
}

// The sample in `row` keeps its `pair` on the sheet or gains a stray, or the correction is unsure.
pub spec fn spares(
  correction: Correction,
  row: Int,
  pair: Pair,
  strays: [Stray],
  mismatches: Size,
) -> Bool {
  correction.is_unsure()
    or correction.sheet.pairs.has(pair)
    or gives_a_stray_to(correction.sheet, row, strays, mismatches)
}

spec fn gives_a_stray_to(corrected: Sheet, row: Int, strays: [Stray], mismatches: Size) -> Bool {
  any stray in strays {
    corrected.verdict(stray.pair, mismatches) is :assigned(to) and to == row
  }
}

pub fn Study.is_empty(self, row: Size) -> Bool { not @standing.has_reads(@sheet.pairs[row]) }

// True if the strays that are near `pair` are enough to fill a sample.
pub fn Study.is_in_strays(self, pair: Pair) -> Bool {
  @standing.would_fill(@reads_near(@strays, pair))
}

pub fn Study.reads_near(self, strays: [Stray], pair: Pair) -> Size {
  near = strays.filter(stray => pair.distance(stray.pair) <= @mismatches)
  near.sum(stray => stray.reads)
}

// Makes a correction of the proposed `pairs`, unless they'd do harm or the reads don't bear them
// out.
pub fn Study.judge(self, fix: Fix, pairs: [Pair]) -> Correction? {
  proved require all_fit_in(pairs, @sheet.longest_tag())
  proved require pairs.size == @sheet.size() and fix is not :cut
  proved require every row, pair in @sheet.pairs { fix.covers(row) or pairs[row] == pair }
  claim if result is some(correction) {
    @allows(correction) and correction.fix == fix and correction.sheet.pairs == pairs
  }

  // A sample that has reads shows that its pair is in the run, so the pair has to stay.
  listed = Set.of(pairs)
  if not listed.has_all(@standing.pairs_with_reads) { return none }
  corrected = try @sheet.with_pairs(pairs)

  var changed_rows = List<Size>()
  for row, pair in pairs {
    invariant every done in 0..row { pairs[done] == @sheet.pairs[done] or changed_rows.has(done) }

    if pair != @sheet.pairs[row] { changed_rows.push(row) }
  }

  (recovered, filled) = @recovery(corrected, changed_rows.map(row => pairs[row]))

  // Some samples may simply have failed, but most of those that change must end up with reads.
  supported_rows = changed_rows.filter(row => filled.has(row) or @standing.has_reads(pairs[row]))
  if filled.is_empty() or 2 * supported_rows.size <= changed_rows.size { return none }

  correction = Correction { fix, sheet: corrected, changed_rows, supported_rows, recovered }
  why_unsure = correction.count_pairs_at_risk(@sheet, @standing, row => filled.has(row))
  prove every row, pair in pairs {
    if why_unsure.handed_pairs == 0 and @standing.has_reads(pair) { pair == @sheet.pairs[row] }
  }

  prove every row in correction.changed_rows {
    if fix is :rewrite(_) | :rewrite_and_cut(_)
        and why_unsure.dropped_pairs == 0
        and @standing.reads.get(row) is some(reads)
        and reads >= least_evidence {
      pairs.has(@sheet.pairs[row]) or filled.has(row)
    }
  }

  Correction { ..correction, why_unsure }
}

// The strays that `corrected` would assign, and the rows that they'd fill. `new_pairs` has all of
// its pairs that aren't listed now.
pub fn Study.recovery(self, corrected: Sheet, new_pairs: [Pair]) -> (List<Stray>, Set<Size>) {
  claim every row in result.1 { gives_a_stray_to(corrected, row, @strays, @mismatches) }

  var recovered = List<Stray>(), gains = Map<Size, Size>()
  for stray in @strays {
    invariant every row, _ in gains { gives_a_stray_to(corrected, row, @strays, @mismatches) }

    // A stray is too far from every listed pair, so only a new one can take it.
    if new_pairs.all(pair => pair.distance(stray.pair) > @mismatches) { continue }
    if corrected.verdict(stray.pair, @mismatches) is :assigned(row) {
      recovered.push(stray)
      if not @standing.has_reads(corrected.pairs[row]) {
        gains.get_or_insert(row, 0) += stray.reads
      }
    }
  }

  filled = gains.filter_map((row, reads) => if @standing.would_fill(reads) { row } else { none })
  (recovered, Set.of(filled))
}
