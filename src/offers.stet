// Which corrections are suggested, and in what order.
import ./corrections { Correction }
import ./cutting { ReadLengths, cuts_as_named }
import ./forecast { Plan }
import ./rewrites
import ./run { Stray }
import ./sheet { Sheet, all_fit_in }
import ./shifts
import ./study { Study, spares }
import ./tally { Tally }
import ./trades { max_traded_pairs }

pub data Offers {
  // The most promising first.
  listed: List<Correction>,
  // True if trades fit more pairs of samples than are listed.
  has_more_trades: Bool,
}

// Returns the corrections to offer, with trades for at most `traded_pairs` pairs of samples.
// `strays` has the commonest first.
pub fn suggest(
  current: Sheet,
  counts: Tally,
  strays: [Stray],
  mismatches: Size,
  plan: Plan,
  lengths: ReadLengths,
  traded_pairs: Size = max_traded_pairs,
) -> Offers {
  require counts.by_sample.size == current.size()

  // No correction gives two samples the same pair of tags, or adds, drops or renames a sample.
  claim every offered in result.listed {
    offered.sheet.names == current.names and sheet.are_distinct(offered.sheet.pairs)
  }

  claim every offered in result.listed { offered.leaves_other_rows(current) }

  // None needs more of a read's letters than the current sheet does.
  claim every offered in result.listed { all_fit_in(offered.sheet.pairs, current.longest_tag()) }

  // The pair of a sample that has reads stays on the sheet, and stays that sample's own unless the
  // correction is marked as unsure.
  claim every offered in result.listed {
    every row, pair in current.pairs {
      if plan.has_reads(counts.by_sample[row], counts.total, current.size()) {
        offered.keeps(row, pair)
      }
    }
  }

  // Nor is the pair of a sample with three reads dropped, unless the correction is marked as unsure
  // or gives that sample reads that are strays now.
  claim every offered in result.listed {
    every row, pair in current.pairs {
      if counts.by_sample[row] >= 3 { spares(offered, row, pair, strays, mismatches) }
    }
  }

  claim every offered in result.listed { cuts_as_named(offered, current, lengths) }

  study = Study.new(current, counts, strays, mismatches, plan)
  var found = rewrites.find(study)
  found += shifts.find(study, found)
  found += rewrites.find_with_cut(study, lengths)

  (best_trades, has_more_trades) = trades.find(study, traded_pairs)

  // A trade that isn't listed doesn't come back as a shift or a rewrite.
  if has_more_trades { found.retain(each => not is_outdone_by_a_trade(study, each)) }
  found += best_trades
  rewritten = found.filter(each => each.fix is :rewrite(_))

  // The most promising comes first, and hides any that adds nothing to it. A trade wins a tie, so
  // it's the one that's kept if another fix gives the same sheet.
  found.sort_by(
    each => (
      -each.recovered_reads(),
      each.why_unsure.handed_pairs,
      each.fix is not :trade(_),
      -exact_reads(each),
    )
  )
  var listed = without_needless(found)

  // The one exception is a rewrite of some samples, when the same rewrite of the whole sheet is
  // listed. It's always listed before one that drops pairs. Otherwise it goes after one that hands
  // on pairs.
  for smaller in rewritten {
    invariant every each in listed { study.allows(each) and cuts_as_named(each, current, lengths) }

    whole_at = listed.find_where(each => is_wider(each, smaller)) else continue
    whole = listed[whole_at].why_unsure
    if whole.dropped_pairs > 0 {
      list_before(edit listed, smaller, whole_at)
    } else if whole.handed_pairs > 0 {
      move_after(edit listed, smaller, whole_at)
    }

    prove every each in listed { study.allows(each) and cuts_as_named(each, current, lengths) }
    if find_rewrite(listed, smaller.sheet) is some(at) { listed[at].compare_with_whole(whole) }
  }

  Offers { listed, has_more_trades }
}

// True if some trade gains as many reads as `other`, and makes it needless.
fn is_outdone_by_a_trade(study: Study, other: Correction) -> Bool {
  trades.any_like(
    study,
    other,
    trade => trade.recovered_reads() >= other.recovered_reads() and makes_needless(trade, other),
  )
}

fn without_needless(take best_first: List<Correction>) -> List<Correction> {
  claim every correction in result { (old best_first).has(correction) }

  var kept = List<Correction>()
  for correction in take best_first {
    // Hiding one column's trade would make the other's look like the only answer.
    if correction.fix is :trade(_) or not kept.any(better => makes_needless(better, correction)) {
      kept.push(correction)
    }
  }

  kept
}

// A tag that's nearly its own reverse or complement fits two rewrites, but only one to the letter.
fn exact_reads(offer: Correction) -> Int {
  new_pairs = offer.changed_rows.map(row => offer.sheet.pairs[row])
  exact = offer.recovered.filter(stray => new_pairs.any(pair => pair.distance(stray.pair) == 0))
  exact.sum(stray => stray.reads)
}

// True if `better` gives samples all the reads that `other` does, and takes no risk that `other`
// avoids. Losing letters is such a risk.
fn makes_needless(better: Correction, other: Correction) -> Bool {
  better.why_unsure.handed_pairs <= other.why_unsure.handed_pairs
    and (better.fix is not :rewrite_and_cut(_) or other.fix is :rewrite_and_cut(_))
    and other.supported_rows.all(row => better.sheet.pairs[row] == other.sheet.pairs[row])
}

// True if `offer` makes the same fix as `smaller`, to more samples.
fn is_wider(offer: Correction, smaller: Correction) -> Bool {
  offer.fix == smaller.fix and offer.changed_rows.size > smaller.changed_rows.size
}

// A sheet is only listed once, and may be under another rewrite. If it's under any other kind of
// fix, such as a trade, that keeps its place and this returns none.
fn find_rewrite(listed: [Correction], corrected: Sheet) -> Size? {
  at = try listed.find_where(each => each.sheet == corrected)
  if listed[at].fix is :rewrite(_) { at } else { none }
}

fn list_before(edit listed: List<Correction>, smaller: Correction, whole_at: Size) {
  claim every each in listed { each == smaller or (old listed).has(each) }

  if not listed.any(each => each.sheet == smaller.sheet) {
    listed.insert(whole_at, smaller)
  } else if find_rewrite(listed, smaller.sheet) is some(at) and at > whole_at {
    moved = listed.remove(at)
    listed.insert(whole_at, moved)
  }
}

fn move_after(edit listed: List<Correction>, smaller: Correction, whole_at: Size) {
  claim every each in listed { (old listed).has(each) }

  if find_rewrite(listed, smaller.sheet) is some(at) and at < whole_at {
    moved = listed.remove(at)
    listed.insert(whole_at, moved)
  }
}
