// Searches for tags that are listed swapped, reversed or complemented.
import ./corrections { Correction }
import ./cutting { ReadLengths, cuts_as_named }
import ./fixes { Rewrite }
import ./study { Study }
import ./tags { Pair }

pub fn find(study: Study) -> List<Correction> {
  claim every correction in result { study.allows(correction) and correction.fix is :rewrite(_) }

  var found = List<Correction>()
  for rewrite in fixes.all_rewrites() { found += try_rewrite(study, rewrite) }
  found
}

// A mistake may run through the whole sheet, or only touch the empty samples that it explains.
fn try_rewrite(study: Study, rewrite: Rewrite) -> List<Correction> {
  claim every correction in result { study.allows(correction) and correction.fix is :rewrite(_) }

  everywhere = study.sheet.pairs.map(pair => rewrite.apply(pair))
  var where_needed = List.filled_by(study.sheet.size(), row => {
    is_needed = study.is_empty(row) and study.is_in_strays(everywhere[row])
    if is_needed { everywhere[row] } else { study.sheet.pairs[row] }
  })

  if where_needed == study.sheet.pairs { return [] }

  whole = study.judge(:rewrite(rewrite), everywhere)

  // The strays that are near a sample's new pair may be nearer another's, and so not fill it.
  if whole is some(harmful) and harmful.why_unsure.dropped_pairs > 0 {
    for row, pair in study.sheet.pairs {
      if not harmful.supported_rows.has(row) { where_needed[row] = pair }
    }
  }

  [whole, study.judge(:rewrite(rewrite), where_needed)].filter_map(each => each)
}

// Cutting first would keep the wrong end of a tag that's listed backward.
pub fn find_with_cut(study: Study, lengths: ReadLengths) -> List<Correction> {
  claim every correction in result {
    study.allows(correction) and cuts_as_named(correction, study.sheet, lengths)
  }

  fixes.all_rewrites().filter_map(rewrite => try_with_cut(study, rewrite, lengths))
}

fn try_with_cut(study: Study, rewrite: Rewrite, lengths: ReadLengths) -> Correction? {
  claim if result is some(correction) {
    study.allows(correction) and cuts_as_named(correction, study.sheet, lengths)
  }

  rewritten = study.sheet.pairs.map(pair => rewrite.apply(pair))
  both = rewritten.map(pair => lengths.cut(pair))
  if lengths.first == 0 or lengths.second == 0 or both == rewritten { return none }
  if plainly_leaves_half_empty(study, both) { return none }

  correction = try study.judge(:rewrite_and_cut(rewrite), both)
  only_cut = study.sheet.pairs.map(pair => lengths.cut(pair))
  filled_by_one_step = max(samples_filled_by(study, rewritten), samples_filled_by(study, only_cut))
  if samples_filled_by(study, both) > filled_by_one_step { correction } else { none }
}

// `Study.judge` would refuse these too, but takes three times as long over it.
fn plainly_leaves_half_empty(study: Study, pairs: [Pair]) -> Bool {
  var left_empty = 0
  for row, pair in pairs {
    if pair == study.sheet.pairs[row]
        or study.standing.has_reads(pair)
        or study.is_in_strays(pair) {
      continue
    }

    left_empty += 1
    if 2 * left_empty >= pairs.size { return true }
  }

  false
}

// Pairs that clash can't be put on the sheet, and so fill none.
fn samples_filled_by(study: Study, pairs: [Pair]) -> Size {
  corrected = study.sheet.with_pairs(pairs) else return 0
  (_, filled) = study.recovery(corrected, pairs)
  filled.size
}
