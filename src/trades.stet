// Searches for two samples that have traded a tag.
import ./corrections { Correction }
import ./fixes { Trade }
import ./study { Study }
import ./tags { Pair, Tag }

// Trades are listed for this many pairs of samples, each with both columns.
pub const max_traded_pairs = 50

// Returns the trades of the `limit` pairs of samples that gain most, and whether more pairs fit.
pub fn find(study: Study, limit: Size) -> (List<Correction>, Bool) {
  claim every correction in result.0 { study.allows(correction) and correction.fix is :trade(_) }

  best = best_traders(study, limit + 1)
  var found = List<Correction>()
  for traders in best.first_items(limit) {
    found += trades_between(traders.upper, traders.lower).filter_map(each => try_trade(study, each))
  }

  (found, best.size > limit)
}

// Tries each trade that could fill the same rows as `other`, even those past the limit. Returns
// true if one `is_wanted`.
pub fn any_like(study: Study, other: Correction, is_wanted: fn(Correction) -> Bool) -> Bool {
  row = other.supported_rows[0]
  partners: List<Size> = match other.supported_rows {
    [_] => study.sheet.rows()
    [_, lower] => [lower]
    else => []
  }

  pairs = study.sheet.pairs
  for partner in partners {
    if partner == row or not study.is_empty(row) or not study.is_empty(partner) { continue }
    for trade in trades_between(min(row, partner), max(row, partner)) {
      if trade.column.mix(pairs[row], pairs[partner]) != other.sheet.pairs[row] { continue }
      if try_trade(study, trade) is some(traded) and is_wanted(traded) { return true }
    }
  }

  false
}

// Two samples that a trade fits, and the reads that they'd gain. Either column's trade gives the
// same two pairs, each to the other sample.
data Traders { upper: Size, lower: Size, gain: Size }

fn trades_between(upper: Size, lower: Size) -> List<Trade> {
  [Trade { column: :first, upper, lower }, Trade { column: :second, upper, lower }]
}

// Finds each two empty samples that would both match strays if they traded a tag, and keeps the
// `limit` that gain most. There can be far too many to make a correction for each.
fn best_traders(study: Study, limit: Size) -> List<Traders> {
  empty_rows = study.sheet.rows().filter(row => study.is_empty(row))
  crossings = crossings_in_strays(study, empty_rows.map(row => study.sheet.pairs[row]))
  var best = List<Traders>()
  for at, upper in empty_rows {
    seconds = crossings.get(study.sheet.pairs[upper].first) else continue
    for lower in empty_rows[at + 1..] {
      upper_gain = seconds.get(study.sheet.pairs[lower].second) else continue
      others = crossings.get(study.sheet.pairs[lower].first) else continue
      lower_gain = others.get(study.sheet.pairs[upper].second) else continue

      // No stray counts twice. Its distances from the new pairs add up to those from the old ones,
      // and it's too far from both of those.
      gain = upper_gain + lower_gain

      // The rows come in order, so the earlier ones win a tie.
      place = best.partition_point(better => better.gain >= gain)
      if place == limit { continue }

      // A trade that would give two samples the same pair mustn't take another's place.
      trade = Trade { column: :first, upper, lower }
      if study.sheet.with_pairs(trade.apply(study.sheet.pairs)) is none { continue }
      best.insert(place, Traders { upper, lower, gain })
      best.truncate(limit)
    }
  }

  best
}

// For each first tag of `pairs`, those of their second tags with which it `is_in_strays`, and on
// how many reads. Asking that of each two samples would go through all the strays each time.
fn crossings_in_strays(study: Study, pairs: [Pair]) -> Map<Tag, Map<Tag, Size>> {
  seconds = Set.of(pairs.map(pair => pair.second)).keys()
  var crossings = Map<Tag, Map<Tag, Size>>()
  for first in Set.of(pairs.map(pair => pair.first)) {
    near = study.strays.filter(stray => first.wrong_letters(stray.pair.first) <= study.mismatches)
    if near.is_empty() { continue }
    for second in seconds {
      reads = study.reads_near(near, Pair { first, second })
      if study.standing.would_fill(reads) { crossings.get_or_insert(first, Map())[second] = reads }
    }
  }

  crossings
}

fn try_trade(study: Study, trade: Trade) -> Correction? {
  claim if result is some(correction) {
    study.allows(correction) and correction.fix == :trade(trade)
  }

  study.judge(:trade(trade), trade.apply(study.sheet.pairs))
}
