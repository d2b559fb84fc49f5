// The rules for cutting the sheet's tags to the letters that the run has read.
import ./corrections { Correction }
import ./forecast { Plan }
import ./sheet { Clash, Sheet, all_fit_in }
import ./tags { Length, Pair }
import ./tally { Tally }

// For each of the two tags, the most letters that any read has had.
pub data ReadLengths { first: Length = 0, second: Length = 0 }

// No read has had more letters, and some read has had this many.
pub spec fn ReadLengths.are_those_of(self, reads: [Pair]) -> Bool {
  (every seen in reads {
    seen.first.size() <= @first and seen.second.size() <= @second
  })
    and (@first == 0 or any seen in reads { seen.first.size() == @first })
    and (@second == 0 or any seen in reads { seen.second.size() == @second })
}

pub fn ReadLengths.include(edit self, seen: Pair) {
  @first = max(@first, seen.first.size())
  @second = max(@second, seen.second.size())
}

pub fn ReadLengths.cut(self, pair: Pair) -> Pair {
  Pair { first: pair.first.first_letters(@first), second: pair.second.first_letters(@second) }
}

// Each tag of `after` is the same row's in `before`, cut to its column's length.
pub spec fn is_cut(before: [Pair], lengths: ReadLengths, after: [Pair]) -> Bool {
  after.size == before.size and every row, whole in before {
    after[row].first.is_cut_from(whole.first, lengths.first)
      and after[row].second.is_cut_from(whole.second, lengths.second)
  }
}

pub type CutRefusal =
  | no_first_letters
  | no_second_letters
  | nothing_to_cut
  | same_pair(Clash)
  | has_reads(row: Size)

// These are the only reasons to refuse a cut. It needn't gain reads.
pub spec fn is_refused(current: Sheet, lengths: ReadLengths, counts: Tally, plan: Plan) -> Bool {
  lengths.first == 0
    or lengths.second == 0
    or (every pair in current.pairs { lengths.cut(pair) == pair })
    or (any row in 0..current.size() {
      any earlier in 0..row {
        lengths.cut(current.pairs[earlier]).clashes_with(lengths.cut(current.pairs[row]))
      }
    })
    or any row, pair in current.pairs {
      lengths.cut(pair) != pair
        and plan.has_reads(counts.by_sample[row], counts.total, current.size())
    }
}

// Cuts each tag of `current` to its column's read length, or fails with the reason why not.
pub fn cut_tags(current: Sheet, lengths: ReadLengths, counts: Tally, plan: Plan) -> Correction {
  require counts.by_sample.size == current.size()
  claim if succeeds {
    result.fix is :cut
      and not result.is_unsure()
      and result.sheet.names == current.names
      and is_cut(current.pairs, lengths, result.sheet.pairs)
      and all_fit_in(result.sheet.pairs, current.longest_tag())
  }

  claim fails == is_refused(current, lengths, counts, plan)

  if lengths.first == 0 { fail CutRefusal.no_first_letters }
  if lengths.second == 0 { fail CutRefusal.no_second_letters }
  pairs = current.pairs.map(pair => lengths.cut(pair))
  if pairs == current.pairs { fail CutRefusal.nothing_to_cut }

  cut = Sheet.new(current.names.value, pairs) catch clash { fail CutRefusal.same_pair(clash) }
  correction = corrections.asked_for(:cut, current, cut)

  // A sample has reads despite its unread letters if they're within the allowed mismatches.
  if correction.harmed_row(current, counts, plan) is some(row) { fail CutRefusal.has_reads(row) }
  correction
}

// A rewrite with a cut gives each row of `current` its rewritten tags, cut to `lengths`.
pub spec fn cuts_as_named(correction: Correction, current: Sheet, lengths: ReadLengths) -> Bool {
  if correction.fix is :rewrite_and_cut(rewrite) {
    is_cut(current.pairs.map(pair => rewrite.apply(pair)), lengths, correction.sheet.pairs)
      and every pair in correction.sheet.pairs {
        pair.first.size() <= lengths.first and pair.second.size() <= lengths.second
      }
  }
}

// No tag that a rewrite with a cut gives has lost a letter at a place that `seen` reaches.
pub spec fn keeps_letters_of(correction: Correction, seen: Pair, current: Sheet) -> Bool {
  if correction.fix is :rewrite_and_cut(rewrite) {
    correction.sheet.pairs.size == current.pairs.size and every row, listed in current.pairs {
      correction.sheet.pairs[row].first.only_lacks_unread_end(
        rewrite.apply(listed).first,
        seen.first,
      )
        and correction.sheet.pairs[row].second.only_lacks_unread_end(
          rewrite.apply(listed).second,
          seen.second,
        )
    }
  }
}

pub proof fn a_cut_keeps_read_letters(
  offered: Correction,
  current: Sheet,
  lengths: ReadLengths,
  seen: Pair,
) {
  require cuts_as_named(offered, current, lengths)
  require seen.first.size() <= lengths.first, seen.second.size() <= lengths.second
  claim keeps_letters_of(offered, seen, current)
}
