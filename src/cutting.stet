// The rules for cutting the sheet's tags to the letters that the run has read.
import ./corrections { Correction }
import ./forecast { Plan }
import ./sheet { Clash, Sheet }
import ./tags { Length, Pair }
import ./tally { Tally }

// For each of the two tags, the most letters that any read has had.
pub data ReadLengths { first: Length = 0, second: Length = 0 }

pub fn ReadLengths.include(edit self, seen: Pair) {
  @first = max(@first, seen.first.size())
  @second = max(@second, seen.second.size())
}

fn ReadLengths.cut(self, pair: Pair) -> Pair {
  Pair { first: pair.first.first_letters(@first), second: pair.second.first_letters(@second) }
}

pub type Obstacle =
  | no_first_letters
  | no_second_letters
  | nothing_to_cut
  | same_pair(Clash)
  | has_reads(row: Size)

// Cuts each tag of `current` to its column's read length, or fails with the reason why not.
pub fn cut_tags(current: Sheet, lengths: ReadLengths, counts: Tally, plan: Plan) -> Correction {
  require counts.by_sample.size == current.size()

  if lengths.first == 0 { fail Obstacle.no_first_letters }
  if lengths.second == 0 { fail Obstacle.no_second_letters }
  pairs = current.pairs.map(pair => lengths.cut(pair))
  if pairs == current.pairs { fail Obstacle.nothing_to_cut }

  cut = Sheet.new(current.names.value, pairs) catch clash { fail Obstacle.same_pair(clash) }
  correction = corrections.asked_for(:cut, current, cut)

  // A sample has reads despite its unread letters if they're within the allowed mismatches.
  if correction.harmed_row(current, counts, plan) is some(row) { fail Obstacle.has_reads(row) }
  correction
}
