// The rules for giving a sample its tags by hand.
import ./fixes { Direction }
import ./forecast
import ./run { Stray }
import ./sheet { Sheet }
import ./standing { least_evidence }
import ./tags { Length, Pair, Tag }
import ./tally { Tally }

const max_choices = 5

pub type PairRefusal = not_two_tags | bad_letter | too_long(longest: Length) | same_as(row: Size)

pub data Editor {
  // The sample that's being edited.
  row: Size,
  text: Text,
  // Why this text was refused, if it has been.
  refusal: PairRefusal? = none,
  // These are as of when it opened, so that they don't move under the technician's keys.
  choices: List<Choice>,
  // The position of the one that was last copied into the text.
  picked: Size? = none,
}

// A candidate, and how far it is from the pair of the sample that's being edited.
pub data Choice { pair: Pair, reads: Size, distance: Size }

// The strays that may well be some sample's true pair.
pub fn candidates(strays: [Stray], counts: Tally) -> List<Stray> {
  least = max(least_evidence, forecast.tenth_of_even_share(counts.total, counts.by_sample.size))
  strays.filter(
    stray => stray.reads >= least and not stray.is_ambiguous and not stray.pair.looks_like_a_fault()
  )
}

pub fn Editor.new(pending: Sheet, row: Size, found: [Stray], mismatches: Size) -> Editor {
  own = pending.pairs[row]
  var choices = found
    .filter(stray => pending.verdict(stray.pair, mismatches) is not :assigned(_))
    .map(stray => Choice {
      pair: stray.pair,
      reads: stray.reads,
      distance: own.distance(stray.pair),
    })

  choices.sort_by(choice => (choice.distance, -choice.reads, "{choice.pair}"))
  choices.truncate(max_choices)
  Editor { row, text: "{own}", choices }
}

pub fn Editor.set_text(edit self, text: Str) {
  if @text != text { (@text, @refusal) = (text, none) }
}

// Copies the next choice into the text. At either end of the list, that's the same one again.
pub fn Editor.pick(edit self, toward: Direction) {
  at = match (@picked, toward) {
    (none, :up) => return
    (none, :down) => 0
    (some(last), :up) => max(last - 1, 0)
    (some(last), :down) => min(last + 1, @choices.size - 1)
  }

  choice = @choices.get(at) else return
  @set_text("{choice.pair}")
  @picked = at
}

// Reads a pair that was typed, such as acgt+TTAG.
pub fn read_pair(text: Str, longest: Length) -> Pair {
  claim succeeds == is_typed_pair(text, longest)

  // It has just the letters that were typed.
  claim if succeeds {
    Pair.parse(text) == result
      and text.size == result.first.size() + 1 + result.second.size()
      and result.fits_in(longest)
  }

  (first, some(second)) = text.cut('+') else fail PairRefusal.not_two_tags
  Pair { first: read_tag(first, longest), second: read_tag(second, longest) }
}

pub spec fn is_typed_pair(text: Str, longest: Int) -> Bool {
  text.cut('+') is (first, some(second))
    and is_typed_tag(first.bytes, longest)
    and is_typed_tag(second.bytes, longest)
}

spec fn is_typed_tag(letters: [u8], longest: Int) -> Bool {
  1 <= letters.size <= longest
    and every letter in letters { letter is 'A' | 'C' | 'G' | 'T' | 'a' | 'c' | 'g' | 't' }
}

fn read_tag(letters: [u8], longest: Length) -> Tag {
  claim never panics
  claim succeeds == is_typed_tag(letters, longest)
  claim if succeeds {
    Tag.parse(letters) == result and result.size() == letters.size
  }

  if letters.is_empty() { fail PairRefusal.not_two_tags }
  if not letters.all(letter => letter.lower_ascii() is 'a' | 'c' | 'g' | 't') {
    fail PairRefusal.bad_letter
  }

  // `Tag.parse` would leave off the letters that it has no room for.
  if letters.size > longest { fail PairRefusal.too_long(longest) }
  tag = Tag.parse(letters) else panic("they're all bases")
  proof tags.parsing_keeps_every_letter(letters, tag)
  tag
}

// The sample in `row` has `pair`, any that had that pair has the sample's old one, and every other
// has what it had.
pub spec fn is_given(before: [Pair], row: Int, pair: Pair, after: [Pair]) -> Bool {
  0 <= row < before.size and after.size == before.size and every other, had in before {
    after[other] == if other == row { pair } else if had == pair { before[row] } else { had }
  }
}

// True if `pair` can't be told apart from another sample's, and isn't exactly any sample's.
pub spec fn is_too_alike(pairs: [Pair], row: Int, pair: Pair) -> Bool {
  not pairs.has(pair) and any other, had in pairs { other != row and had.clashes_with(pair) }
}

// Gives `pair` to the sample in `row`. If another has exactly that pair, the two exchange pairs.
pub fn give(before: Sheet, row: Size, pair: Pair) -> Sheet {
  require row < before.size()
  claim never panics
  claim if succeeds {
    result.names == before.names and is_given(before.pairs, row, pair, result.pairs)
  }

  claim fails == is_too_alike(before.pairs, row, pair)

  var pairs = copy before.pairs
  if before.pairs.find(pair) is some(holder) {
    pairs.swap(row, holder)
  } else {
    for other, listed in before.pairs {
      if other != row and listed.clashes_with(pair) { fail PairRefusal.same_as(other) }
    }

    pairs[row] = pair
  }

  prove every a: Pair {
    every b: Pair { a.clashes_with(b) == b.clashes_with(a) }
  } by {
    tags.clashing_is_mutual(a, b)
  }

  before.with_pairs(pairs) else panic("no two of them clash")
}
