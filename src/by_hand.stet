// The rules for giving a sample its tags by hand.
import ./sheet { Sheet }
import ./tags { Length, Pair, Tag }

pub type Refusal = not_two_tags | bad_letter | too_long(longest: Length) | same_as(row: Size)

pub data Editor {
  // The sample that's being edited.
  row: Size,
  text: Text,
  // Why this text was refused, if it has been.
  refusal: Refusal? = none,
}

// Reads a pair that was typed, such as acgt+TTAG.
pub fn read_pair(text: Str, longest: Length) -> Pair {
  (first, some(second)) = text.cut('+') else fail Refusal.not_two_tags
  Pair { first: read_tag(first, longest), second: read_tag(second, longest) }
}

fn read_tag(letters: [u8], longest: Length) -> Tag {
  if letters.is_empty() { fail Refusal.not_two_tags }
  if not letters.all(letter => letter.lower_ascii() is 'a' | 'c' | 'g' | 't') {
    fail Refusal.bad_letter
  }

  // `Tag.parse` would leave off the letters that it has no room for.
  if letters.size > longest { fail Refusal.too_long(longest) }
  Tag.parse(letters) else panic("they're all bases")
}

// Gives `pair` to the sample in `row`. If another has exactly that pair, the two exchange pairs.
pub fn give(before: Sheet, row: Size, pair: Pair) -> Sheet {
  require row < before.size()

  var pairs = copy before.pairs
  if before.pairs.find(pair) is some(holder) {
    pairs.swap(row, holder)
  } else {
    for other, listed in before.pairs {
      if other != row and listed.clashes_with(pair) { fail Refusal.same_as(other) }
    }

    pairs[row] = pair
  }

  before.with_pairs(pairs) else panic("no two of them clash")
}
