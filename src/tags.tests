import ./helpers { pair }

type Letter = a | c | g | t | n
type Letters = List<Letter> where it.size <= max_letters

fn spelled(letters: [Letter]) -> Text { letters.map(letter => letter.name.upper_ascii()).join("") }
fn tag(letters: Str) -> Tag { Tag.parse(letters) else panic("{letters} isn't a tag") }

test "a tag prints as it was written" (letters: Letters) {
  expect "{tag(spelled(letters))}" == spelled(letters)
  expect tag(spelled(letters)).size() == letters.size
  expect tag(spelled(letters)).has_only_bases() == not letters.has(:n)
}

test "only DNA letters make a tag, in either case" {
  expect tag("acgtn") == tag("ACGTN")
  expect Tag.parse(each("ACGU", "AC GT", "1", "A".repeat(30) + "x")) is none
  expect Pair.parse(each("ACGT", "AC+GT+A", "AC-GT")) is none
}

test "letters past the longest tag are left off" {
  expect "{tag("ACGT".repeat(8))}" == "ACGTACGTACGTACGTACGTA"
  expect tag("ACGT".repeat(8)).reversed() == tag("ATGCATGCATGCATGCATGCA")
}

test "reversing, complementing and cutting work letter by letter" (letters: Letters, kept: Length) {
  whole = tag(spelled(letters))
  opposites: List<Letter> = letters.map(letter => match letter {
    :a => Letter.t
    :c => Letter.g
    :g => Letter.c
    :t => Letter.a
    :n => Letter.n
  })

  expect whole.reversed() == tag(spelled(letters.reversed()))
  expect whole.complemented() == tag(spelled(opposites))
  expect whole.first_letters(kept) == tag(spelled(letters.first_items(kept)))
}

test "wrong letters are counted one by one" (expected: Letters, seen: Letters) {
  var wrong = 0
  for place, letter in expected {
    if letter != :n and seen.get(place) != letter { wrong += 1 }
  }

  expect tag(spelled(expected)).wrong_letters(tag(spelled(seen))) == wrong
}

test "a distance covers both tags, and counts an N or a missing letter but not an extra one" {
  expect pair("ACGT+TTAG").distance(pair("ACGT+TTAG")) == 0
  expect pair("ACGT+TTAG").distance(pair("ACGA+CTAG")) == 2
  expect pair("ACGT+TTAG").distance(pair("ANGT+TTA")) == 2
  expect pair("ACGT+TTAG").distance(pair("ACGTCC+TTAGN")) == 0
}

test "pairs clash if one flawless read could match both" {
  expect pair("ACGT+TTAG").clashes_with(pair("ACGTCC+TT"))
  expect not pair("ACGT+TTAG").clashes_with(pair(each("ACGT+TTAC", "TTAG+ACGT", "CCGT+TTAG")))
}

test "pairs clash just when, in both tags, one is the start of the other" {
  spellings = ["A", "C", "AC", "AG", "ACG", "AC".repeat(10) + "A", "AC".repeat(10) + "T"]
  (one, other) = (each(spellings), each(spellings))
  is_start = one.starts_with(other) or other.starts_with(one)
  expect pair("{one}+GT").clashes_with(pair("{other}+GTA")) == is_start
  expect pair("GTA+{one}").clashes_with(pair("GT+{other}")) == is_start
}
