// DNA tags, the pairs that mark samples, and how far a read's pair is from a sample's.

// A tag is packed into one word, three bits to a letter, so comparing two takes a few instructions.
pub const max_letters = 21

// The lowest bit of each letter.
const letter_starts: u64 = 0o111_111_111_111_111_111_111

// A real base has the bit 4 set, and differs from its complement in the other two bits. The code 0
// marks the places past the tag's end.
const base_bit: u64 = 4
const complement_bits: u64 = 3

table code_of(letter: u8) -> u64? {
  'A' or 'a' => 4
  'C' or 'c' => 5
  'G' or 'g' => 6
  'T' or 't' => 7
  'N' or 'n' => 1  // The sequencer couldn't tell.
  else       => none
}

const letter_of_code = "?N??ACGT"

pub type Place = Int where 0 <= it < max_letters
pub type Length = Int where 0 <= it <= max_letters

pub type Tag { codes: u64 }

// Returns none for anything but A, C, G, T and N. Letters past `max_letters` are left off.
pub fn Tag.parse(letters: [u8]) -> Tag? {
  claim (result is not none) == every letter in letters { code_of(letter) is not none }
  claim if result is some(tag) {
    every place in 0..max_letters { tag.code_at(place) == code_in(letters, place) }
  }

  claim if result is some(tag) { tag.has_clear_top_bit() }

  var tag = Tag { codes: 0 }
  for place, letter in letters {
    // The letters so far are packed, and the later places are still clear.
    invariant every each in 0..max_letters {
      tag.code_at(each) == if each < place { code_in(letters, each) } else { 0 }
    }

    code = try code_of(letter)
    if place < max_letters { tag = tag.with_code(place, code) }
  }

  tag
}

pub proof fn parsing_keeps_every_letter(letters: [u8], tag: Tag) {
  require Tag.parse(letters) == tag, 1 <= letters.size <= max_letters
  claim tag.size() == letters.size
}

spec fn code_in(letters: [u8], place: Int) -> u64 {
  if 0 <= place < letters.size { code_of(letters[place]) else 0 } else { 0 }
}

// The letters leave the word's top bit unused.
spec fn Tag.has_clear_top_bit(self) -> Bool { @codes < 1 << 63 }

inline fn Tag.with_code(self, place: Place, code: u64) -> Tag {
  proved require @code_at(place) == 0 and code < 8
  claim every each in 0..max_letters {
    result.code_at(each) == if each == place { code } else { @code_at(each) }
  } by bits

  claim if @has_clear_top_bit() { result.has_clear_top_bit() } by bits

  Tag { codes: @codes | (code << (3 * place)) }
}

Tag is Shown {
  fn text(self) -> Text {
    var letters = ""
    for place in 0..@size() {
      letters.push_char(Char(letter_of_code[Int(@code_at(place))]))
    }

    letters
  }
}

fn Tag.code_at(self, place: Place) -> u64 { (@codes >> (3 * place)) & 7 }

pub fn Tag.size(self) -> Length {
  // The tag ends at its last letter.
  claim every place in 0..max_letters {
    (place < result or @code_at(place) == 0)
      and (place != result - 1 or result == max_letters or @code_at(place) != 0)
  } by bits

  min((66 - @codes.leading_zeros()) / 3, max_letters)
}

// Marks the places that hold A, C, G or T, by their lowest bits.
fn Tag.bases(self) -> u64 { (@codes >> 2) & letter_starts }

pub fn Tag.has_only_bases(self) -> Bool {
  claim result
    == every place in 0..max_letters { place >= @size() or @code_at(place) >= base_bit } by bits

  @bases().count_ones() == @size()
}

// True of a tag such as GGGGGGGG, which is what a sequencer reads where it has no signal.
pub fn Tag.is_one_letter(self) -> Bool {
  for place in 0..@size() {
    if @code_at(place) != @code_at(0) { return false }
  }

  true
}

// This has the first `count` letters of `whole`, or all that it has if they're fewer, and no more.
pub spec fn Tag.is_cut_from(self, whole: Tag, count: Int) -> Bool {
  every place in 0..max_letters {
    @code_at(place) == if place < count { whole.code_at(place) } else { 0 }
  }
}

// This is `whole` with at most its end taken off, and no letter at a place that `seen` reaches.
pub spec fn Tag.only_lacks_unread_end(self, whole: Tag, seen: Tag) -> Bool {
  every place in 0..max_letters {
    @code_at(place) == whole.code_at(place) or (place >= @size() and place >= seen.size())
  }
}

pub fn Tag.first_letters(self, count: Length) -> Tag {
  claim result.size() <= count by bits
  claim result.size() <= @size() by bits
  claim result.is_cut_from(self, count) by bits

  Tag { codes: @codes & ((u64(1) << (3 * count)) - 1) }
}

pub fn Tag.reversed(self) -> Tag {
  claim result.size() <= @size()

  var codes: u64 = 0
  for place in 0..@size() {
    invariant codes.leading_zeros() >= 64 - 3 * place

    codes = (codes << 3) | @code_at(place)
  }

  Tag { codes }
}

pub fn Tag.complemented(self) -> Tag {
  claim result.size() == @size() by bits

  Tag { codes: @codes ^ (@bases() * complement_bits) }
}

// Marks the places where the two tags differ, by their lowest bits.
fn Tag.differences(self, other: Tag) -> u64 {
  bits = @codes ^ other.codes
  (bits | (bits >> 1) | (bits >> 2)) & letter_starts
}

spec fn Tag.is_misread_at(self, seen: Tag, place: Place) -> Bool {
  @code_at(place) >= base_bit and seen.code_at(place) != @code_at(place)
}

// Counts this tag's bases that `seen` gets wrong or lacks. What `seen` has past them is ignored,
// since a sequencer often reads on past a tag's end.
pub fn Tag.wrong_letters(self, seen: Tag) -> Size {
  claim result == range_list(0, max_letters).count(place => @is_misread_at(seen, place))

  (@differences(seen) & @bases()).count_ones()
}

proof fn later_letters_are_ignored(tag: Tag, seen: Tag, count: Length) {
  require tag.size() <= count
  claim tag.wrong_letters(seen.first_letters(count)) == tag.wrong_letters(seen)

  prove (tag.differences(seen.first_letters(count)) & tag.bases())
    == (tag.differences(seen) & tag.bases()) by bits
}

// True if the tags are the same, or one is the start of the other.
spec fn Tag.starts_like(self, other: Tag) -> Bool {
  every place in 0..max_letters {
    if place < @size() and place < other.size() { @code_at(place) == other.code_at(place) }
  }
}

fn Tag.agrees_with(self, other: Tag) -> Bool {
  claim if @starts_like(other) { result } by bits
  claim if result and @has_only_bases() and other.has_only_bases() { @starts_like(other) } by bits

  (@differences(other) & @bases() & other.bases()) == 0
}

proof fn tags_that_share_a_read_agree(a: Tag, b: Tag, seen: Tag) {
  claim if a.wrong_letters(seen) == 0 and b.wrong_letters(seen) == 0 {
    a.agrees_with(b) and b.agrees_with(a)
  }

  prove if a.wrong_letters(seen) == 0 { (a.differences(seen) & a.bases()) == 0 } by bits
  prove if b.wrong_letters(seen) == 0 { (b.differences(seen) & b.bases()) == 0 } by bits
}

// `first` is what Illumina calls the i7 index, and `second` the i5.
pub data Pair { first: Tag, second: Tag }

// The pair of a read that has no tags.
pub fn Pair.blank() -> Pair { Pair { first: Tag { codes: 0 }, second: Tag { codes: 0 } } }

// Reads a pair such as ACGT+TTAG.
pub fn Pair.parse(text: [u8]) -> Pair? {
  (first, second) = text.cut('+')
  Pair { first: try Tag.parse(first), second: try Tag.parse(try second) }
}

Pair is Shown {
  fn text(self) -> Text { "{@first}+{@second}" }
}

pub fn Pair.first_letters(self, count: Length) -> Pair {
  Pair { first: @first.first_letters(count), second: @second.first_letters(count) }
}

// Neither tag has more than `count` letters.
pub spec fn Pair.fits_in(self, count: Int) -> Bool {
  @first.size() <= count and @second.size() <= count
}

// Trims a read's tags to the lengths that they have in `model`. Returns none if one is too short.
pub fn Pair.trimmed_like(self, model: Pair) -> Pair? {
  (first_size, second_size) = (model.first.size(), model.second.size())
  if @first.size() < first_size or @second.size() < second_size { return none }
  Pair { first: @first.first_letters(first_size), second: @second.first_letters(second_size) }
}

// True if a tag has an N, is absent or is one letter repeated.
pub fn Pair.looks_like_a_fault(self) -> Bool {
  [@first, @second].any(tag => not tag.has_only_bases() or tag.is_one_letter())
}

// How far the pair that was `seen` in a read is from this one, in wrong letters.
pub fn Pair.distance(self, seen: Pair) -> Size {
  @first.wrong_letters(seen.first) + @second.wrong_letters(seen.second)
}

pub proof fn trimming_keeps_the_distance(pair: Pair, seen: Pair, count: Length) {
  require pair.fits_in(count)
  claim pair.distance(seen.first_letters(count)) == pair.distance(seen)

  later_letters_are_ignored(pair.first, seen.first, count)
  later_letters_are_ignored(pair.second, seen.second, count)
}

// Two pairs count as the same if, in both tags, one is the start of the other.
pub spec fn Pair.counts_as(self, other: Pair) -> Bool {
  @first.starts_like(other.first) and @second.starts_like(other.second)
}

pub spec fn Pair.has_only_bases(self) -> Bool {
  @first.has_only_bases() and @second.has_only_bases()
}

// True if a flawless read could match both pairs, so that it couldn't be given to either.
pub fn Pair.clashes_with(self, other: Pair) -> Bool {
  claim if self == other or @counts_as(other) { result }
  claim if result and @has_only_bases() and other.has_only_bases() { @counts_as(other) }

  @first.agrees_with(other.first) and @second.agrees_with(other.second)
}

pub proof fn clashing_is_mutual(a: Pair, b: Pair) {
  claim a.clashes_with(b) == b.clashes_with(a) by bits
}

pub proof fn pairs_that_share_a_read_clash(a: Pair, b: Pair, seen: Pair) {
  claim if a.distance(seen) == 0 and b.distance(seen) == 0 {
    a.clashes_with(b) and b.clashes_with(a)
  }

  tags_that_share_a_read_agree(a.first, b.first, seen.first)
  tags_that_share_a_read_agree(a.second, b.second, seen.second)
}
