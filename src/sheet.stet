// The lab's sample sheet, and the rule that gives a read to one of its samples.
import ./tags { Length, Pair }

// A sample is known by its row, which is its position in both lists. Each correction holds a sheet,
// and there can be many, so they share the names.
pub type Sheet { pub readonly names: Frozen<List<Text>>, pub readonly pairs: List<Pair> }
  claim @names.size == @pairs.size and @pairs.size > 0
  // No two samples have the same pair of tags.
  claim are_distinct(@pairs)
  claim every row in 0..@pairs.size {
    every earlier in 0..row { not @pairs[earlier].clashes_with(@pairs[row]) }
  }

// No two of the pairs are equal, or even count as the same.
pub spec fn are_distinct(pairs: [Pair]) -> Bool {
  every row in 0..pairs.size {
    every earlier in 0..row {
      pairs[earlier] != pairs[row] and not pairs[earlier].counts_as(pairs[row])
    }
  }
}

// Two rows whose samples couldn't be told apart.
pub data Clash { earlier: Size, later: Size }

pub fn Sheet.new(take names: List<Text>, take pairs: List<Pair>) -> Sheet {
  require names.size == pairs.size, pairs.size > 0
  claim if succeeds {
    result.names.value == old names and result.pairs == old pairs
  }

  claim succeeds == every row in 0..(old pairs).size {
    every earlier in 0..row { not (old pairs)[earlier].clashes_with((old pairs)[row]) }
  }

  for later, pair in pairs {
    if pairs[..later].find_where(other => other.clashes_with(pair)) is some(earlier) {
      fail Clash { earlier, later }
    }
  }

  Sheet { names: Frozen.of(names), pairs }
}

// The same samples with other tags, unless two of those clash. Only the rows that change are
// checked, which is much quicker than `Sheet.new` if they're few.
pub fn Sheet.with_pairs(self, pairs: [Pair]) -> Sheet? {
  require pairs.size == @pairs.size
  claim if result is some(changed) { changed.names == @names and changed.pairs == pairs }
  claim (result is not none) == every row in 0..pairs.size {
    every earlier in 0..row { not pairs[earlier].clashes_with(pairs[row]) }
  }

  var new_pairs = List<Pair>()
  for later, pair in pairs {
    // None of the rows so far clash.
    invariant every row in 0..later {
      every earlier in 0..row { not pairs[earlier].clashes_with(pairs[row]) }
    }

    invariant every row in 0..later { pairs[row] == @pairs[row] or new_pairs.has(pairs[row]) }

    if pair == @pairs[later] {
      if new_pairs.any(other => other.clashes_with(pair)) { return none }
    } else {
      if pairs[..later].any(other => other.clashes_with(pair)) { return none }
      new_pairs.push(pair)
    }
  }

  Sheet { names: @names, pairs: copy pairs }
}

pub fn Sheet.size(self) -> Size { @pairs.size }

pub fn Sheet.rows(self) -> List<Size> { List.filled_by(@size(), row => row) }

// No tag has more than `count` letters.
pub spec fn all_fit_in(pairs: [Pair], count: Int) -> Bool {
  every pair in pairs { pair.fits_in(count) }
}

pub fn Sheet.longest_tag(self) -> Length {
  claim all_fit_in(@pairs, result) and not all_fit_in(@pairs, result - 1)

  var longest: Length = 0
  for pair in @pairs {
    longest = max(longest, max(pair.first.size(), pair.second.size()))
  }

  longest
}

pub fn Sheet.shortest_tag(self) -> Length {
  @pairs.map(pair => min(pair.first.size(), pair.second.size())).min() else panic("it has samples")
}

pub type Verdict = assigned(row: Size) | ambiguous | unknown

spec fn Sheet.is_closest(self, row: Int, seen: Pair) -> Bool {
  0 <= row < @pairs.size and every other in 0..@pairs.size {
    other == row or @pairs[row].distance(seen) < @pairs[other].distance(seen)
  }
}

// Decides whose read has the tags `seen`, allowing it `mismatches` wrong letters.
pub fn Sheet.verdict(self, seen: Pair, mismatches: Size) -> Verdict {
  // A read is unknown just when no sample is near enough.
  claim (result is :unknown) == every pair in @pairs { pair.distance(seen) > mismatches }

  // It's only given to a sample that's near enough, and closer than every other.
  claim if result is :assigned(row) {
    @is_closest(row, seen) and @pairs[row].distance(seen) <= mismatches
  }

  // It's only called ambiguous if there's no such sample.
  claim if result is :ambiguous {
    every row in 0..@pairs.size { not @is_closest(row, seen) }
  }

  var nearest: Size = 0, least = @pairs[0].distance(seen), is_tied = false
  for row in 1..@pairs.size {
    invariant nearest < row and least == @pairs[nearest].distance(seen)
    invariant every done in 0..row { @pairs[done].distance(seen) >= least }
    invariant is_tied
      == any done in 0..row { done != nearest and @pairs[done].distance(seen) == least }

    distance = @pairs[row].distance(seen)
    if distance < least {
      (nearest, least, is_tied) = (row, distance, false)
    } else if distance == least {
      is_tied = true
    }
  }

  if least > mismatches { :unknown } else if is_tied { :ambiguous } else { :assigned(nearest) }
}

// The harm that the rule is there to prevent: a sample gets a read that may as well be another's.
pub proof fn a_tie_goes_to_neither(sheet: Sheet, seen: Pair, mismatches: Size, a: Size, b: Size) {
  require a < sheet.size(), b < sheet.size(), a != b
  require sheet.pairs[a].distance(seen) == sheet.pairs[b].distance(seen)
  claim sheet.verdict(seen, mismatches) != :assigned(a)
  claim sheet.verdict(seen, mismatches) != :assigned(b)
}

// The harm that a repeated pair would do: a sample loses even the reads that have no wrong letter.
pub proof fn a_flawless_read_goes_to_its_sample(
  sheet: Sheet,
  seen: Pair,
  mismatches: Size,
  row: Size,
) {
  require row < sheet.size(), sheet.pairs[row].distance(seen) == 0
  claim sheet.verdict(seen, mismatches) == :assigned(row)

  prove every other in 0..sheet.size() {
    other == row or sheet.pairs[other].distance(seen) > 0
  } by {
    tags.pairs_that_share_a_read_clash(sheet.pairs[row], sheet.pairs[other], seen)
  }
}

// A read can be trimmed to any length that all of the sheet's tags fit in.
pub proof fn trimming_keeps_the_verdict(sheet: Sheet, seen: Pair, mismatches: Size, count: Length) {
  require all_fit_in(sheet.pairs, count)
  claim sheet.verdict(seen.first_letters(count), mismatches) == sheet.verdict(seen, mismatches)

  prove every pair in sheet.pairs {
    pair.distance(seen.first_letters(count)) == pair.distance(seen)
  } by {
    tags.trimming_keeps_the_distance(pair, seen, count)
  }
}

// The rows of the samples that `seen` is closest to, of which there are several in a tie.
pub fn Sheet.nearest_rows(self, seen: Pair) -> List<Size> {
  distances = @pairs.map(pair => pair.distance(seen))
  least = distances.min()
  var rows = List<Size>()
  for row, distance in distances {
    if distance == least { rows.push(row) }
  }

  rows
}
