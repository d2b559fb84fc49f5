// The ways of undoing a labeling mistake, and what each does to a sheet's tags.
import ./sheet { all_fit_in }
import ./tags { Length, Pair, Tag }

pub table Spelling   | verb: Str {
  same               | "keep"
  reverse_complement | "reverse-complement"
  reverse            | "reverse"
  complement         | "complement"
}

fn Spelling.apply(self, tag: Tag) -> Tag {
  match self {
    :same => tag
    :reverse_complement => tag.reversed().complemented()
    :reverse => tag.reversed()
    :complement => tag.complemented()
  }
}

// Respells each of a sample's tags, and then may swap the two.
pub data Rewrite { first: Spelling = :same, second: Spelling = :same, swaps: Bool = false }

// Every rewrite that changes something, those with the fewest steps first.
pub fn all_rewrites() -> List<Rewrite> {
  var rewrites = List<Rewrite>()
  for swaps in [false, true] {
    for first in Spelling.all {
      for second in Spelling.all { rewrites.push(Rewrite { first, second, swaps }) }
    }
  }

  rewrites.retain(rewrite => not rewrite.steps().is_empty())
  rewrites.sorted_by(rewrite => rewrite.steps().size)
}

pub fn Rewrite.apply(self, pair: Pair) -> Pair {
  claim every count: Length {
    if pair.fits_in(count) { result.fits_in(count) }
  }

  (first, second) = (@first.apply(pair.first), @second.apply(pair.second))
  if @swaps { Pair { first: second, second: first } } else { Pair { first, second } }
}

fn Rewrite.steps(self) -> List<Text> {
  var steps = List<Text>()
  if @first == @second {
    if @first is not :same { steps.push("{@first.verb} both tags") }
  } else {
    if @first is not :same { steps.push("{@first.verb} the first tag") }
    if @second is not :same { steps.push("{@second.verb} the second tag") }
  }

  if @swaps { steps.push("swap the two tags") }
  steps
}

pub table Column | title: Str {
  first          | "the first tags"
  second         | "the second tags"
  both           | "both tags"
}

// Returns `pair` with this column's tags taken from `donor`.
pub fn Column.mix(self, pair: Pair, donor: Pair) -> Pair {
  match self {
    :first => Pair { ..pair, first: donor.first }
    :second => Pair { ..pair, second: donor.second }
    :both => donor
  }
}

pub type Direction = up | down

// Moves a column's tags by one row, within the rows from `top` to `bottom`.
pub data Shift { column: Column, direction: Direction, top: Size, bottom: Size } where top < bottom

// The row that no tag moves into.
pub fn Shift.vacated_row(self) -> Size {
  if @direction is :up { @bottom } else { @top }
}

// The end of the range that isn't vacated.
pub spec fn Shift.far_row(self) -> Int {
  if @direction is :up { @top } else { @bottom }
}

// True if this is `other` with its vacated row moved some way `toward` the top or the bottom.
pub spec fn Shift.is_moved_from(self, other: Shift, toward: Direction) -> Bool {
  @column == other.column
    and @direction == other.direction
    and @far_row() == other.far_row()
    and if toward is :up {
      @vacated_row() < other.vacated_row()
    } else {
      @vacated_row() > other.vacated_row()
    }
}

// Moves the vacated row by one. Returns none if it would leave a sheet of that many `rows`, or the
// range would be a single row.
pub fn Shift.moved(self, toward: Direction, rows: Size) -> Shift? {
  vacated = @vacated_row() + if toward is :up { -1 } else { 1 }
  (top, bottom) = if @direction is :up { (Int(@top), vacated) } else { (vacated, Int(@bottom)) }
  if 0 <= top < bottom < rows { Shift { ..self, top, bottom } } else { none }
}

// The vacated row keeps its tags.
pub fn Shift.apply(self, pairs: [Pair]) -> List<Pair> {
  claim result.size == pairs.size
  claim every row, pair in pairs { @top <= row <= @bottom or result[row] == pair }
  claim every count: Length {
    if all_fit_in(pairs, count) { all_fit_in(result, count) }
  }

  var shifted = copy pairs
  for upper in @top..@bottom {
    (row, donor) = @direction.taker_and_donor(upper)
    shifted[row] = @column.mix(pairs[row], pairs[donor])
  }

  shifted
}

// Of the row `upper` and the one below it, which takes a tag from which.
pub fn Direction.taker_and_donor(self, upper: Size) -> (Size, Size) {
  if self is :up { (upper, upper + 1) } else { (upper + 1, upper) }
}

// Exchanges a column's tags between two rows.
pub data Trade { column: Column, upper: Size, lower: Size } where upper < lower

pub fn Trade.apply(self, pairs: [Pair]) -> List<Pair> {
  claim result.size == pairs.size
  claim every row, pair in pairs { row == @upper or row == @lower or result[row] == pair }
  claim every count: Length {
    if all_fit_in(pairs, count) { all_fit_in(result, count) }
  }

  var traded = copy pairs
  traded[@upper] = @column.mix(pairs[@upper], pairs[@lower])
  traded[@lower] = @column.mix(pairs[@lower], pairs[@upper])
  traded
}

pub type Fix =
  | rewrite(Rewrite)
  | rewrite_and_cut(Rewrite)
  | shift(Shift)
  | trade(Trade)
  | by_hand
  | cut

// True if the fix may change this row's tags.
pub spec fn Fix.covers(self, row: Int) -> Bool {
  match self {
    :rewrite(_) | :rewrite_and_cut(_) | :by_hand | :cut => true
    :shift(shift) => shift.top <= row <= shift.bottom
    :trade(trade) => row == trade.upper or row == trade.lower
  }
}

pub fn Fix.describe(self) -> Text {
  match self {
    :rewrite(rewrite) => rewrite.steps().join(", then ")
    :rewrite_and_cut(rewrite) => "{rewrite.steps().join(", then ")}, then cut"
    :shift(shift) => "move {shift.column.title} {shift.direction.name} one row"
    :trade(trade) => "trade {trade.column.title}"
    :by_hand => "by hand"
    :cut => "cut the tags"
  }
}
