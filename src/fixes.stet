// The ways of undoing a labeling mistake, and what each does to a sheet's tags.
import ./tags { Pair, Tag }

pub table Spelling   | verb: Str {
  same               | "keep"
  reverse_complement | "reverse-complement"
  reverse            | "reverse"
  complement         | "complement"
}

fn Spelling.apply(self, tag: Tag) -> Tag {
  match self {
    :same => tag
    :reverse_complement => tag.reversed().complemented()
    :reverse => tag.reversed()
    :complement => tag.complemented()
  }
}

// Respells each of a sample's tags, and then may swap the two.
pub data Rewrite { first: Spelling = :same, second: Spelling = :same, swaps: Bool = false }

// Every rewrite that changes something, those with the fewest steps first.
pub fn all_rewrites() -> List<Rewrite> {
  var rewrites = List<Rewrite>()
  for swaps in [false, true] {
    for first in Spelling.all {
      for second in Spelling.all { rewrites.push(Rewrite { first, second, swaps }) }
    }
  }

  rewrites.retain(rewrite => not rewrite.steps().is_empty())
  rewrites.sorted_by(rewrite => rewrite.steps().size)
}

pub fn Rewrite.apply(self, pair: Pair) -> Pair {
  (first, second) = (@first.apply(pair.first), @second.apply(pair.second))
  if @swaps { Pair { first: second, second: first } } else { Pair { first, second } }
}

fn Rewrite.steps(self) -> List<Text> {
  var steps = List<Text>()
  if @first == @second {
    if @first is not :same { steps.push("{@first.verb} both tags") }
  } else {
    if @first is not :same { steps.push("{@first.verb} the first tag") }
    if @second is not :same { steps.push("{@second.verb} the second tag") }
  }

  if @swaps { steps.push("swap the two tags") }
  steps
}

pub type Fix = | rewrite(Rewrite)

pub fn Fix.describe(self) -> Text {
  match self {
    :rewrite(rewrite) => rewrite.steps().join(", then ")
  }
}
