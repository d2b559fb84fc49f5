import ./helpers { pair, sheet_of }
import ./run { Run }

const library: [Str; 6] = [
  "AACCGTCA+CTGATCGT",
  "GATCCAGT+TCAGGACT",
  "TTGACGAC+AGCTACAA",
  "CGTAATCC+GAACTGTC",
  "ACATGCTG+ATTGCTCG",
  "TCGGTAAT+CCGTAAGA",
]

// What's offered for the sheet `listed`, after 100 reads of each pair in `sequenced`.
fn offered(listed: [Str], sequenced: [Str]) -> List<Correction> {
  var sorted = Run.new(sheet_of(listed), 1)
  for text in sequenced {
    for _ in 0..100 { sorted.add_read(pair(text)) }
  }

  suggest(sorted.current.sheet, sorted.current.tally, sorted.commonest_strays(200), 1)
}

fn described(found: [Correction]) -> List<Text> { found.map(each => each.describe()) }

fn library_with(changes: [(Size, Str)]) -> List<Str> {
  var listed: List<Str> = library.map(text => text)
  for (row, text) in changes { listed[row] = text }
  listed
}

test "a healthy run, or one with no reads yet, needs no correction" {
  expect offered(library, library) == []
  expect offered(library, []) == []
}

test "a sample that simply failed gets no correction" {
  expect offered(library, library[1..]) == []
}

test "each slip in one sample's tags is named and undone" {
  (listed, words) = each(
    ("TCAGGACT+GATCCAGT", "swap the two tags"),
    ("GATCCAGT+AGTCCTGA", "reverse-complement the second tag"),
    ("ACTGGATC+TCAGGACT", "reverse-complement the first tag"),
    ("ACTGGATC+AGTCCTGA", "reverse-complement both tags"),
    ("TGACCTAG+TCAGGACT", "reverse the first tag"),
    ("CTAGGTCA+TCAGGACT", "complement the first tag"),
    ("TCAGGACT+ACTGGATC", "reverse-complement the second tag, then swap the two tags"),
  )
  found = offered(library_with([(1, listed)]), library)
  expect described(found) == ["S2: {words}"]
  expect found[0].sheet == sheet_of(library) and found[0].recovered_reads() == 100
}

test "any rewrite of the whole sheet is undone, even for a sample that failed" {
  rewrite = each(fixes.all_rewrites())
  listed = library.map(text => "{rewrite.apply(pair(text))}")
  found = offered(listed.map(text => text[..]), library[..5])
  expect found.size == 1 and found[0].sheet == sheet_of(library)
}

test "different slips are offered apart, the larger first" {
  listed =
    library_with([(0, "AACCGTCA+ACGATCAG"), (3, "GAACTGTC+CGTAATCC"), (5, "CCGTAAGA+TCGGTAAT")])
  expect described(offered(listed, library))
    == ["2 samples: swap the two tags", "S1: reverse-complement the second tag"]
}

test "a rewrite isn't offered if it would give two samples the same pair" {
  // Swapped, S1 would be one letter from the stray, but would match every read of S2, which failed.
  listed = ["AACCGTCA+CTGATCGT", "CTGATCGTA+AACCGTCA", library[2]]
  expect offered(listed, ["CTGATCGTC+AACCGTCC", library[2]]) == []
  expect offered([listed[0], library[2]], ["CTGATCGTC+AACCGTCC", library[2]]).size == 1
}

test "a rewrite that would also trade two samples' reads comes after one that wouldn't" {
  mirrored = "CTGATCGT+AACCGTCA"
  found = offered([library[0], mirrored, "TCAGGACT+GATCCAGT"], [library[0], mirrored, library[1]])
  expect described(found) == ["S3: swap the two tags", "All 3 samples: swap the two tags"]
  expect found.map(each => each.relabeled) == [0, 2]
}

test "the rewrite that fits to the letter comes first" {
  // The middle letter is all that tells this tag's reverse from its complement.
  found = offered(["AACCAGGTT+CTGATCGT", library[1]], ["TTGGTCCAA+CTGATCGT", library[1]])
  expect described(found) == ["S1: complement the first tag", "S1: reverse the first tag"]
}
