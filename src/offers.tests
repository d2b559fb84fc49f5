// What every search has in common, and the order of the list. The tests of rewrites, shifts and
// trades share the helpers that are pub.
import ./fixes { Rewrite }
import ./helpers {
  RewriteNumber, borrowed, mislabeled, pair, reads_of, rewritten, run_of, sheet_of, titles,
}
import ./run { Run }
import ./tags { Pair }

pub const library: [Str; 6] = [
  "AACCGTCA+CTGATCGT",
  "GATCCAGT+TCAGGACT",
  "TTGACGAC+AGCTACAA",
  "CGTAATCC+GAACTGTC",
  "ACATGCTG+ATTGCTCG",
  "TCGGTAAT+CCGTAAGA",
]

// A tag that's in no sample of the library.
pub const unused = "GTGACTTG"

pub fn library_with(changes: [(Size, Str)]) -> List<Str> {
  var listed: List<Str> = library.map(text => text)
  for (row, text) in changes { listed[row] = text }
  listed
}

// The pair in a well of a plate whose columns each have a first tag, and whose rows a second.
pub fn well(at: Size, plate_rows: Size) -> Text {
  "{library[at / plate_rows][..8]}+{library[at % plate_rows][9..]}"
}

pub const plan = Plan { run_reads: 60_000, needed_reads: 5000 }

// With these, no tag is cut.
pub const whole_reads = ReadLengths { first: 21, second: 21 }

pub fn offers_for(sorted: Run, traded_pairs: Size = max_traded_pairs) -> Offers {
  strays = sorted.commonest_strays(200)
  suggest(sorted.current.sheet, sorted.current.tally, strays, 1, plan, whole_reads, traded_pairs)
}

// What's offered for the sheet `listed`, after that many `reads` of each pair in `sequenced`.
pub fn offered(listed: [Str], sequenced: [Str], reads: Size = 100) -> List<Correction> {
  offers_for(run_of(listed, reads_of(sequenced, reads))).listed
}

// With so few tags, many rewrites and shifts collide.
table Crowded | letters: Str {
  plain       | "AACG"
  reversed    | "GCAA"
  opposite    | "CGTT"
  palindrome  | "ACGT"
  longer      | "AACGT"
}

fn is_spelled_alike(a: Pair, b: Pair) -> Bool {
  [("{a.first}", "{b.first}"), ("{a.second}", "{b.second}")].all(
    ((one, other)) => one.starts_with(other) or other.starts_with(one)
  )
}

type Trickle = Int where 0 <= it <= 5
type Handful = Int where 1 <= it <= 2

// `start`, and each other pair that `rewrite` turns it into, however often it's applied.
fn cycle_of(start: Str, rewrite: Rewrite) -> List<Text> {
  var cycle: List<Text> = [start], next = rewritten(start, rewrite)
  while next != start {
    cycle.push(next)
    next = rewritten(next, rewrite)
  }

  cycle
}

test "a healthy run, or one with no reads yet, needs no correction" {
  expect offered(library, library) == []
  expect offered(library, []) == []
}

test "a sample that simply failed gets no correction" {
  expect offered(library, library[1..]) == []
}

test "no correction is built on reads that are equally close to two samples" {
  expect offered(["TTGACG+AGCTAC", "TTGACC+AGCTAG"], ["TTGACG+AGCTAG"]) == []
}

test "one read isn't evidence for a long tag, just because a common stray starts like it" {
  listed = ["AACCGTCA+CTGATCGT", "GATC+TCAG"]
  lookalike = ["CTGAAAAA+AACCTTTT"; 50]
  turned = ["CTGATCGT+AACCGTCA"; 50]
  for (count, is_offered) in [(1, false), (50, true)] {
    found = offered(listed, [listed[1][..]; 50][..] + lookalike[..] + turned[..count], reads: 1)
    expect titles(found).has("S1: swap the two tags") == is_offered
  }
}

test "what's offered keeps the names, and gives no two samples one pair" (
  rows: List<(Crowded, Crowded)>,
  reads: List<(Crowded, Crowded)>,
) {
  var listed = List<Text>()
  for (first, second) in rows.first_items(6) + [(Crowded.plain, Crowded.opposite)] {
    text = "{first.letters}+{second.letters}"
    if not listed.any(other => pair(other).clashes_with(pair(text))) { listed.push(text) }
  }

  sequenced = reads.first_items(6).map(((first, second)) => "{first.letters}+{second.letters}")
  for correction in offered(borrowed(listed), borrowed(sequenced)) {
    expect correction.sheet.names == sheet_of(borrowed(listed)).names
    expect Set.of(correction.sheet.pairs.map(each => "{each}")).size == listed.size
    expect correction.recovered_reads() > 0
    for one in correction.sheet.pairs {
      expect correction.sheet.pairs.count(other => is_spelled_alike(one, other)) == 1
    }
  }
}

test "different slips are offered apart, the larger first" {
  listed =
    library_with([(0, "AACCGTCA+ACGATCAG"), (3, "GAACTGTC+CGTAATCC"), (5, "CCGTAAGA+TCGGTAAT")])
  expect titles(offered(listed, library))
    == ["2 samples: swap the two tags", "S1: reverse-complement the second tag"]
}

test "the rewrite that fits to the letter comes first" {
  // The middle letter is all that tells this tag's reverse from its complement.
  found = offered(["AACCAGGTT+CTGATCGT", library[1]], ["TTGGTCCAA+CTGATCGT", library[1]])
  expect titles(found) == ["S1: complement the first tag", "S1: reverse the first tag"]
}

test "a trade is listed once, and as unsure, though a shift or a rewrite gives the same sheet" {
  // The samples are neighbors, and each one's second tag is the other's reversed.
  right = ["AACCGTCA+CTGATCGT", "GATCCAGT+TGCTAGTC"]
  found = offered(["AACCGTCA+TGCTAGTC", "GATCCAGT+CTGATCGT"], right)
  expect titles(found) == ["S1 and S2: trade the first tags", "S1 and S2: trade the second tags"]
  expect found.all(offer => offer.is_unsure()) and found[1].sheet == sheet_of(right)
}

test "an unlisted trade doesn't come back as a rewrite, which wouldn't be marked as unsure" {
  // Each one's second tag is the other's reversed.
  listed = ["AACCGTCA+TGCTAGTC", library[2], "GATCCAGT+CTGATCGT"]
  sequenced = [library[0], library[2], "GATCCAGT+TGCTAGTC"]
  expect offers_for(run_of(listed, reads_of(sequenced, 10)), traded_pairs: 0)
    == Offers { listed: [], has_more_trades: true }
}

test "a rewrite that would also trade two samples' reads comes before one that wouldn't" {
  mirrored = "CTGATCGT+AACCGTCA"
  found = offered([library[0], mirrored, "TCAGGACT+GATCCAGT"], [library[0], mirrored, library[1]])
  expect titles(found) == ["All 3 samples: swap the two tags", "S3: swap the two tags"]
  expect found.map(each => each.why_unsure.handed_pairs) == [2, 0]
    and found.all(each => each.is_unsure())
}

// Each of the others is listed rightly, and has too few reads to be safe under rule 7.
test "whatever the rewrite, a thinly pooled sample that's listed rightly can be spared" (
  number: RewriteNumber,
  others: [Trickle; 2],
) {
  rewrite = fixes.all_rewrites()[number]
  wrong = library[..4].map(text => mislabeled(text, rewrite))
  listed = borrowed(wrong) + library[4..]
  reads =
    reads_of(library[..4], 100) + [(library[4], Size(others[0])), (library[5], Size(others[1]))]
  found = offers_for(run_of(listed, reads)).listed

  whole = listed.map(text => rewrite.apply(pair(text)))
  expect found.map(each => (each.sheet.pairs, each.is_unsure()))
    == if others.any(count => count >= 3) {
      [(copy sheet_of(library).pairs, false), (whole, true)]
    } else {
      [(whole, false)]
    }
}

// The samples of a cycle get each other's reads, and look healthy. Only the others are empty.
test "whatever the rewrite, no offer is sure if samples that look healthy may have each other's reads" (
  number: RewriteNumber,
  cycles: Handful,
  empty: Handful,
  thin_reads: Trickle,
) {
  rewrite = fixes.all_rewrites()[number]
  pairs = library.map(text => "{text}")
  right = pairs[..cycles].flat_map(text => cycle_of(text, rewrite)) + pairs[2..2 + empty]

  // One more sample is listed rightly, and thinly pooled.
  listed = right.map(text => mislabeled(text, rewrite)) + [pairs[5]]
  reads = reads_of(borrowed(right), 100) + [(library[5], Size(thin_reads))]
  found = offers_for(run_of(borrowed(listed), reads)).listed
  expect found.all(each => each.is_unsure())

  whole = sheet_of(borrowed(right + [rewritten(pairs[5], rewrite)]))
  fewer = sheet_of(borrowed(listed[..right.size - empty] + pairs[2..2 + empty] + [pairs[5]]))
  expect found.filter(each => each.fix is :rewrite(_)).map(each => each.sheet)
    == if thin_reads >= 3 { [fewer, whole] } else { [whole, fewer] }
}

test "a rewrite of some samples stays sure if that of the whole sheet isn't offered" {
  mirrored = "CTGATCGT+AACCGTCA"
  sequenced = [library[0], mirrored, library[1], library[2]]
  found = offered([library[0], mirrored, "TCAGGACT+GATCCAGT", library[2]], sequenced)
  expect titles(found) == ["S3: swap the two tags"] and not found[0].is_unsure()
}
