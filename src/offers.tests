import ./fixes { Column, Direction, Fix, Rewrite, Shift }
import ./helpers {
  RewriteNumber, borrowed, mislabeled, pair, reads_of, rewritten, run_of, sheet_of, swapped, titles,
}
import ./run { Run }
import ./tags { Pair }

const library: [Str; 6] = [
  "AACCGTCA+CTGATCGT",
  "GATCCAGT+TCAGGACT",
  "TTGACGAC+AGCTACAA",
  "CGTAATCC+GAACTGTC",
  "ACATGCTG+ATTGCTCG",
  "TCGGTAAT+CCGTAAGA",
]

const plan = Plan { run_reads: 60_000, needed_reads: 5000 }

// With these, no tag is cut.
const whole_reads = ReadLengths { first: 21, second: 21 }

fn offers_for(sorted: Run, traded_pairs: Size = max_traded_pairs) -> Offers {
  strays = sorted.commonest_strays(200)
  suggest(sorted.current.sheet, sorted.current.tally, strays, 1, plan, whole_reads, traded_pairs)
}

// What's offered for the sheet `listed`, after that many `reads` of each pair in `sequenced`.
fn offered(listed: [Str], sequenced: [Str], reads: Size = 100) -> List<Correction> {
  offers_for(run_of(listed, reads_of(sequenced, reads))).listed
}

fn library_with(changes: [(Size, Str)]) -> List<Str> {
  var listed: List<Str> = library.map(text => text)
  for (row, text) in changes { listed[row] = text }
  listed
}

test "a healthy run, or one with no reads yet, needs no correction" {
  expect offered(library, library) == []
  expect offered(library, []) == []
}

test "a sample that simply failed gets no correction" {
  expect offered(library, library[1..]) == []
}

test "no correction is built on reads that are equally close to two samples" {
  expect offered(["TTGACG+AGCTAC", "TTGACC+AGCTAG"], ["TTGACG+AGCTAG"]) == []
}

test "each slip in one sample's tags is named and undone" {
  (listed, words) = each(
    ("TCAGGACT+GATCCAGT", "swap the two tags"),
    ("GATCCAGT+AGTCCTGA", "reverse-complement the second tag"),
    ("ACTGGATC+TCAGGACT", "reverse-complement the first tag"),
    ("ACTGGATC+AGTCCTGA", "reverse-complement both tags"),
    ("TGACCTAG+TCAGGACT", "reverse the first tag"),
    ("CTAGGTCA+TCAGGACT", "complement the first tag"),
    ("TCAGGACT+ACTGGATC", "reverse-complement the second tag, then swap the two tags"),
  )
  found = offered(library_with([(1, listed)]), library)
  expect titles(found) == ["S2: {words}"]
  expect found[0].sheet == sheet_of(library) and found[0].recovered_reads() == 100
}

test "any rewrite of the whole sheet is undone, even for a sample that failed" {
  rewrite = each(fixes.all_rewrites())
  listed = library.map(text => rewritten(text, rewrite))
  found = offered(borrowed(listed), library[..5])
  expect found.size == 1 and found[0].sheet == sheet_of(library)
}

test "a whole sheet is only rewritten if that leaves more than half of its samples with reads" {
  listed = library.map(text => swapped(text))
  expect titles(offered(borrowed(listed), library[..4])) == ["All 6 samples: swap the two tags"]
  expect titles(offered(borrowed(listed), library[..3])) == ["3 samples: swap the two tags"]
}

test "a whole sheet isn't rewritten at the cost of one sample that has reads" {
  listed = library.map(text => swapped(text))
  expect titles(offered(borrowed(listed), library[..5] + [listed[5][..]]))
    == ["5 samples: swap the two tags"]
}

test "different slips are offered apart, the larger first" {
  listed =
    library_with([(0, "AACCGTCA+ACGATCAG"), (3, "GAACTGTC+CGTAATCC"), (5, "CCGTAAGA+TCGGTAAT")])
  expect titles(offered(listed, library))
    == ["2 samples: swap the two tags", "S1: reverse-complement the second tag"]
}

test "a rewrite isn't offered if it would give two samples the same pair" {
  // Swapped, S1 would be one letter from the stray, but would match every read of S2, which failed.
  listed = ["AACCGTCA+CTGATCGT", "CTGATCGTA+AACCGTCA", library[2]]
  expect offered(listed, ["CTGATCGTC+AACCGTCC", library[2]]) == []
  expect offered([listed[0], library[2]], ["CTGATCGTC+AACCGTCC", library[2]]).size == 1
}

test "a rewrite that would also trade two samples' reads comes before one that wouldn't" {
  mirrored = "CTGATCGT+AACCGTCA"
  found = offered([library[0], mirrored, "TCAGGACT+GATCCAGT"], [library[0], mirrored, library[1]])
  expect titles(found) == ["All 3 samples: swap the two tags", "S3: swap the two tags"]
  expect found.map(each => each.why_unsure.handed_pairs) == [2, 0]
    and found.all(each => each.is_unsure())
}

test "the rewrite that fits to the letter comes first" {
  // The middle letter is all that tells this tag's reverse from its complement.
  found = offered(["AACCAGGTT+CTGATCGT", library[1]], ["TTGGTCCAA+CTGATCGT", library[1]])
  expect titles(found) == ["S1: complement the first tag", "S1: reverse the first tag"]
}

// A tag that's in no sample of the library.
const unused = "GTGACTTG"

// The library, with the second tags of the rows from `top` to `bottom` listed one row too high.
fn with_second_tags_raised(top: Size, bottom: Size) -> List<Text> {
  List.filled_by(library.size, row => {
    second = if row == bottom {
      unused
    } else if top <= row < bottom {
      library[row + 1][9..]
    } else {
      library[row][9..]
    }

    "{library[row][..8]}+{second}"
  })
}

test "a column that has slipped is moved back, and its lost tag is found among the strays" {
  (top, bottom) = each((0, 5), (0, 2), (1, 4), (4, 5))
  found = offered(borrowed(with_second_tags_raised(top, bottom)), library)
  expect found[0].sheet == sheet_of(library)
  expect found[0].title().text.ends_with("samples: move the second tags down one row")
}

test "moving the other column is offered too, since it fits most of the same reads" {
  expect titles(offered(borrowed(with_second_tags_raised(0, 5)), library)) == [
    "All 6 samples: move the second tags down one row",
    "5 samples: move the first tags up one row",
  ]
}

test "a slipped block is moved back across a sample that failed" {
  sequenced = [library[0], library[1], library[3], library[4], library[5]]
  expect offered(borrowed(with_second_tags_raised(1, 4)), sequenced)[0].sheet == sheet_of(library)
}

test "names that are a row off from both tags are moved back" {
  spare = "{unused}+TGCATACG"
  low = offered([spare[..]] + library[..5], library)
  expect titles(low) == ["All 6 samples: move both tags up one row"]
  expect low[0].sheet == sheet_of(library) and low[0].why_unsure.handed_pairs == 5

  high = offered(library[1..] + [spare[..]], library)
  expect titles(high) == ["All 6 samples: move both tags down one row"]
  expect high[0].sheet == sheet_of(library)
}

test "a failed first sample isn't taken for a shift by a sequencing fault or a typing mistake" {
  stray = each("GGGGGGGG+AGATCTCG", "NNNNNNNN+NNNNNNNN", "+", "GTGA+TGCA", "AACCGTAC+CTGATCGT")
  expect offered(library, library[1..] + [stray]) == []
}

test "a read or two of noise, early in a run, isn't taken for a shift" {
  sequenced = library[1..] + ["GTGACTTG+TGCATACG"]
  expect offered(library, sequenced, reads: 2) == []
  expect offered(library, sequenced, reads: 3).size == 1
}

test "one read isn't evidence for a long tag, just because a common stray starts like it" {
  listed = ["AACCGTCA+CTGATCGT", "GATC+TCAG"]
  lookalike = ["CTGAAAAA+AACCTTTT"; 50]
  turned = ["CTGATCGT+AACCGTCA"; 50]
  for (count, is_offered) in [(1, false), (50, true)] {
    found = offered(listed, [listed[1][..]; 50][..] + lookalike[..] + turned[..count], reads: 1)
    expect titles(found).has("S1: swap the two tags") == is_offered
  }
}

test "a sheet for some other run isn't shifted to fit one stray" {
  expect offered(library, ["{unused}+TGCATACG"]) == []
}

test "a shift isn't offered if it would give two samples the same pair" {
  // Moving the second tags down fills S3 and S5. Between them, S4 would get S1's second tag.
  var listed: List<Str> = [
    "AACCGTCA+AGCTACAA",
    "GATCCAGT+TCAGGACT",
    "TTGACGAC+AGCTACAA",
    "CGTAATCC+GAACTGTC",
    "ACATGCTG+ATTGCTCG",
  ]
  sequenced = [listed[0], listed[1], "TTGACGAC+TCAGGACT", "ACATGCTG+GAACTGTC"]
  moved_down = "3 samples: move the second tags down one row"
  expect titles(offered(listed, sequenced)).has(moved_down)

  listed[3] = "AACCGTCA+GAACTGTC"
  expect not titles(offered(listed, sequenced)).has(moved_down)
}

// With so few tags, many rewrites and shifts collide.
table Crowded | letters: Str {
  plain       | "AACG"
  reversed    | "GCAA"
  opposite    | "CGTT"
  palindrome  | "ACGT"
  longer      | "AACGT"
}

fn is_spelled_alike(a: Pair, b: Pair) -> Bool {
  [("{a.first}", "{b.first}"), ("{a.second}", "{b.second}")].all(
    ((one, other)) => one.starts_with(other) or other.starts_with(one)
  )
}

test "what's offered keeps the names, and gives no two samples one pair" (
  rows: List<(Crowded, Crowded)>,
  reads: List<(Crowded, Crowded)>,
) {
  var listed = List<Text>()
  for (first, second) in rows.first_items(6) + [(Crowded.plain, Crowded.opposite)] {
    text = "{first.letters}+{second.letters}"
    if not listed.any(other => pair(other).clashes_with(pair(text))) { listed.push(text) }
  }

  sequenced = reads.first_items(6).map(((first, second)) => "{first.letters}+{second.letters}")
  for correction in offered(borrowed(listed), borrowed(sequenced)) {
    expect correction.sheet.names == sheet_of(borrowed(listed)).names
    expect Set.of(correction.sheet.pairs.map(each => "{each}")).size == listed.size
    expect correction.recovered_reads() > 0
    for one in correction.sheet.pairs {
      expect correction.sheet.pairs.count(other => is_spelled_alike(one, other)) == 1
    }
  }
}

// The pair in a well of a plate whose columns each have a first tag, and whose rows a second.
fn well(at: Size, plate_rows: Size) -> Text {
  "{library[at / plate_rows][..8]}+{library[at % plate_rows][9..]}"
}

test "a slipped column is moved back on a plate whose samples share their tags" {
  right = List.filled_by(6, at => well(at, plate_rows: 4))
  listed = List.filled_by(6, at => "{right[at][..8]}+{well(at + 1, plate_rows: 4)[9..]}")
  expect offered(borrowed(listed), borrowed(right))
    .any(each => each.sheet == sheet_of(borrowed(right)))
}

test "on any plate, a sheet that has slipped is put right, if that has left a sample empty" {
  (samples, plate_rows) = (each(4..=10), each(2..=4))
  (column, step, lost) = (each(Column.all), each(-1, 1), each(true, false))

  // The sheet has the wells from the second on, so one more lies past either end of it.
  wells = List.filled_by(samples + 2, at => pair(well(at, plate_rows)))
  right = wells[1..=samples].map(each => "{each}")
  listed = List.filled_by(samples, row => {
    is_past_the_end = not (0 <= row + step < samples)
    donor = if is_past_the_end and lost { pair("{unused}+TGCATACG") } else { wells[row + 1 + step] }
    "{column.mix(wells[row + 1], donor)}"
  })

  // A sheet that repeats a pair is refused, and one with all the right pairs looks healthy.
  if Set.of(listed).size < samples or Set.of(listed) == Set.of(right) { return }

  expect offered(borrowed(listed), borrowed(right))
    .any(each => each.sheet == sheet_of(borrowed(right)))
}

// Every sheet that the technician can come to, from the offers and by moving their vacated rows.
fn reachable(listed: [Str], sequenced: [Str]) -> List<Sheet> {
  sorted = run_of(listed, reads_of(sequenced, 10))
  (current, counts, strays) =
    (sorted.current.sheet, sorted.current.tally, sorted.commonest_strays(200))
  var sheets = List<Sheet>()
  for offer in suggest(current, counts, strays, 1, plan, whole_reads).listed {
    sheets.push(offer.sheet)
    for toward in Direction.all {
      var fix = offer.fix
      while fix is :shift(shift) {
        chosen = shifts.move_vacated_row(shift, toward, current, counts, strays, 1, plan) else break
        sheets.push(chosen.sheet)
        fix = chosen.fix
      }
    }
  }

  sheets
}

test "on any plate, a slip from any row to the end is reached from the shift of the whole sheet" {
  (samples, plate_rows, slipped) = (8, each(2..=4), each(2..8))
  (column, step, lost) = (each(Column.all), each(-1, 1), each(true, false))
  wells = List.filled_by(samples + 2, at => pair(well(at, plate_rows)))
  right = wells[1..=samples].map(each => "{each}")
  listed = List.filled_by(samples, row => {
    has_slipped = if step > 0 { row >= samples - slipped } else { row < slipped }
    is_past_the_end = not (0 <= row + step < samples)
    donor = if is_past_the_end and lost { pair("{unused}+TGCATACG") } else { wells[row + 1 + step] }
    if has_slipped { "{column.mix(wells[row + 1], donor)}" } else { right[row] }
  })

  if Set.of(listed).size < samples or Set.of(listed) == Set.of(right) { return }

  // Where samples share tags, shifting the whole of one column may fail the checks. There's then no
  // preview to start from, and the slip is put right by hand.
  direction = if step > 0 { Direction.down } else { Direction.up }
  whole = Fix.shift(Shift { column, direction, top: 0, bottom: samples - 1 })
  is_offered = offered(borrowed(listed), borrowed(right), reads: 10).any(each => each.fix == whole)
  if column is not :both and not is_offered { return }

  expect reachable(borrowed(listed), borrowed(right)).has(sheet_of(borrowed(right)))
}

test "any two samples that have traded a tag are put right first, with both columns on offer" {
  (upper, lower, column) = (each(0..6), each(0..6), each(Column.first, Column.second))
  if upper >= lower { return }

  (a, b) = (pair(library[upper]), pair(library[lower]))
  listed = ["{column.mix(a, b)}", "{column.mix(b, a)}"]
  found = offered(library_with([(upper, listed[0][..]), (lower, listed[1][..])]), library)
  sheets = found.first_items(2).map(offer => offer.sheet)
  expect sheets.has(sheet_of(library))
  expect sheets.has(sheet_of(library_with([(upper, library[lower]), (lower, library[upper])])))
}

// Each trade that gives two samples with no reads pairs that have reads and are no other sample's,
// by its description.
fn plain_trades(listed: [Text], sequenced: [Text]) -> Map<Text, Sheet> {
  var trades = Map<Text, Sheet>()
  for lower, b in listed {
    for upper, a in listed[..lower] {
      crossed = ["{b[..8]}+{a[9..]}", "{a[..8]}+{b[9..]}"]
      if sequenced.has(a) or sequenced.has(b) { continue }
      if not crossed.all(text => sequenced.has(text) and not listed.has(text)) { continue }

      for at, column in ["first", "second"] {
        var traded = copy listed
        (traded[upper], traded[lower]) = (crossed[at], crossed[1 - at])
        description = "S{upper + 1} and S{lower + 1}: trade the {column} tags"
        trades[description] = sheet_of(borrowed(traded))
      }
    }
  }

  trades
}

// What may be true of a well: whether it's on the sheet, and whether its pair has reads.
type Well = unused | stray | failed | healthy

test "on any plate, the trades are just those that fill two empty samples" (wells: [Well; 16]) {
  var listed: List<Text> = [library[5]], sequenced = List<Text>()
  for at, kind in wells {
    if kind is :failed | :healthy { listed.push(well(at, plate_rows: 4)) }
    if kind is :stray | :healthy { sequenced.push(well(at, plate_rows: 4)) }
  }

  found = offered(borrowed(listed), borrowed(sequenced), reads: 10)
  trades = found.filter(offer => offer.title().text.contains("trade"))
  expect Map.of(trades, trade => (trade.title().text, trade.sheet))
    == plain_trades(listed, sequenced)
  expect trades.all(trade => trade.is_unsure())

  for at, offer in found {
    expect found.count(other => other.sheet == offer.sheet) == 1
    if offer.fix is :shift(_) {
      later_trades = found[at..].filter(other => trades.has(other))
      expect later_trades.all(trade => trade.recovered_reads() < offer.recovered_reads())
    }
  }
}

test "a trade is listed once, and as unsure, though a shift or a rewrite gives the same sheet" {
  // The samples are neighbors, and each one's second tag is the other's reversed.
  right = ["AACCGTCA+CTGATCGT", "GATCCAGT+TGCTAGTC"]
  found = offered(["AACCGTCA+TGCTAGTC", "GATCCAGT+CTGATCGT"], right)
  expect titles(found) == ["S1 and S2: trade the first tags", "S1 and S2: trade the second tags"]
  expect found.all(offer => offer.is_unsure()) and found[1].sheet == sheet_of(right)
}

test "a trade is found from reads with a wrong letter, and with tags of several lengths" {
  listed = ["AACCGT+TCAGGACT", library[2], "GATCCAGT+CTGATC"]
  found = offered(listed, ["AACCGATT+CTGATCAA", library[2], "GATCCAGT+TCAGGACA"])
  expect found[1].sheet == sheet_of(["AACCGT+CTGATC", library[2], library[1]])
}

// A well is on the sheet, with reads or without, or else its pair's reads are strays.
type CrossedWell = empty | unlisted(is_common: Bool, is_misread: Bool) | has_reads

test "a limit on trades leaves out those that gain least, and changes nothing else" (
  wells: [CrossedWell; 16],
) {
  var listed: List<Text> = [library[5]], sequenced = List<Text>()
  for at, kind in wells {
    text = well(at, plate_rows: 4)
    if kind is :unlisted(is_common, is_misread) {
      sequenced += List.filled(if is_common { 2 } else { 1 }, text)
      if is_misread { sequenced.push("N{text[1..]}") }
    } else {
      listed.push(text)
      if kind is :has_reads { sequenced.push(text) }
    }
  }

  sorted = run_of(borrowed(listed), reads_of(borrowed(sequenced), 5))
  all = offers_for(sorted, traded_pairs: 1000).listed
  var ranking = List<(Int, Size, Size)>()
  for offer in all {
    if offer.fix is :trade(trade) {
      ranking.push_unique((-offer.recovered_reads(), trade.upper, trade.lower))
    }
  }

  ranking.sort()
  for limit in 0..=3 {
    kept = ranking.first_items(limit).map(((_, upper, lower)) => [upper, lower][..].map(row => row))
    expect offers_for(sorted, limit) == Offers {
      listed: all.filter(offer => offer.fix is not :trade(_) or kept.has(offer.changed_rows)),
      has_more_trades: ranking.size > limit,
    }
  }
}

test "a trade that would give two samples the same pair doesn't take another's place" {
  // S1 and S2 would gain most, but S1 would get the start of S3's pair.
  listed = [
    "AACCGT+TCAGGACT",
    "GATCCAGT+CTGATC",
    "AACCGTCA+CTGATCGT",
    "TTGACGAC+GAACTGTC",
    "CGTAATCC+AGCTACAA",
  ]
  common = ["AACCGTGG+CTGATCAA", library[1]]
  offers = offers_for(run_of(listed, reads_of(common[..] + common[..] + library[2..4], 10)), 1)
  expect titles(offers.listed).filter(offer => offer.contains("trade"))
    == ["S4 and S5: trade the first tags", "S4 and S5: trade the second tags"]
  expect not offers.has_more_trades
}

test "an unlisted trade doesn't come back as a rewrite, which wouldn't be marked as unsure" {
  // Each one's second tag is the other's reversed.
  listed = ["AACCGTCA+TGCTAGTC", library[2], "GATCCAGT+CTGATCGT"]
  sequenced = [library[0], library[2], "GATCCAGT+TGCTAGTC"]
  expect offers_for(run_of(listed, reads_of(sequenced, 10)), traded_pairs: 0)
    == Offers { listed: [], has_more_trades: true }
}

type Trickle = Int where 0 <= it <= 5

// Each of the others is listed rightly, and has too few reads to be safe under rule 7.
test "whatever the rewrite, a thinly pooled sample that's listed rightly can be spared" (
  number: RewriteNumber,
  others: [Trickle; 2],
) {
  rewrite = fixes.all_rewrites()[number]
  wrong = library[..4].map(text => mislabeled(text, rewrite))
  listed = borrowed(wrong) + library[4..]
  reads =
    reads_of(library[..4], 100) + [(library[4], Size(others[0])), (library[5], Size(others[1]))]
  found = offers_for(run_of(listed, reads)).listed

  whole = listed.map(text => rewrite.apply(pair(text)))
  expect found.map(each => (each.sheet.pairs, each.is_unsure()))
    == if others.any(count => count >= 3) {
      [(copy sheet_of(library).pairs, false), (whole, true)]
    } else {
      [(whole, false)]
    }
}

test "a mislabeled sample's few chance reads don't make the rewrite that fills it unsure" {
  listed = library.map(text => swapped(text))
  reads = reads_of(library[..5], 100) + [(listed[0][..], Size(5))]
  found = offers_for(run_of(borrowed(listed), reads)).listed
  expect titles(found) == ["All 6 samples: swap the two tags"] and not found[0].is_unsure()
}

test "a sample isn't taken to be filled by reads that are closer to another" {
  // Swapped, S4 would be one letter from the reads that S1 would get.
  thin = "CTGATCGA+AACCGTCA"
  wrong = library[..3].map(text => swapped(text))
  reads = reads_of(library[..3], 100) + [(thin, Size(5))]
  found = offers_for(run_of(borrowed(wrong) + [thin], reads)).listed
  expect found.map(each => (each.title().text, each.is_unsure()))
    == [("3 samples: swap the two tags", false), ("All 4 samples: swap the two tags", true)]
}

// `start`, and each other pair that `rewrite` turns it into, however often it's applied.
fn cycle_of(start: Str, rewrite: Rewrite) -> List<Text> {
  var cycle: List<Text> = [start], next = rewritten(start, rewrite)
  while next != start {
    cycle.push(next)
    next = rewritten(next, rewrite)
  }

  cycle
}

type Handful = Int where 1 <= it <= 2

// The samples of a cycle get each other's reads, and look healthy. Only the others are empty.
test "whatever the rewrite, no offer is sure if samples that look healthy may have each other's reads" (
  number: RewriteNumber,
  cycles: Handful,
  empty: Handful,
  thin_reads: Trickle,
) {
  rewrite = fixes.all_rewrites()[number]
  pairs = library.map(text => "{text}")
  right = pairs[..cycles].flat_map(text => cycle_of(text, rewrite)) + pairs[2..2 + empty]

  // One more sample is listed rightly, and thinly pooled.
  listed = right.map(text => mislabeled(text, rewrite)) + [pairs[5]]
  reads = reads_of(borrowed(right), 100) + [(library[5], Size(thin_reads))]
  found = offers_for(run_of(borrowed(listed), reads)).listed
  expect found.all(each => each.is_unsure())

  whole = sheet_of(borrowed(right + [rewritten(pairs[5], rewrite)]))
  fewer = sheet_of(borrowed(listed[..right.size - empty] + pairs[2..2 + empty] + [pairs[5]]))
  expect found.filter(each => each.fix is :rewrite(_)).map(each => each.sheet)
    == if thin_reads >= 3 { [fewer, whole] } else { [whole, fewer] }
}

test "a rewrite of some samples stays sure if that of the whole sheet isn't offered" {
  mirrored = "CTGATCGT+AACCGTCA"
  sequenced = [library[0], mirrored, library[1], library[2]]
  found = offered([library[0], mirrored, "TCAGGACT+GATCCAGT", library[2]], sequenced)
  expect titles(found) == ["S3: swap the two tags"] and not found[0].is_unsure()
}
