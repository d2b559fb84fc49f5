import ./fixes { Column }
import ./helpers { borrowed, crossed_plates, pair, reads_of, run_of, sheet_of, titles }
import ./offers { Offers, library, library_with, offered, offers_for, well }
import ./sheet { Sheet }

// Each trade that gives two samples with no reads pairs that have reads and are no other sample's,
// by its description.
fn plain_trades(listed: [Text], sequenced: [Text]) -> Map<Text, Sheet> {
  var trades = Map<Text, Sheet>()
  for lower, b in listed {
    for upper, a in listed[..lower] {
      crossed = ["{b[..8]}+{a[9..]}", "{a[..8]}+{b[9..]}"]
      if sequenced.has(a) or sequenced.has(b) { continue }
      if not crossed.all(text => sequenced.has(text) and not listed.has(text)) { continue }

      for at, column in ["first", "second"] {
        var traded = copy listed
        (traded[upper], traded[lower]) = (crossed[at], crossed[1 - at])
        description = "S{upper + 1} and S{lower + 1}: trade the {column} tags"
        trades[description] = sheet_of(borrowed(traded))
      }
    }
  }

  trades
}

// What may be true of a well: whether it's on the sheet, and whether its pair has reads.
type Well = unused | stray | failed | healthy

// A well is on the sheet, with reads or without, or else its pair's reads are strays.
type CrossedWell = empty | unlisted(is_common: Bool, is_misread: Bool) | has_reads

test "any two samples that have traded a tag are put right first, with both columns on offer" {
  (upper, lower, column) = (each(0..6), each(0..6), each(Column.first, Column.second))
  if upper >= lower { return }

  (a, b) = (pair(library[upper]), pair(library[lower]))
  listed = ["{column.mix(a, b)}", "{column.mix(b, a)}"]
  found = offered(library_with([(upper, listed[0][..]), (lower, listed[1][..])]), library)
  sheets = found.first_items(2).map(offer => offer.sheet)
  expect sheets.has(sheet_of(library))
  expect sheets.has(sheet_of(library_with([(upper, library[lower]), (lower, library[upper])])))
}

test "on any plate, the trades are just those that fill two empty samples" (wells: [Well; 16]) {
  var listed: List<Text> = [library[5]], sequenced = List<Text>()
  for at, kind in wells {
    if kind is :failed | :healthy { listed.push(well(at, plate_rows: 4)) }
    if kind is :stray | :healthy { sequenced.push(well(at, plate_rows: 4)) }
  }

  found = offered(borrowed(listed), borrowed(sequenced), reads: 10)
  trades = found.filter(offer => offer.title().text.contains("trade"))
  expect Map.of(trades, trade => (trade.title().text, trade.sheet))
    == plain_trades(listed, sequenced)
  expect trades.all(trade => trade.is_unsure())

  for at, offer in found {
    expect found.count(other => other.sheet == offer.sheet) == 1
    if offer.fix is :shift(_) {
      later_trades = found[at..].filter(other => trades.has(other))
      expect later_trades.all(trade => trade.recovered_reads() < offer.recovered_reads())
    }
  }
}

test "a trade is found from reads with a wrong letter, and with tags of several lengths" {
  listed = ["AACCGT+TCAGGACT", library[2], "GATCCAGT+CTGATC"]
  found = offered(listed, ["AACCGATT+CTGATCAA", library[2], "GATCCAGT+TCAGGACA"])
  expect found[1].sheet == sheet_of(["AACCGT+CTGATC", library[2], library[1]])
}

test "a limit on trades leaves out those that gain least, and changes nothing else" (
  wells: [CrossedWell; 16],
) {
  var listed: List<Text> = [library[5]], sequenced = List<Text>()
  for at, kind in wells {
    text = well(at, plate_rows: 4)
    if kind is :unlisted(is_common, is_misread) {
      sequenced += List.filled(if is_common { 2 } else { 1 }, text)
      if is_misread { sequenced.push("N{text[1..]}") }
    } else {
      listed.push(text)
      if kind is :has_reads { sequenced.push(text) }
    }
  }

  sorted = run_of(borrowed(listed), reads_of(borrowed(sequenced), 5))
  all = offers_for(sorted, traded_pairs: 1000).listed
  var ranking = List<(Int, Size, Size)>()
  for offer in all {
    if offer.fix is :trade(trade) {
      ranking.push_unique((-offer.recovered_reads(), trade.upper, trade.lower))
    }
  }

  ranking.sort()
  for limit in 0..=3 {
    kept = ranking.first_items(limit).map(((_, upper, lower)) => [upper, lower][..].map(row => row))
    expect offers_for(sorted, limit) == Offers {
      listed: all.filter(offer => offer.fix is not :trade(_) or kept.has(offer.changed_rows)),
      has_more_trades: ranking.size > limit,
    }
  }
}

test "a trade that would give two samples the same pair doesn't take another's place" {
  // S1 and S2 would gain most, but S1 would get the start of S3's pair.
  listed = [
    "AACCGT+TCAGGACT",
    "GATCCAGT+CTGATC",
    "AACCGTCA+CTGATCGT",
    "TTGACGAC+GAACTGTC",
    "CGTAATCC+AGCTACAA",
  ]
  common = ["AACCGTGG+CTGATCAA", library[1]]
  offers = offers_for(run_of(listed, reads_of(common[..] + common[..] + library[2..4], 10)), 1)
  expect titles(offers.listed).filter(offer => offer.contains("trade"))
    == ["S4 and S5: trade the first tags", "S4 and S5: trade the second tags"]
  expect not offers.has_more_trades
}

test "only 50 pairs of samples have their trades listed" {
  listed = titles(crossed_plates().suggestions)
  expect listed.filter(offer => offer.contains("trade")) == List.filled_by(
    100,
    at => "P1 and P{97 + at / 2}: trade the {["first", "second"][at % 2]} tags",
  )

  // Shifting P96 and P97 down would be their trade, which isn't listed.
  expect listed[100..]
    == ["2 samples: move the first tags up one row", "2 samples: move the second tags up one row"]
}
