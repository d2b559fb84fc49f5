// Previewing, applying and undoing a correction, why it may be unsure, and the range of a shift.
import io
import system { FakeDisk }
import ./helpers {
  add_reads, borrowed, csv_of, reads_of, swapped, w1, w1_swapped, w2, w2_swapped, w3, w3_swapped,
  w4, w5, w6,
}

with Fs, Disk, FileInfo, FileControl = FakeDisk.new()

test "p previews a correction, and Esc leaves everything as it was" {
  var screen = screen_of(four_samples, troubled_run, small_plan)
  before = screen.after("")
  lines = screen.after("p")
  expect lines[1] == before[1]
  expect lines[2].contains("Preview. Rye: reverse-complement the second tag")
  expect lines[3] == "990 (99.0%) assigned 10 (1.0%) ambiguous 0 (0.0%) unknown"
  expect lines[4] == "Samples would be 1 short, 3 on track"
  expect lines[7] == "Rye GATCCA+TCCTGA 0 300 on track"
  expect lines.has("Rye: GATCCA+TCAGGA → GATCCA+TCCTGA")
  expect screen.after(escape) == before
}

test "a correction can't be applied until its preview has been worked out" {
  var screen = screen_of(four_samples, troubled_run, small_plan)
  screen.session.send_keys("pa")
  expect screen.render().text().contains("Sorting the reads again: 0.0%")
  expect screen.app.applied.is_empty()
}

test "corrections are applied one after another, and undone in reverse" {
  var screen = screen_of(four_samples, two_mistakes, small_plan)
  at_first = screen.after("")
  _ = screen.after("p")
  after_one = screen.after("a")
  expect after_one[1].starts_with("800 (80.0%) assigned")
  expect after_one.has("Oat: swap the two tags +200 reads")

  _ = screen.after("\r")
  expect screen.after("a")[1].starts_with("1,000 (100.0%) assigned")

  expect mentions(screen.after("u"), "Preview of undoing. Oat: swap the two tags")
  expect screen.after("a")[1..8] == after_one[1..8]
  _ = screen.after("u")
  expect screen.after("a")[1..8] == at_first[1..8] and screen.app.applied.is_empty()
}

test "a preview stays open, and can be applied, once its correction is no longer suggested" {
  samples = [("Oat", w1), ("Rye", w2), ("Teff", w3_swapped)]
  var screen = screen_of(samples, [(w1, 100), (w2, 100), (w3, 20)])
  _ = screen.after("p")
  screen.receive([(w1, 5000), (w2, 5000)])
  expect screen.app.suggestions.is_empty()

  lines = screen.after("")
  expect lines[2].contains("Preview. Teff: swap the two tags")
  expect lines[3].starts_with("10,220 (100.0%) assigned")
  expect screen.after("a").has("Teff {w3} 20 1,956 empty")
}

test "a preview can't be applied once a sample whose pair it drops has reads" {
  var screen = screen_of(three_samples, [(w1, 100), (w2, 100), (w3_swapped, 100)])
  expect mentions(screen.after("p"), "Preview. Teff: swap the two tags")

  screen.receive([(w3, 500)])
  refused = screen.after("")
  expect screen.after("a") == refused
  expect mentions(refused, "Teff now has reads, so this correction can't be applied.")

  lines = screen.after(escape)
  expect fields_of(lines, "Teff")[1..3] == ["{w3}", "500"]
  expect lines[1].ends_with("100 (12.5%) unknown")
  expect not mentions(lines, "undo") and not mentions(lines, "save")
}

test "a correction that isn't marked as unsure can't be applied once it would hand over reads" {
  // Swapping the whole sheet would give Oat the pair that's listed for Teff, and Teff Oat's.
  samples = [("Oat", w3_swapped), ("Rye", w2), ("Teff", w3), ("Corn", w4), ("Rice", w5)]
  sequenced = [w2, w4, w5].map(text => swapped(text))
  var screen = screen_of(samples, reads_of(borrowed(sequenced), 100))
  expect not mentions(screen.after(""), "unsure")
  expect mentions(screen.after("p"), "Preview. All 5 samples: swap the two tags")

  screen.receive([(w3, 500)])
  expect mentions(screen.after("a"), "Teff now has reads") and screen.app.applied.is_empty()
}

test "a preview can be applied again once the sample's reads are few enough to be chance" {
  var screen = screen_of(three_samples, [(w1, 100), (w2, 100), (w3_swapped, 100)], needing(300_000))
  _ = screen.after("p")
  screen.receive([(w3, 20)])
  expect mentions(screen.after("a"), "can't be applied")

  screen.receive([(w1, 200), (w2, 200), (w3_swapped, 200)])
  expect not mentions(screen.after(""), "can't be applied")
  expect fields_of(screen.after("a"), "Teff")[1..3] == ["{w3_swapped}", "300"]
}

test "a shift is marked as unsure, and its preview says how many samples it relabels" {
  reads: [(Str, Size); 4] = [
    ("GATCCA+TCAGGA", 100),
    ("TTGACG+AGCTAC", 200),
    ("TTGACC+AGCTAG", 300),
    ("CAGTTC+GTACCT", 400),
  ]
  var screen = screen_of(four_samples, reads, small_plan)
  expect screen.after("").has("All 4 samples: move both tags up one row unsure +400 reads")
  expect screen.after("p").join(" ").contains("check the plate map. It hands 3 samples reads")
}

test "a preview's caution counts the samples that have come to have reads" {
  samples = [("Oat", w2), ("Rye", w3), ("Teff", w4), ("Corn", w5)]
  var screen = screen_of(samples, [(w1, 100), (w2, 100), (w3, 100)])
  expect mentions(screen.after("p"), "It hands 2 samples reads")
  screen.receive([(w4, 100)])
  expect mentions(screen.after(""), "It hands 3 samples reads")
}

test "a rewrite that would ruin a thinly pooled sample is unsure, and after one that spares it" {
  reads = each(40, 3)
  var screen = screen_with_thin_teff(reads)
  expect offers_in(screen.after("")) == [
    "2 samples: swap the two tags +2,000 reads",
    "All 3 samples: swap the two tags unsure +2,000 reads",
  ]

  expect not mentions(screen.after("p"), "plate map")
  expect screen.after("as")[1].starts_with("{(2000 + reads).with_commas()} (100.0%) assigned")
  expect io.read_text("out.csv") == csv_of(three_samples)
}

test "a read or two of a sample don't make a rewrite of the whole sheet unsure" {
  var screen = screen_with_thin_teff(each(2, 0))
  expect offers_in(screen.after("")) == ["All 3 samples: swap the two tags +2,000 reads"]
  expect not mentions(screen.after("p"), "plate map")
}

test "an open preview turns unsure once a sample whose pair it drops has three reads" {
  var screen = screen_with_thin_teff(2)
  _ = screen.after("p")
  screen.receive([(w3, 1)])
  expect screen.after("")
    .join(" ")
    .contains(
      "check the plate map. It's unsure, since it drops the pair of 1 sample with 3 reads or more."
    )

  // With the swapped pair, Teff would now be filled.
  screen.receive([(w3_swapped, 1000)])
  expect not mentions(screen.after(""), "plate map")
}

test "where swapping some samples leaves others with each other's reads, swapping all comes first" {
  samples = [
    ("Oat", "GATCCATG+AACCGTCA"),
    ("Rye", "AACCGTCA+GATCCATG"),
    ("Teff", "CCATTGAC+AACCGTCA"),
    ("Corn", "TGGACTAG+GATCCATG"),
  ]
  sequenced = samples.map(((_, text)) => swapped(text))
  reads = List.filled_by(4, row => (sequenced[row][..], Size(100 * (row + 1))))
  var screen = screen_of(samples, reads)
  expect offers_in(screen.after(""))[..2] == [
    "All 4 samples: swap the two tags unsure +700 reads",
    "2 samples: swap the two tags unsure +700 reads",
  ]

  _ = screen.after("p")
  lines = screen.after("a")
  expect samples.map(((name, _)) => fields_of(lines, name)[2]) == ["100", "200", "300", "400"]
}

test "an open preview of some samples' rewrite turns unsure once the whole sheet's is offered" {
  samples = [("Oat", w3), ("Rye", w3_swapped), ("Teff", w2_swapped)]
  var screen = screen_of(samples, [(w2, 100)])
  lines = screen.after("p")
  expect mentions(lines, "Preview. Teff: swap") and not mentions(lines, "plate map")
  screen.receive([(w3, 100), (w3_swapped, 100)])
  expect mentions(screen.after(""), "check the plate map")
}

test "a rewrite that both drops pairs and hands over reads is second, and gives both reasons" {
  samples = [
    ("Oat", w1),
    ("Rye", w1_swapped),
    ("Teff", w2_swapped),
    ("Corn", w3_swapped),
    ("Rice", w4),
    ("Pea", w5),
  ]
  var screen =
    screen_of(samples, [(w1, 1000), (w1_swapped, 2000), (w2, 3000), (w3, 4000), (w4, 5), (w5, 5)])
  expect offers_in(screen.after("")) == [
    "2 samples: swap the two tags unsure +7,000 reads",
    "All 6 samples: swap the two tags unsure +7,000 reads",
  ]

  lines = screen.after("\t{down_arrow}p")
  expect lines[3] == "10,000 (99.9%) assigned 0 (0.0%) ambiguous 10 (0.1%) unknown"
  expect lines[5..8].join(" ")
    == "Tags alone can't prove this, so check the plate map. "
      + "It's unsure, since it drops the pairs of 2 samples with 3 reads or more. "
      + "It hands 2 samples reads that are another's now."
}

test "the row at which a slip began is chosen, and the shift from there is saved and undone" {
  samples = [("Oat", w1), ("Rye", w2), ("Teff", w4), ("Corn", w5), ("Rice", w6)]
  var screen = screen_of(samples, five_wells)
  whole = screen.after("p")
  expect mentions(whole, "move both tags down") and screen.after("[") == whole

  from_teff = screen.after("]]")
  expect previewed_reads(from_teff, samples) == [100, 200, 300, 400, 500]
  expect mentions(whole, "From Oat to Rice") and mentions(from_teff, "From Teff to Rice")
  expect mentions(whole, "It hands 4 samples") and mentions(from_teff, "It hands 2 samples")
  expect from_teff[23].contains("[ start higher ] start lower")

  from_corn = screen.after("]")
  expect mentions(from_corn, "From Corn to Rice")
  expect previewed_reads(from_corn, samples) == [100, 200, 400, 300, 500]
  expect screen.after("]") == from_corn

  expect screen.after("[") == from_teff
  expect mentions(screen.after("a"), "1 correction applied")
  _ = screen.after("s")
  expect io.read_text("out.csv")
    == csv_of([("Oat", w1), ("Rye", w2), ("Teff", w3), ("Corn", w4), ("Rice", w5)])

  undoing = screen.after("u")
  expect screen.after("[") == undoing and screen.after("]") == undoing
  _ = screen.after("a")
  expect screen.app.repaired_text() == csv_of(samples)
}

test "wherever a slip began, its preview can be brought to the right sheet" {
  right = [w1, w2, w3, w4, w5]
  (is_down, slipped) = (each(true, false), each(2..=5))
  var listed: List<Str> = right.map(text => text)
  _ = listed.remove(if is_down { 5 - slipped } else { slipped - 1 })
  listed.insert(if is_down { 4 } else { 0 }, w6)

  names = ["Oat", "Rye", "Teff", "Corn", "Rice"]
  var screen = screen_of(List.filled_by(5, row => (names[row], listed[row])), five_wells)
  _ = screen.after("p" + (if is_down { "]" } else { "[" }).repeat(5 - slipped))
  _ = screen.after("a")
  expect screen.app.repaired_text() == csv_of(List.filled_by(5, row => (names[row], right[row])))
}

test "arriving reads don't move the chosen range, and Esc forgets it" {
  samples = [("Oat", w6), ("Rye", w1), ("Teff", w2), ("Corn", w4), ("Rice", w5)]
  var screen = screen_of(samples, five_wells)
  whole = screen.after("p")
  expect mentions(whole, "move both tags up") and mentions(whole, "From Oat to Rice")
  expect whole[23].contains("[ end higher ] end lower") and screen.after("]") == whole
  expect mentions(screen.after("[["), "From Oat to Teff")

  screen.receive([(w1, 1000)])
  lines = screen.after("")
  expect mentions(lines, "From Oat to Teff") and mentions(lines, "check the plate map")
  expect previewed_reads(lines, samples) == [1100, 200, 300, 400, 500]

  _ = screen.after(escape)
  expect mentions(screen.after("p"), "From Oat to Rice")
}

test "a row is skipped if the shift from there would give two samples one pair" {
  samples = [
    ("P1", "AACCGTCA+CTGAAGTC"),
    ("P2", "AACCGTCA+TCAGGACA"),
    ("P3", "GATCCATG+CTGAAGTC"),
    ("P4", "CCATTGAC+TCAGGACA"),
    ("P5", "CCATTGAC+CTGAAGTC"),
    ("P6", "TGGACTAG+TCAGGACA"),
  ]
  var screen = screen_of(samples, [("GATCCATG+TCAGGACA", 400)])
  for row, reads in [100, 200, 300, 600, 500] { screen.receive([(samples[row].1, reads)]) }
  screen.app.selected_suggestion = screen.app.suggestions.find_where(
    each => each.title().text.ends_with("move the first tags down one row")
  ) else panic("it's offered")

  whole = screen.after("p")
  expect mentions(whole, "From P1 to P6")
  lines = screen.after("]")
  expect mentions(lines, "From P3 to P6")
  expect previewed_reads(lines, samples) == [100, 200, 300, 400, 500, 600]
  expect screen.after("[") == whole
}

test "a range is checked by the counts when it's chosen, and again when it's applied" {
  samples = [("Oat", w1), ("Rye", w2), ("Teff", w4), ("Corn", w5), ("Rice", w6)]
  var screen = screen_of(samples, five_wells)
  _ = screen.after("p]")

  // There's no study after these.
  add_reads(edit screen.app, [(w6, 500)])
  lines = screen.after("")
  expect mentions(lines, "From Rye to Rice") and mentions(lines, "Rice now has reads")
  expect screen.after(each("[", "]", "a")) == lines
}

test "only a shift has a range to choose" {
  var screen = screen_of(four_samples, troubled_run, small_plan)
  lines = screen.after("p")
  expect not mentions(lines, "higher") and screen.after(each("[", "]")) == lines
}
