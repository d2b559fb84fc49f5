// A Session runs the view with no terminal.
import io
import system { FakeDisk }
import ./forecast { Plan }
import ./helpers {
  add_reads, app_of, borrowed, crossed_plates, csv_of, pair, plate, reads_of, swapped, titles,
  usual_plan, w1, w1_swapped, w2, w2_swapped, w3, w3_swapped, w4, w5, w6,
}

with Fs, Disk, FileInfo, FileControl = FakeDisk.new()

type Screen { app: App, session: ui.Session = ui.Session.new((80, 24)) }

fn screen_of(samples: [(Str, Str)], reads: [(Str, Size)], plan: Plan = usual_plan) -> Screen {
  Screen { app: app_of(samples, reads, plan) }
}

fn needing(needed_reads: Size) -> Plan { Plan { ..usual_plan, needed_reads } }

fn Screen.receive(edit self, reads: [(Str, Size)]) {
  add_reads(edit @app, reads)
  @app.study()
}

fn Screen.render(edit self) -> tui.Frame {
  @session.render((edit provider) => with ui.View = edit provider {
    show(edit @app, Destination.new("out.csv", "sheet.csv", "reads"))
  })
}

// Returns the lines on the screen after these keys, without borders and with single spaces.
fn Screen.after(edit self, keys: Str) -> List<Text> {
  @session.send_keys(keys)
  _ = @render()
  @app.recount_some()
  frame = @render()
  frame.text().lines().map(line => line.replace("│", " ").words().list().join(" "))
}

fn mentions(lines: [Text], text: Str) -> Bool { lines.any(line => line.contains(text)) }

// Rice's and Teff's pairs are alike.
const four_samples: [(Str, Str); 4] = [
  ("Oat", "AACCGT+CTGATC"),
  ("Rye", "GATCCA+TCAGGA"),
  ("Rice", "TTGACG+AGCTAC"),
  ("Teff", "TTGACC+AGCTAG"),
]

const small_plan = Plan { run_reads: 100_000, needed_reads: 10_000 }

// Of `four_samples`, Rye has its second tag listed reversed and complemented.
const troubled_run: [(Str, Size); 5] = [
  ("AACCGTAT+CTGATCGG", 400),
  ("GATCCA+TCCTGA", 300),
  ("TTGACG+AGCTAC", 50),
  ("TTGACC+AGCTAG", 240),
  ("TTGACG+AGCTAG", 10),
]

test "the screen shows the counts, and the worst samples first" {
  var screen = screen_of(four_samples, troubled_run, small_plan)
  lines = screen.after("")
  expect lines[0].starts_with("1,000 of 100,000 reads")
  expect lines[1] == "690 (69.0%) assigned 10 (1.0%) ambiguous 300 (30.0%) unknown"
  expect lines[2].contains("Samples need 10,000 reads: 1 empty, 1 short, 2 on track")
  expect lines[4..8] == [
    "Rye GATCCA+TCAGGA 0 0 empty",
    "Rice TTGACG+AGCTAC 50 5,000 short",
    "Oat AACCGT+CTGATC 400 40,000 on track",
    "Teff TTGACC+AGCTAG 240 24,000 on track",
  ]
}

// Every field in the sample's line of the table that's showing.
fn fields_of(lines: [Text], name: Str) -> List<Text> {
  line = lines.first_where(each => each.starts_with("{name} ")) else panic("{name} isn't listed")
  line.replace(",", "").words().map(word => "{word}")
}

type Few = Int where 0 <= it <= 60

test "a sample's line is true of its own reads, in either order and in a preview" (
  oat: Few,
  rice: Few,
  teff: Few,
) {
  var screen = screen_of(four_samples, [], Plan { run_reads: 200, needed_reads: 30 })

  // Each has its name, its true pair, and its reads before and after Rye's tag is corrected.
  samples: [(Str, Str, Int, Int); 4] = [
    ("Oat", "AACCGT+CTGATC", oat, oat),
    ("Rye", "GATCCA+TCCTGA", 0, 30),
    ("Rice", "TTGACG+AGCTAC", rice, rice),
    ("Teff", "TTGACC+AGCTAG", teff, teff),
  ]
  screen.receive(samples.map(((_, text, _, reads)) => (text, Size(reads))))
  total = oat + 30 + rice + teff
  (listed, previewed) = (screen.after(each("", "o")), screen.after("p"))
  for (name, text, now, after) in samples {
    projected = now * max(total, 200) / total
    fields = fields_of(listed, name)
    expect fields[2..4] == ["{now}", "{projected}"]
    expect (fields[4] == "enough") == (now >= 30)
    expect fields[4] != "on" or projected >= 30

    compared = fields_of(previewed, name)
    expect compared[1..4] == ["{text}", "{now}", "{after}"]
    expect (compared[4] == "enough") == (after >= 30)
  }
}

test "o lists the samples in the sheet's order" {
  var screen = screen_of(four_samples, troubled_run, small_plan)
  expect screen.after("o")[4].starts_with("Oat")
  expect screen.after("o")[4].starts_with("Rye")
}

test "before any reads, every sample is uncertain" {
  var screen = screen_of(four_samples, [], small_plan)
  expect mentions(screen.after(""), "4 uncertain")
}

test "the screen says why reading has stopped" {
  var screen = screen_of(four_samples, [], small_plan)
  screen.app.feed_status = :stopped("the gzip data is damaged")
  expect mentions(screen.after(""), "Can't read on: the gzip data is damaged")
}

test "t lists the commonest unassigned tags, however far the reads run past them" {
  var screen = screen_of(
    four_samples,
    [("TTGACG+AGCTAG", 2), ("GGGGGGA+CCCCCCA", 2), ("GGGGGGT+CCCCCC", 5), ("+", 1)],
    small_plan,
  )
  expect screen.after("t")[4..7] == [
    "GGGGGG+CCCCCC 7 70.0% unknown",
    "TTGACG+AGCTAG 2 20.0% equally close to Rice and Teff",
    "+ 1 10.0% reads whose tags couldn't be found",
  ]
  expect mentions(screen.after("t"), "Projected")
}

test "a correction is suggested, and explains its stray" {
  var screen = screen_of(four_samples, troubled_run, small_plan)
  expect screen.after("").has("Rye: reverse-complement the second tag +300 reads")
  expect screen.after("t")[4]
    == "GATCCA+TCCTGA 300 30.0% Rye, if you reverse-complement the second tag"
}

test "it says so if no mistake explains an empty sample" {
  var screen = screen_of(four_samples, [("AACCGT+CTGATC", 500)], small_plan)
  expect mentions(screen.after(""), "No labeling mistake fits the empty samples")
}

// Oat's tags are listed swapped too.
const two_mistakes: [(Str, Size); 4] = [
  ("GATCCA+TCCTGA", 300),
  ("CTGATC+AACCGT", 200),
  ("TTGACG+AGCTAC", 250),
  ("TTGACC+AGCTAG", 250),
]

test "the selection stays on its correction when the list is reordered" {
  var screen = screen_of(four_samples, two_mistakes, small_plan)
  _ = screen.after("\t\x1b[B")
  expect screen.app.suggestions[screen.app.selected_suggestion].title().text
    == "Oat: swap the two tags"

  screen.receive([("CTGATC+AACCGT", 200)])
  expect screen.app.selected_suggestion == 0
  expect screen.app.suggestions[0].title().text == "Oat: swap the two tags"
}

const escape = "\x1b"

test "p previews a correction, and Esc leaves everything as it was" {
  var screen = screen_of(four_samples, troubled_run, small_plan)
  before = screen.after("")
  lines = screen.after("p")
  expect lines[1] == before[1]
  expect lines[2].contains("Preview. Rye: reverse-complement the second tag")
  expect lines[3] == "990 (99.0%) assigned 10 (1.0%) ambiguous 0 (0.0%) unknown"
  expect lines[4] == "Samples would be 1 short, 3 on track"
  expect lines[7] == "Rye GATCCA+TCCTGA 0 300 on track"
  expect lines.has("Rye: GATCCA+TCAGGA → GATCCA+TCCTGA")
  expect screen.after(escape) == before
}

test "a correction can't be applied until its preview has been worked out" {
  var screen = screen_of(four_samples, troubled_run, small_plan)
  screen.session.send_keys("pa")
  expect screen.render().text().contains("Sorting the reads again: 0.0%")
  expect screen.app.applied.is_empty()
}

test "corrections are applied one after another, and undone in reverse" {
  var screen = screen_of(four_samples, two_mistakes, small_plan)
  at_first = screen.after("")
  _ = screen.after("p")
  after_one = screen.after("a")
  expect after_one[1].starts_with("800 (80.0%) assigned")
  expect after_one.has("Oat: swap the two tags +200 reads")

  _ = screen.after("\r")
  expect screen.after("a")[1].starts_with("1,000 (100.0%) assigned")

  expect mentions(screen.after("u"), "Preview of undoing. Oat: swap the two tags")
  expect screen.after("a")[1..8] == after_one[1..8]
  _ = screen.after("u")
  expect screen.after("a")[1..8] == at_first[1..8] and screen.app.applied.is_empty()
}

test "a shift is marked as unsure, and its preview says how many samples it relabels" {
  reads: [(Str, Size); 4] = [
    ("GATCCA+TCAGGA", 100),
    ("TTGACG+AGCTAC", 200),
    ("TTGACC+AGCTAG", 300),
    ("CAGTTC+GTACCT", 400),
  ]
  var screen = screen_of(four_samples, reads, small_plan)
  expect screen.after("").has("All 4 samples: move both tags up one row unsure +400 reads")
  expect screen.after("p").join(" ").contains("check the plate map. It hands 3 samples reads")
}

test "no keys, at any size, lose a read or panic" (choices: List<u8>, columns: u8, rows: u8) {
  var screen = screen_of(four_samples, two_mistakes.map(((text, _)) => (text, Size(5))), small_plan)
  screen.session.resize((Int(columns % 100), Int(rows % 30)))
  _ = screen.after("")
  for choice in choices.first_items(20) {
    events = screen.session.active_events()
    if events.is_empty() { break }
    screen.session.send_event(events[choice % events.size])
    _ = screen.after("")
    expect screen.app.run.total() == 20
  }
}

fn corrected_screen() -> Screen {
  var screen = screen_of(four_samples, troubled_run, small_plan)
  _ = screen.after("p")
  expect screen.after("a").has("1 correction applied. Press s to save out.csv")
  screen
}

const three_samples: [(Str, Str); 3] = [("Oat", w1), ("Rye", w2), ("Teff", w3)]

test "a preview can't be applied once a sample whose pair it drops has reads" {
  var screen = screen_of(three_samples, [(w1, 100), (w2, 100), (w3_swapped, 100)])
  expect mentions(screen.after("p"), "Preview. Teff: swap the two tags")

  screen.receive([(w3, 500)])
  refused = screen.after("")
  expect screen.after("a") == refused
  expect mentions(refused, "Teff now has reads, so this correction can't be applied.")

  lines = screen.after(escape)
  expect fields_of(lines, "Teff")[1..3] == ["{w3}", "500"]
  expect lines[1].ends_with("100 (12.5%) unknown")
  expect not mentions(lines, "undo") and not mentions(lines, "save")
}

test "a correction that isn't marked as unsure can't be applied once it would hand over reads" {
  // Swapping the whole sheet would give Oat the pair that's listed for Teff, and Teff Oat's.
  samples = [("Oat", w3_swapped), ("Rye", w2), ("Teff", w3), ("Corn", w4), ("Rice", w5)]
  sequenced = [w2, w4, w5].map(text => swapped(text))
  var screen = screen_of(samples, reads_of(borrowed(sequenced), 100))
  expect not mentions(screen.after(""), "unsure")
  expect mentions(screen.after("p"), "Preview. All 5 samples: swap the two tags")

  screen.receive([(w3, 500)])
  expect mentions(screen.after("a"), "Teff now has reads") and screen.app.applied.is_empty()
}

test "a preview can be applied again once the sample's reads are few enough to be chance" {
  var screen = screen_of(three_samples, [(w1, 100), (w2, 100), (w3_swapped, 100)], needing(300_000))
  _ = screen.after("p")
  screen.receive([(w3, 20)])
  expect mentions(screen.after("a"), "can't be applied")

  screen.receive([(w1, 200), (w2, 200), (w3_swapped, 200)])
  expect not mentions(screen.after(""), "can't be applied")
  expect fields_of(screen.after("a"), "Teff")[1..3] == ["{w3_swapped}", "300"]
}

test "a preview's caution counts the samples that have come to have reads" {
  samples = [("Oat", w2), ("Rye", w3), ("Teff", w4), ("Corn", w5)]
  var screen = screen_of(samples, [(w1, 100), (w2, 100), (w3, 100)])
  expect mentions(screen.after("p"), "It hands 2 samples reads")
  screen.receive([(w4, 100)])
  expect mentions(screen.after(""), "It hands 3 samples reads")
}

const five_wells: [(Str, Size); 5] = [(w1, 100), (w2, 200), (w3, 300), (w4, 400), (w5, 500)]

// The reads that the preview shows for each sample, in the order of `samples`.
fn previewed_reads(lines: [Text], samples: [(Str, Str)]) -> List<Int?> {
  samples.map(((name, _)) => fields_of(lines, name)[3].to_int())
}

test "the row at which a slip began is chosen, and the shift from there is saved and undone" {
  samples = [("Oat", w1), ("Rye", w2), ("Teff", w4), ("Corn", w5), ("Rice", w6)]
  var screen = screen_of(samples, five_wells)
  whole = screen.after("p")
  expect mentions(whole, "move both tags down") and screen.after("[") == whole

  from_teff = screen.after("]]")
  expect previewed_reads(from_teff, samples) == [100, 200, 300, 400, 500]
  expect mentions(whole, "From Oat to Rice") and mentions(from_teff, "From Teff to Rice")
  expect mentions(whole, "It hands 4 samples") and mentions(from_teff, "It hands 2 samples")
  expect from_teff[23].contains("[ start higher ] start lower")

  from_corn = screen.after("]")
  expect mentions(from_corn, "From Corn to Rice")
  expect previewed_reads(from_corn, samples) == [100, 200, 400, 300, 500]
  expect screen.after("]") == from_corn

  expect screen.after("[") == from_teff
  expect mentions(screen.after("a"), "1 correction applied")
  _ = screen.after("s")
  expect io.read_text("out.csv")
    == csv_of([("Oat", w1), ("Rye", w2), ("Teff", w3), ("Corn", w4), ("Rice", w5)])

  undoing = screen.after("u")
  expect screen.after("[") == undoing and screen.after("]") == undoing
  _ = screen.after("a")
  expect screen.app.repaired_text() == csv_of(samples)
}

test "wherever a slip began, its preview can be brought to the right sheet" {
  right = [w1, w2, w3, w4, w5]
  (is_down, slipped) = (each(true, false), each(2..=5))
  var listed: List<Str> = right.map(text => text)
  _ = listed.remove(if is_down { 5 - slipped } else { slipped - 1 })
  listed.insert(if is_down { 4 } else { 0 }, w6)

  names = ["Oat", "Rye", "Teff", "Corn", "Rice"]
  var screen = screen_of(List.filled_by(5, row => (names[row], listed[row])), five_wells)
  _ = screen.after("p" + (if is_down { "]" } else { "[" }).repeat(5 - slipped))
  _ = screen.after("a")
  expect screen.app.repaired_text() == csv_of(List.filled_by(5, row => (names[row], right[row])))
}

test "arriving reads don't move the chosen range, and Esc forgets it" {
  samples = [("Oat", w6), ("Rye", w1), ("Teff", w2), ("Corn", w4), ("Rice", w5)]
  var screen = screen_of(samples, five_wells)
  whole = screen.after("p")
  expect mentions(whole, "move both tags up") and mentions(whole, "From Oat to Rice")
  expect whole[23].contains("[ end higher ] end lower") and screen.after("]") == whole
  expect mentions(screen.after("[["), "From Oat to Teff")

  screen.receive([(w1, 1000)])
  lines = screen.after("")
  expect mentions(lines, "From Oat to Teff") and mentions(lines, "check the plate map")
  expect previewed_reads(lines, samples) == [1100, 200, 300, 400, 500]

  _ = screen.after(escape)
  expect mentions(screen.after("p"), "From Oat to Rice")
}

test "a row is skipped if the shift from there would give two samples one pair" {
  samples = [
    ("P1", "AACCGTCA+CTGAAGTC"),
    ("P2", "AACCGTCA+TCAGGACA"),
    ("P3", "GATCCATG+CTGAAGTC"),
    ("P4", "CCATTGAC+TCAGGACA"),
    ("P5", "CCATTGAC+CTGAAGTC"),
    ("P6", "TGGACTAG+TCAGGACA"),
  ]
  var screen = screen_of(samples, [("GATCCATG+TCAGGACA", 400)])
  for row, reads in [100, 200, 300, 600, 500] { screen.receive([(samples[row].1, reads)]) }
  screen.app.selected_suggestion = screen.app.suggestions.find_where(
    each => each.title().text.ends_with("move the first tags down one row")
  ) else panic("it's offered")

  whole = screen.after("p")
  expect mentions(whole, "From P1 to P6")
  lines = screen.after("]")
  expect mentions(lines, "From P3 to P6")
  expect previewed_reads(lines, samples) == [100, 200, 300, 400, 500, 600]
  expect screen.after("[") == whole
}

test "a range is checked by the counts when it's chosen, and again when it's applied" {
  samples = [("Oat", w1), ("Rye", w2), ("Teff", w4), ("Corn", w5), ("Rice", w6)]
  var screen = screen_of(samples, five_wells)
  _ = screen.after("p]")

  // There's no study after these.
  add_reads(edit screen.app, [(w6, 500)])
  lines = screen.after("")
  expect mentions(lines, "From Rye to Rice") and mentions(lines, "Rice now has reads")
  expect screen.after(each("[", "]", "a")) == lines
}

test "only a shift has a range to choose" {
  var screen = screen_of(four_samples, troubled_run, small_plan)
  lines = screen.after("p")
  expect not mentions(lines, "higher") and screen.after(each("[", "]")) == lines
}

// Oat and Corn have traded their second tags.
const traded_samples: [(Str, Str); 4] = [
  ("Oat", "AACCGTCA+ACCTTCGA"),
  ("Rye", w2),
  ("Teff", w3),
  ("Corn", "TGGACTAG+CTGAAGTC"),
]

test "two samples that have traded a tag are offered a trade of either column" {
  var screen = screen_of(traded_samples, five_wells[..4])
  expect titles(screen.app.suggestions[..2])
    == ["Oat and Corn: trade the first tags", "Oat and Corn: trade the second tags"]

  (keys, column, oat, corn, reads) = each(
    ("", "first", w4, w1, [400, 200, 300, 100]),
    ("\t\x1b[B", "second", w1, w4, [100, 200, 300, 400]),
  )
  expect screen.after(keys).has("Oat and Corn: trade the {column} tags unsure +500 reads")
  lines = screen.after("p")
  expect previewed_reads(lines, traded_samples) == reads.map(count => Int.of(count))
  expect mentions(lines, "check the plate map")

  _ = screen.after("a")
  expect screen.app.repaired_text()
    == csv_of([("Oat", oat), ("Rye", w2), ("Teff", w3), ("Corn", corn)])
}

test "a trade that would only fill one of its samples isn't offered" {
  var screen = screen_of(traded_samples, five_wells[..3])
  expect not mentions(screen.after(""), "trade")
}

const more_trades = "Trades are listed for the best 50 pairs of samples, but more fit."

test "the screen says when more trades fit than are listed" {
  var screen = Screen { app: crossed_plates() }
  expect screen.after("").has(more_trades)

  var few = screen_of(traded_samples, five_wells[..4])
  expect not few.after("").has(more_trades)
}

test "the line about more trades fits at 80 by 24, beside every other message" {
  var screen = Screen { app: crossed_plates([("Oat", w1), ("Rye", w2)], needing(1)) }
  screen.receive([(w1, 1), (w2, 1)])
  _ = screen.after("p")
  screen.app.feed_status = :stopped("the gzip data is damaged")
  lines = screen.after("a")
  expect lines[4].starts_with("Sample Tags") and lines[5].starts_with("P2 ")
  expect lines[13..17].all(line => line.contains("unsure +")) and lines[17] == more_trades
  expect lines[18].starts_with("2 samples were not checked") and lines[20] == "Oat, Rye"
  expect lines[22].starts_with("1 correction applied") and lines[23].ends_with("q quit")
}

const w3_other_strand = "CCATTGAC+GATGTACC"

test "a sample that a low --need makes on track is named as not checked" {
  reads: [(Str, Size); 4] = [(w1, 10_000), (w2, 10_000), (w3_other_strand, 10_000), (w3, 20)]
  var screen = screen_of(three_samples, reads, needing(300))
  lines = screen.after("")
  expect lines.has("Teff {w3} 20 666 on track") and screen.app.suggestions.is_empty()
  expect not mentions(lines, "Nothing to correct so far")
  expect lines[19..22] == [
    "1 sample was not checked for mistakes. A higher --need would check it.",
    `It's "enough" or "on track" with less than a tenth of an even share:`,
    "Teff",
  ]

  var stricter = screen_of(three_samples, reads, needing(5000))
  expect not mentions(stricter.after(""), "not checked")
  expect stricter.after("").has("Teff: reverse-complement the second tag +10,000 reads")
}

// The names that the warning gives, if there is one.
fn unchecked_names(lines: [Text]) -> Text? {
  at = try lines.find_where(line => line.ends_with("less than a tenth of an even share:"))
  lines[at + 1]
}

test "every sample that looks healthy on less than a tenth of an even share is named" (
  rye: Few,
  teff: Few,
) {
  needed_reads = each(1, 300, 10_000, 100_000)

  // Corn may be healthy, mislabeled or failed, so that there's no offer, one, or an empty sample.
  corn = each(w4, "ACCTTCGA+TGGACTAG", w1)
  reads: [(Str, Size); 5] = [(w1, 400), (w2, rye), (w3, teff), (w3_other_strand, 400), (corn, 400)]
  var screen = screen_of(three_samples[..] + [("Corn", w4)], reads, needing(needed_reads))
  lines = screen.after("")
  names = ["Rye", "Teff"].filter(name => {
    fields = fields_of(lines, name)
    count = fields[2].to_int() else panic("it's a count")
    fields[4] is "enough" | "on" and 10 * count * 4 < 1200 + rye + teff
  })

  for shown in [lines, screen.after("t")] {
    expect (unchecked_names(shown) else "") == names.join(", ")
    expect mentions(shown, "not checked for mistakes") == not names.is_empty()
    if not names.is_empty() {
      expect shown.any(line => line.starts_with("{names.size} sample") and line.contains("--need"))
      expect not mentions(shown, "Nothing to correct")
    }

    // The harm: nearly all of Teff's reads are unknown, and the screen says nothing of it.
    if teff < 30 {
      expect mentions(shown, "Teff: reverse-complement") or names.has("Teff")
    }
  }
}

test "the warning fits at 80 by 24, beside a full list of corrections and every other message" {
  bases = ["AAA", "CCC", "GGG", "TTT"]
  small = List.filled_by(16, at => ("Plant-{at}", "AC{bases[at / 4]}{bases[at % 4]}+CATGCATG"))
  pea = ("Pea", "TTCCAGGT+AGTGCAGA")
  traded = [("Fig", "CTAGACCT+GGTACATC"), ("Yam", "CCATTGAC+GAGTCTAC")]
  samples = traded_samples[..2] + [pea, traded_samples[3]] + traded[..]
  var screen = screen_of(
    samples + small.map(((name, text)) => (name[..], text[..])),
    five_wells[..] + [(w6, Size(900))] + small.map(((_, text)) => (text[..], Size(1))),
    needing(1),
  )
  _ = screen.after("p")
  screen.app.feed_status = :stopped("the gzip data is damaged")
  lines = screen.after("a")
  expect lines[4].starts_with("Sample Tags") and lines[5].starts_with("Oat AACCGTCA+ACCTTCGA 0 0")
  expect lines[14..18].all(line => line.contains("unsure +"))
  expect lines[18..21] == [
    "16 samples were not checked for mistakes. A higher --need would check them.",
    `They're "enough" or "on track" with less than a tenth of an even share:`,
    "Plant-0, Plant-1, Plant-2, Plant-3, Plant-4, Plant-5, Plant-6, Plant-7, …",
  ]
  expect lines[22].starts_with("1 correction applied") and lines[23].ends_with("q quit")
}

test "a name is given if it fits whole" {
  names: List<Text> = ["Oat", "大麦", "Teff"]
  expect names_that_fit(names, 15) == "Oat, 大麦, Teff"
  expect names_that_fit(names, each(12, 14)) == "Oat, 大麦, …"
  expect names_that_fit(names, each(0, 11)) == "Oat, …"
}

const down_arrow = "\x1b[B"
const home = "\x1b[H"
const control_u = "\x15"

// Selects the sample in the table that's showing, and presses e.
fn Screen.edit_sample(edit self, name: Str) -> List<Text> {
  _ = @after(home)
  for _ in 0..@app.run.current.sheet.size() {
    if ui.highlighted_text(@render()).trim().starts_with("{name} ") { return @after("e") }
    _ = @after(down_arrow)
  }

  panic("{name} isn't listed")
}

fn Screen.give(edit self, name: Str, text: Str) -> List<Text> {
  _ = @edit_sample(name)
  @after("{control_u}{text}\r")
}

// The pairs that the preview shows, in the order of `samples`.
fn previewed_pairs(lines: [Text], samples: [(Str, Str)]) -> List<Text> {
  samples.map(((name, _)) => fields_of(lines, name)[1])
}

// Teff's first two letters are mistyped.
const t3 = "GGATTGAC+GGTACATC"
const mistyped_samples: [(Str, Str); 3] = [("Oat", w1), ("Teff", t3), ("Rye", w2)]

const noisy_run: [(Str, Size); 7] = [
  (w1, 100),
  (w2, 200),
  (w3, 300),
  (w5, 500),
  (w6, 10),
  ("GGGGGGGG+GGTACATC", 400),
  ("CCATTGAN+GGTACATC", 60),
]

test "if nothing is suggested for an empty sample, the screen counts the candidates and points to e" {
  var screen = screen_of(mistyped_samples, noisy_run)
  lines = screen.after("")
  expect lines.has("Teff {t3} 0 0 empty") and screen.app.suggestions.is_empty()
  expect lines[20..22] == [
    "Nothing is suggested, but the unknown pairs include 2 candidates.",
    "Select an empty sample and press e to give it its tags.",
  ]
  expect not mentions(lines, "may have failed")
  expect screen.after("t")[21].starts_with("Press t, select an empty sample and press e")

  // The candidates come to have less than a tenth of an even share.
  screen.receive([(w1, 4000), (w2, 4000)])
  expect mentions(screen.after(""), "include 1 candidate.")
  screen.receive([(w1, 3000), (w2, 3000)])
  expect mentions(screen.after(""), "They may have failed")
}

test "candidates aren't mentioned if no sample is empty" {
  var screen = screen_of(three_samples, five_wells)
  expect screen.after("").has("Nothing to correct so far.")
}

test "the number of candidates fits at 80 by 24, beside every other message" {
  samples = mistyped_samples[..] + [("Corn", w4), ("Rice", "ACGTACGT+TGCATGCA")]
  var screen = screen_of(samples, noisy_run[..] + [(w4, Size(25))], needing(3000))
  _ = screen.give("Rice", w5)
  screen.app.feed_status = :stopped("the gzip data is damaged")
  lines = screen.after("a")
  expect lines[5].starts_with("Teff ") and lines[16].ends_with("include 1 candidate.")
  expect lines[18].starts_with("1 sample was not checked") and lines[20] == "Corn"
  expect lines[22].starts_with("1 correction applied") and lines[23].ends_with("q quit")
}

// Oat and Rye are listed with their two tags swapped, and Teff rightly.
fn screen_with_thin_teff(reads: Size) -> Screen {
  samples = [("Oat", w1_swapped), ("Rye", w2_swapped), ("Teff", w3)]
  screen_of(samples, [(w1, 1000), (w2, 1000), (w3, reads)])
}

// The rows of the list of corrections.
fn offers_in(lines: [Text]) -> List<Text> {
  top = lines.find_where(line => line.contains(" suggested correction")) else return []
  rows = lines[top + 1..]
  copy rows[..rows.find_where(line => line.contains("──")) else panic("the panel has an end")]
}

test "a rewrite that would ruin a thinly pooled sample is unsure, and after one that spares it" {
  reads = each(40, 3)
  var screen = screen_with_thin_teff(reads)
  expect offers_in(screen.after("")) == [
    "2 samples: swap the two tags +2,000 reads",
    "All 3 samples: swap the two tags unsure +2,000 reads",
  ]

  expect not mentions(screen.after("p"), "plate map")
  expect screen.after("as")[1].starts_with("{(2000 + reads).with_commas()} (100.0%) assigned")
  expect io.read_text("out.csv") == csv_of(three_samples)
}

test "a read or two of a sample don't make a rewrite of the whole sheet unsure" {
  var screen = screen_with_thin_teff(each(2, 0))
  expect offers_in(screen.after("")) == ["All 3 samples: swap the two tags +2,000 reads"]
  expect not mentions(screen.after("p"), "plate map")
}

test "an open preview turns unsure once a sample whose pair it drops has three reads" {
  var screen = screen_with_thin_teff(2)
  _ = screen.after("p")
  screen.receive([(w3, 1)])
  expect screen.after("")
    .join(" ")
    .contains(
      "check the plate map. It's unsure, since it drops the pair of 1 sample with 3 reads or more."
    )

  // With the swapped pair, Teff would now be filled.
  screen.receive([(w3_swapped, 1000)])
  expect not mentions(screen.after(""), "plate map")
}

test "where swapping some samples leaves others with each other's reads, swapping all comes first" {
  samples = [
    ("Oat", "GATCCATG+AACCGTCA"),
    ("Rye", "AACCGTCA+GATCCATG"),
    ("Teff", "CCATTGAC+AACCGTCA"),
    ("Corn", "TGGACTAG+GATCCATG"),
  ]
  sequenced = samples.map(((_, text)) => swapped(text))
  reads = List.filled_by(4, row => (sequenced[row][..], Size(100 * (row + 1))))
  var screen = screen_of(samples, reads)
  expect offers_in(screen.after(""))[..2] == [
    "All 4 samples: swap the two tags unsure +700 reads",
    "2 samples: swap the two tags unsure +700 reads",
  ]

  _ = screen.after("p")
  lines = screen.after("a")
  expect samples.map(((name, _)) => fields_of(lines, name)[2]) == ["100", "200", "300", "400"]
}

test "an open preview of some samples' rewrite turns unsure once the whole sheet's is offered" {
  samples = [("Oat", w3), ("Rye", w3_swapped), ("Teff", w2_swapped)]
  var screen = screen_of(samples, [(w2, 100)])
  lines = screen.after("p")
  expect mentions(lines, "Preview. Teff: swap") and not mentions(lines, "plate map")
  screen.receive([(w3, 100), (w3_swapped, 100)])
  expect mentions(screen.after(""), "check the plate map")
}

test "a rewrite that both drops pairs and hands over reads is second, and gives both reasons" {
  samples = [
    ("Oat", w1),
    ("Rye", w1_swapped),
    ("Teff", w2_swapped),
    ("Corn", w3_swapped),
    ("Rice", w4),
    ("Pea", w5),
  ]
  var screen =
    screen_of(samples, [(w1, 1000), (w1_swapped, 2000), (w2, 3000), (w3, 4000), (w4, 5), (w5, 5)])
  expect offers_in(screen.after("")) == [
    "2 samples: swap the two tags unsure +7,000 reads",
    "All 6 samples: swap the two tags unsure +7,000 reads",
  ]

  lines = screen.after("\t{down_arrow}p")
  expect lines[3] == "10,000 (99.9%) assigned 0 (0.0%) ambiguous 10 (0.1%) unknown"
  expect lines[5..8].join(" ")
    == "Tags alone can't prove this, so check the plate map. "
      + "It's unsure, since it drops the pairs of 2 samples with 3 reads or more. "
      + "It hands 2 samples reads that are another's now."
}

test "the selection stays on the whole sheet's rewrite when a smaller one is listed above it" {
  var screen = screen_with_thin_teff(2)
  expect offers_in(screen.after("")) == ["All 3 samples: swap the two tags +2,000 reads"]
  screen.receive([(w3, 1)])
  expect offers_in(screen.after(""))[0] == "2 samples: swap the two tags +2,000 reads"

  lines = screen.after("p")
  expect lines[2].contains("Preview. All 3 samples: swap the two tags")
  expect lines.join(" ").contains("it drops the pair of 1 sample")
}

test "a preview stays open, and can be applied, once its correction is no longer suggested" {
  samples = [("Oat", w1), ("Rye", w2), ("Teff", w3_swapped)]
  var screen = screen_of(samples, [(w1, 100), (w2, 100), (w3, 20)])
  _ = screen.after("p")
  screen.receive([(w1, 5000), (w2, 5000)])
  expect screen.app.suggestions.is_empty()

  lines = screen.after("")
  expect lines[2].contains("Preview. Teff: swap the two tags")
  expect lines[3].starts_with("10,220 (100.0%) assigned")
  expect screen.after("a").has("Teff {w3} 20 1,956 empty")
}
