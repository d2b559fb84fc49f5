// A Session runs the view with no terminal.
import system { FakeDisk }
import ./forecast { Plan }
import ./helpers {
  add_reads, app_of, crossed_plates, csv_of, pair, plate, titles, usual_plan, w1, w1_swapped, w2,
  w2_swapped, w3, w4, w5, w6,
}

with Fs, Disk, FileInfo, FileControl = FakeDisk.new()

type Screen { app: App, session: ui.Session = ui.Session.new((80, 24)) }

fn screen_of(samples: [(Str, Str)], reads: [(Str, Size)], plan: Plan = usual_plan) -> Screen {
  Screen { app: app_of(samples, reads, plan) }
}

fn needing(needed_reads: Size) -> Plan { Plan { ..usual_plan, needed_reads } }

fn Screen.receive(edit self, reads: [(Str, Size)]) {
  add_reads(edit @app, reads)
  @app.study()
}

fn Screen.render(edit self) -> tui.Frame {
  @session.render((edit provider) => with ui.View = edit provider {
    show(edit @app, Destination.new("out.csv", "sheet.csv", "reads"))
  })
}

// Returns the lines on the screen after these keys, without borders and with single spaces.
fn Screen.after(edit self, keys: Str) -> List<Text> {
  @session.send_keys(keys)
  _ = @render()
  @app.recount_some()
  frame = @render()
  frame.text().lines().map(line => line.replace("│", " ").words().list().join(" "))
}

fn mentions(lines: [Text], text: Str) -> Bool { lines.any(line => line.contains(text)) }

// Rice's and Teff's pairs are alike.
const four_samples: [(Str, Str); 4] = [
  ("Oat", "AACCGT+CTGATC"),
  ("Rye", "GATCCA+TCAGGA"),
  ("Rice", "TTGACG+AGCTAC"),
  ("Teff", "TTGACC+AGCTAG"),
]

const small_plan = Plan { run_reads: 100_000, needed_reads: 10_000 }

// Of `four_samples`, Rye has its second tag listed reversed and complemented.
const troubled_run: [(Str, Size); 5] = [
  ("AACCGTAT+CTGATCGG", 400),
  ("GATCCA+TCCTGA", 300),
  ("TTGACG+AGCTAC", 50),
  ("TTGACC+AGCTAG", 240),
  ("TTGACG+AGCTAG", 10),
]

test "the screen shows the counts, and the worst samples first" {
  var screen = screen_of(four_samples, troubled_run, small_plan)
  lines = screen.after("")
  expect lines[0].starts_with("1,000 of 100,000 reads")
  expect lines[1] == "690 (69.0%) assigned 10 (1.0%) ambiguous 300 (30.0%) unknown"
  expect lines[2].contains("Samples need 10,000 reads: 1 empty, 1 short, 2 on track")
  expect lines[4..8] == [
    "Rye GATCCA+TCAGGA 0 0 empty",
    "Rice TTGACG+AGCTAC 50 5,000 short",
    "Oat AACCGT+CTGATC 400 40,000 on track",
    "Teff TTGACC+AGCTAG 240 24,000 on track",
  ]
}

// Every field in the sample's line of the table that's showing.
fn fields_of(lines: [Text], name: Str) -> List<Text> {
  line = lines.first_where(each => each.starts_with("{name} ")) else panic("{name} isn't listed")
  line.replace(",", "").words().map(word => "{word}")
}

type Few = Int where 0 <= it <= 60

test "a sample's line is true of its own reads, in either order and in a preview" (
  oat: Few,
  rice: Few,
  teff: Few,
) {
  var screen = screen_of(four_samples, [], Plan { run_reads: 200, needed_reads: 30 })

  // Each has its name, its true pair, and its reads before and after Rye's tag is corrected.
  samples: [(Str, Str, Int, Int); 4] = [
    ("Oat", "AACCGT+CTGATC", oat, oat),
    ("Rye", "GATCCA+TCCTGA", 0, 30),
    ("Rice", "TTGACG+AGCTAC", rice, rice),
    ("Teff", "TTGACC+AGCTAG", teff, teff),
  ]
  screen.receive(samples.map(((_, text, _, reads)) => (text, Size(reads))))
  total = oat + 30 + rice + teff
  (listed, previewed) = (screen.after(each("", "o")), screen.after("p"))
  for (name, text, now, after) in samples {
    projected = now * max(total, 200) / total
    fields = fields_of(listed, name)
    expect fields[2..4] == ["{now}", "{projected}"]
    expect (fields[4] == "enough") == (now >= 30)
    expect fields[4] != "on" or projected >= 30

    compared = fields_of(previewed, name)
    expect compared[1..4] == ["{text}", "{now}", "{after}"]
    expect (compared[4] == "enough") == (after >= 30)
  }
}

test "o lists the samples in the sheet's order" {
  var screen = screen_of(four_samples, troubled_run, small_plan)
  expect screen.after("o")[4].starts_with("Oat")
  expect screen.after("o")[4].starts_with("Rye")
}

test "before any reads, every sample is uncertain" {
  var screen = screen_of(four_samples, [], small_plan)
  expect mentions(screen.after(""), "4 uncertain")
}

test "the screen says why reading has stopped" {
  var screen = screen_of(four_samples, [], small_plan)
  screen.app.feed_status = :stopped("the gzip data is damaged")
  expect mentions(screen.after(""), "Can't read on: the gzip data is damaged")
}

test "t lists the commonest unassigned tags, however far the reads run past them" {
  var screen = screen_of(
    four_samples,
    [("TTGACG+AGCTAG", 2), ("GGGGGGA+CCCCCCA", 2), ("GGGGGGT+CCCCCC", 5), ("+", 1)],
    small_plan,
  )
  expect screen.after("t")[4..7] == [
    "GGGGGG+CCCCCC 7 70.0% unknown",
    "TTGACG+AGCTAG 2 20.0% equally close to Rice and Teff",
    "+ 1 10.0% reads whose tags couldn't be found",
  ]
  expect mentions(screen.after("t"), "Projected")
}

test "a correction is suggested, and explains its stray" {
  var screen = screen_of(four_samples, troubled_run, small_plan)
  expect screen.after("").has("Rye: reverse-complement the second tag +300 reads")
  expect screen.after("t")[4]
    == "GATCCA+TCCTGA 300 30.0% Rye, if you reverse-complement the second tag"
}

test "it says so if no mistake explains an empty sample" {
  var screen = screen_of(four_samples, [("AACCGT+CTGATC", 500)], small_plan)
  expect mentions(screen.after(""), "No labeling mistake fits the empty samples")
}

// Oat's tags are listed swapped too.
const two_mistakes: [(Str, Size); 4] = [
  ("GATCCA+TCCTGA", 300),
  ("CTGATC+AACCGT", 200),
  ("TTGACG+AGCTAC", 250),
  ("TTGACC+AGCTAG", 250),
]

test "the selection stays on its correction when the list is reordered" {
  var screen = screen_of(four_samples, two_mistakes, small_plan)
  _ = screen.after("\t\x1b[B")
  expect screen.app.suggestions[screen.app.selected_suggestion].title().text
    == "Oat: swap the two tags"

  screen.receive([("CTGATC+AACCGT", 200)])
  expect screen.app.selected_suggestion == 0
  expect screen.app.suggestions[0].title().text == "Oat: swap the two tags"
}

const escape = "\x1b"

test "no keys, at any size, lose a read or panic" (choices: List<u8>, columns: u8, rows: u8) {
  var screen = screen_of(four_samples, two_mistakes.map(((text, _)) => (text, Size(5))), small_plan)
  screen.session.resize((Int(columns % 100), Int(rows % 30)))
  _ = screen.after("")
  for choice in choices.first_items(20) {
    events = screen.session.active_events()
    if events.is_empty() { break }
    screen.session.send_event(events[choice % events.size])
    _ = screen.after("")
    expect screen.app.run.total() == 20
  }
}

fn corrected_screen() -> Screen {
  var screen = screen_of(four_samples, troubled_run, small_plan)
  _ = screen.after("p")
  expect screen.after("a").has("1 correction applied. Press s to save out.csv")
  screen
}

const three_samples: [(Str, Str); 3] = [("Oat", w1), ("Rye", w2), ("Teff", w3)]

const five_wells: [(Str, Size); 5] = [(w1, 100), (w2, 200), (w3, 300), (w4, 400), (w5, 500)]

// The reads that the preview shows for each sample, in the order of `samples`.
fn previewed_reads(lines: [Text], samples: [(Str, Str)]) -> List<Int?> {
  samples.map(((name, _)) => fields_of(lines, name)[3].to_int())
}

// Oat and Corn have traded their second tags.
const traded_samples: [(Str, Str); 4] = [
  ("Oat", "AACCGTCA+ACCTTCGA"),
  ("Rye", w2),
  ("Teff", w3),
  ("Corn", "TGGACTAG+CTGAAGTC"),
]

test "two samples that have traded a tag are offered a trade of either column" {
  var screen = screen_of(traded_samples, five_wells[..4])
  expect titles(screen.app.suggestions[..2])
    == ["Oat and Corn: trade the first tags", "Oat and Corn: trade the second tags"]

  (keys, column, oat, corn, reads) = each(
    ("", "first", w4, w1, [400, 200, 300, 100]),
    ("\t\x1b[B", "second", w1, w4, [100, 200, 300, 400]),
  )
  expect screen.after(keys).has("Oat and Corn: trade the {column} tags unsure +500 reads")
  lines = screen.after("p")
  expect previewed_reads(lines, traded_samples) == reads.map(count => Int.of(count))
  expect mentions(lines, "check the plate map")

  _ = screen.after("a")
  expect screen.app.repaired_text()
    == csv_of([("Oat", oat), ("Rye", w2), ("Teff", w3), ("Corn", corn)])
}

test "a trade that would only fill one of its samples isn't offered" {
  var screen = screen_of(traded_samples, five_wells[..3])
  expect not mentions(screen.after(""), "trade")
}

const more_trades = "Trades are listed for the best 50 pairs of samples, but more fit."

test "the screen says when more trades fit than are listed" {
  var screen = Screen { app: crossed_plates() }
  expect screen.after("").has(more_trades)

  var few = screen_of(traded_samples, five_wells[..4])
  expect not few.after("").has(more_trades)
}

test "the line about more trades fits at 80 by 24, beside every other message" {
  var screen = Screen { app: crossed_plates([("Oat", w1), ("Rye", w2)], needing(1)) }
  screen.receive([(w1, 1), (w2, 1)])
  _ = screen.after("p")
  screen.app.feed_status = :stopped("the gzip data is damaged")
  lines = screen.after("a")
  expect lines[4].starts_with("Sample Tags") and lines[5].starts_with("P2 ")
  expect lines[13..17].all(line => line.contains("unsure +")) and lines[17] == more_trades
  expect lines[18].starts_with("2 samples were not checked") and lines[20] == "Oat, Rye"
  expect lines[22].starts_with("1 correction applied") and lines[23].ends_with("q quit")
}

const w3_other_strand = "CCATTGAC+GATGTACC"

test "a sample that a low --need makes on track is named as not checked" {
  reads: [(Str, Size); 4] = [(w1, 10_000), (w2, 10_000), (w3_other_strand, 10_000), (w3, 20)]
  var screen = screen_of(three_samples, reads, needing(300))
  lines = screen.after("")
  expect lines.has("Teff {w3} 20 666 on track") and screen.app.suggestions.is_empty()
  expect not mentions(lines, "Nothing to correct so far")
  expect lines[19..22] == [
    "1 sample was not checked for mistakes. A higher --need would check it.",
    `It's "enough" or "on track" with less than a tenth of an even share:`,
    "Teff",
  ]

  var stricter = screen_of(three_samples, reads, needing(5000))
  expect not mentions(stricter.after(""), "not checked")
  expect stricter.after("").has("Teff: reverse-complement the second tag +10,000 reads")
}

// The names that the warning gives, if there is one.
fn unchecked_names(lines: [Text]) -> Text? {
  at = try lines.find_where(line => line.ends_with("less than a tenth of an even share:"))
  lines[at + 1]
}

test "every sample that looks healthy on less than a tenth of an even share is named" (
  rye: Few,
  teff: Few,
) {
  needed_reads = each(1, 300, 10_000, 100_000)

  // Corn may be healthy, mislabeled or failed, so that there's no offer, one, or an empty sample.
  corn = each(w4, "ACCTTCGA+TGGACTAG", w1)
  reads: [(Str, Size); 5] = [(w1, 400), (w2, rye), (w3, teff), (w3_other_strand, 400), (corn, 400)]
  var screen = screen_of(three_samples[..] + [("Corn", w4)], reads, needing(needed_reads))
  lines = screen.after("")
  names = ["Rye", "Teff"].filter(name => {
    fields = fields_of(lines, name)
    count = fields[2].to_int() else panic("it's a count")
    fields[4] is "enough" | "on" and 10 * count * 4 < 1200 + rye + teff
  })

  for shown in [lines, screen.after("t")] {
    expect (unchecked_names(shown) else "") == names.join(", ")
    expect mentions(shown, "not checked for mistakes") == not names.is_empty()
    if not names.is_empty() {
      expect shown.any(line => line.starts_with("{names.size} sample") and line.contains("--need"))
      expect not mentions(shown, "Nothing to correct")
    }

    // The harm: nearly all of Teff's reads are unknown, and the screen says nothing of it.
    if teff < 30 {
      expect mentions(shown, "Teff: reverse-complement") or names.has("Teff")
    }
  }
}

test "the warning fits at 80 by 24, beside a full list of corrections and every other message" {
  bases = ["AAA", "CCC", "GGG", "TTT"]
  small = List.filled_by(16, at => ("Plant-{at}", "AC{bases[at / 4]}{bases[at % 4]}+CATGCATG"))
  pea = ("Pea", "TTCCAGGT+AGTGCAGA")
  traded = [("Fig", "CTAGACCT+GGTACATC"), ("Yam", "CCATTGAC+GAGTCTAC")]
  samples = traded_samples[..2] + [pea, traded_samples[3]] + traded[..]
  var screen = screen_of(
    samples + small.map(((name, text)) => (name[..], text[..])),
    five_wells[..] + [(w6, Size(900))] + small.map(((_, text)) => (text[..], Size(1))),
    needing(1),
  )
  _ = screen.after("p")
  screen.app.feed_status = :stopped("the gzip data is damaged")
  lines = screen.after("a")
  expect lines[4].starts_with("Sample Tags") and lines[5].starts_with("Oat AACCGTCA+ACCTTCGA 0 0")
  expect lines[14..18].all(line => line.contains("unsure +"))
  expect lines[18..21] == [
    "16 samples were not checked for mistakes. A higher --need would check them.",
    `They're "enough" or "on track" with less than a tenth of an even share:`,
    "Plant-0, Plant-1, Plant-2, Plant-3, Plant-4, Plant-5, Plant-6, Plant-7, …",
  ]
  expect lines[22].starts_with("1 correction applied") and lines[23].ends_with("q quit")
}

test "a name is given if it fits whole" {
  names: List<Text> = ["Oat", "大麦", "Teff"]
  expect names_that_fit(names, 15) == "Oat, 大麦, Teff"
  expect names_that_fit(names, each(12, 14)) == "Oat, 大麦, …"
  expect names_that_fit(names, each(0, 11)) == "Oat, …"
}

const down_arrow = "\x1b[B"
const home = "\x1b[H"
const control_u = "\x15"

// Selects the sample in the table that's showing, and presses e.
fn Screen.edit_sample(edit self, name: Str) -> List<Text> {
  _ = @after(home)
  for _ in 0..@app.run.current.sheet.size() {
    if ui.highlighted_text(@render()).trim().starts_with("{name} ") { return @after("e") }
    _ = @after(down_arrow)
  }

  panic("{name} isn't listed")
}

fn Screen.give(edit self, name: Str, text: Str) -> List<Text> {
  _ = @edit_sample(name)
  @after("{control_u}{text}\r")
}

// The pairs that the preview shows, in the order of `samples`.
fn previewed_pairs(lines: [Text], samples: [(Str, Str)]) -> List<Text> {
  samples.map(((name, _)) => fields_of(lines, name)[1])
}

// Teff's first two letters are mistyped.
const t3 = "GGATTGAC+GGTACATC"
const mistyped_samples: [(Str, Str); 3] = [("Oat", w1), ("Teff", t3), ("Rye", w2)]

const noisy_run: [(Str, Size); 7] = [
  (w1, 100),
  (w2, 200),
  (w3, 300),
  (w5, 500),
  (w6, 10),
  ("GGGGGGGG+GGTACATC", 400),
  ("CCATTGAN+GGTACATC", 60),
]

test "if nothing is suggested for an empty sample, the screen counts the candidates and points to e" {
  var screen = screen_of(mistyped_samples, noisy_run)
  lines = screen.after("")
  expect lines.has("Teff {t3} 0 0 empty") and screen.app.suggestions.is_empty()
  expect lines[20..22] == [
    "Nothing is suggested, but the unknown pairs include 2 candidates.",
    "Select an empty sample and press e to give it its tags.",
  ]
  expect not mentions(lines, "may have failed")
  expect screen.after("t")[21].starts_with("Press t, select an empty sample and press e")

  // The candidates come to have less than a tenth of an even share.
  screen.receive([(w1, 4000), (w2, 4000)])
  expect mentions(screen.after(""), "include 1 candidate.")
  screen.receive([(w1, 3000), (w2, 3000)])
  expect mentions(screen.after(""), "They may have failed")
}

test "candidates aren't mentioned if no sample is empty" {
  var screen = screen_of(three_samples, five_wells)
  expect screen.after("").has("Nothing to correct so far.")
}

test "the number of candidates fits at 80 by 24, beside every other message" {
  samples = mistyped_samples[..] + [("Corn", w4), ("Rice", "ACGTACGT+TGCATGCA")]
  var screen = screen_of(samples, noisy_run[..] + [(w4, Size(25))], needing(3000))
  _ = screen.give("Rice", w5)
  screen.app.feed_status = :stopped("the gzip data is damaged")
  lines = screen.after("a")
  expect lines[5].starts_with("Teff ") and lines[16].ends_with("include 1 candidate.")
  expect lines[18].starts_with("1 sample was not checked") and lines[20] == "Corn"
  expect lines[22].starts_with("1 correction applied") and lines[23].ends_with("q quit")
}

// Oat and Rye are listed with their two tags swapped, and Teff rightly.
fn screen_with_thin_teff(reads: Size) -> Screen {
  samples = [("Oat", w1_swapped), ("Rye", w2_swapped), ("Teff", w3)]
  screen_of(samples, [(w1, 1000), (w2, 1000), (w3, reads)])
}

// The rows of the list of corrections.
fn offers_in(lines: [Text]) -> List<Text> {
  top = lines.find_where(line => line.contains(" suggested correction")) else return []
  rows = lines[top + 1..]
  copy rows[..rows.find_where(line => line.contains("──")) else panic("the panel has an end")]
}

test "the selection stays on the whole sheet's rewrite when a smaller one is listed above it" {
  var screen = screen_with_thin_teff(2)
  expect offers_in(screen.after("")) == ["All 3 samples: swap the two tags +2,000 reads"]
  screen.receive([(w3, 1)])
  expect offers_in(screen.after(""))[0] == "2 samples: swap the two tags +2,000 reads"

  lines = screen.after("p")
  expect lines[2].contains("Preview. All 3 samples: swap the two tags")
  expect lines.join(" ").contains("it drops the pair of 1 sample")
}
