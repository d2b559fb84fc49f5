// The helpers that the tests of every part of the view share, and then the tests of its header and
// tables. A Session runs the view with no terminal.
import system { FakeDisk }
import ./forecast { Plan }
import ./helpers { add_reads, app_of, usual_plan, w1, w1_swapped, w2, w2_swapped, w3, w4, w5, w6 }

with Fs, Disk, FileInfo, FileControl = FakeDisk.new()

const escape = "\x1b"

const down_arrow = "\x1b[B"
const home = "\x1b[H"
const control_u = "\x15"

type Screen { app: App, session: ui.Session = ui.Session.new((80, 24)) }

fn screen_of(samples: [(Str, Str)], reads: [(Str, Size)], plan: Plan = usual_plan) -> Screen {
  Screen { app: app_of(samples, reads, plan) }
}

fn needing(needed_reads: Size) -> Plan { Plan { ..usual_plan, needed_reads } }

fn Screen.receive(edit self, reads: [(Str, Size)]) {
  add_reads(edit @app, reads)
  @app.study()
}

fn Screen.render(edit self) -> tui.Frame {
  @session.render((edit provider) => with ui.View = edit provider {
    show(edit @app, Destination.new("out.csv", "sheet.csv", "reads"))
  })
}

// Returns the lines on the screen after these keys, without borders and with single spaces.
fn Screen.after(edit self, keys: Str) -> List<Text> {
  @session.send_keys(keys)
  _ = @render()
  @app.recount_some()
  frame = @render()
  frame.text().lines().map(line => line.replace("│", " ").words().list().join(" "))
}

// Selects the sample in the table that's showing, and presses e.
fn Screen.edit_sample(edit self, name: Str) -> List<Text> {
  _ = @after(home)
  for _ in 0..@app.run.current.sheet.size() {
    if ui.highlighted_text(@render()).trim().starts_with("{name} ") { return @after("e") }
    _ = @after(down_arrow)
  }

  panic("{name} isn't listed")
}

fn Screen.give(edit self, name: Str, text: Str) -> List<Text> {
  _ = @edit_sample(name)
  @after("{control_u}{text}\r")
}

fn mentions(lines: [Text], text: Str) -> Bool { lines.any(line => line.contains(text)) }

// Every field in the sample's line of the table that's showing.
fn fields_of(lines: [Text], name: Str) -> List<Text> {
  line = lines.first_where(each => each.starts_with("{name} ")) else panic("{name} isn't listed")
  line.replace(",", "").words().map(word => "{word}")
}

// The pairs that the preview shows, in the order of `samples`.
fn previewed_pairs(lines: [Text], samples: [(Str, Str)]) -> List<Text> {
  samples.map(((name, _)) => fields_of(lines, name)[1])
}

// The reads that the preview shows for each sample, in the order of `samples`.
fn previewed_reads(lines: [Text], samples: [(Str, Str)]) -> List<Int?> {
  samples.map(((name, _)) => fields_of(lines, name)[3].to_int())
}

// The rows of the list of corrections.
fn offers_in(lines: [Text]) -> List<Text> {
  top = lines.find_where(line => line.contains(" suggested correction")) else return []
  rows = lines[top + 1..]
  copy rows[..rows.find_where(line => line.contains("──")) else panic("the panel has an end")]
}

const three_samples: [(Str, Str); 3] = [("Oat", w1), ("Rye", w2), ("Teff", w3)]
const five_wells: [(Str, Size); 5] = [(w1, 100), (w2, 200), (w3, 300), (w4, 400), (w5, 500)]

// Rice's and Teff's pairs are alike.
const four_samples: [(Str, Str); 4] = [
  ("Oat", "AACCGT+CTGATC"),
  ("Rye", "GATCCA+TCAGGA"),
  ("Rice", "TTGACG+AGCTAC"),
  ("Teff", "TTGACC+AGCTAG"),
]

const small_plan = Plan { run_reads: 100_000, needed_reads: 10_000 }

// Of `four_samples`, Rye has its second tag listed reversed and complemented.
const troubled_run: [(Str, Size); 5] = [
  ("AACCGTAT+CTGATCGG", 400),
  ("GATCCA+TCCTGA", 300),
  ("TTGACG+AGCTAC", 50),
  ("TTGACC+AGCTAG", 240),
  ("TTGACG+AGCTAG", 10),
]

// Oat has its tags listed swapped too.
const two_mistakes: [(Str, Size); 4] = [
  ("GATCCA+TCCTGA", 300),
  ("CTGATC+AACCGT", 200),
  ("TTGACG+AGCTAC", 250),
  ("TTGACC+AGCTAG", 250),
]

// Teff's first two letters are mistyped.
const t3 = "GGATTGAC+GGTACATC"
const mistyped_samples: [(Str, Str); 3] = [("Oat", w1), ("Teff", t3), ("Rye", w2)]

const noisy_run: [(Str, Size); 7] = [
  (w1, 100),
  (w2, 200),
  (w3, 300),
  (w5, 500),
  (w6, 10),
  ("GGGGGGGG+GGTACATC", 400),
  ("CCATTGAN+GGTACATC", 60),
]

fn corrected_screen() -> Screen {
  var screen = screen_of(four_samples, troubled_run, small_plan)
  _ = screen.after("p")
  expect screen.after("a").has("1 correction applied. Press s to save out.csv")
  screen
}

// Oat and Rye are listed with their two tags swapped, and Teff rightly.
fn screen_with_thin_teff(reads: Size) -> Screen {
  samples = [("Oat", w1_swapped), ("Rye", w2_swapped), ("Teff", w3)]
  screen_of(samples, [(w1, 1000), (w2, 1000), (w3, reads)])
}

type Few = Int where 0 <= it <= 60

test "the screen shows the counts, and the worst samples first" {
  var screen = screen_of(four_samples, troubled_run, small_plan)
  lines = screen.after("")
  expect lines[0].starts_with("1,000 of 100,000 reads")
  expect lines[1] == "690 (69.0%) assigned 10 (1.0%) ambiguous 300 (30.0%) unknown"
  expect lines[2].contains("Samples need 10,000 reads: 1 empty, 1 short, 2 on track")
  expect lines[4..8] == [
    "Rye GATCCA+TCAGGA 0 0 empty",
    "Rice TTGACG+AGCTAC 50 5,000 short",
    "Oat AACCGT+CTGATC 400 40,000 on track",
    "Teff TTGACC+AGCTAG 240 24,000 on track",
  ]
}

test "a sample's line is true of its own reads, in either order and in a preview" (
  oat: Few,
  rice: Few,
  teff: Few,
) {
  var screen = screen_of(four_samples, [], Plan { run_reads: 200, needed_reads: 30 })

  // Each has its name, its true pair, and its reads before and after Rye's tag is corrected.
  samples: [(Str, Str, Int, Int); 4] = [
    ("Oat", "AACCGT+CTGATC", oat, oat),
    ("Rye", "GATCCA+TCCTGA", 0, 30),
    ("Rice", "TTGACG+AGCTAC", rice, rice),
    ("Teff", "TTGACC+AGCTAG", teff, teff),
  ]
  screen.receive(samples.map(((_, text, _, reads)) => (text, Size(reads))))
  total = oat + 30 + rice + teff
  (listed, previewed) = (screen.after(each("", "o")), screen.after("p"))
  for (name, text, now, after) in samples {
    projected = now * max(total, 200) / total
    fields = fields_of(listed, name)
    expect fields[2..4] == ["{now}", "{projected}"]
    expect (fields[4] == "enough") == (now >= 30)
    expect fields[4] != "on" or projected >= 30

    compared = fields_of(previewed, name)
    expect compared[1..4] == ["{text}", "{now}", "{after}"]
    expect (compared[4] == "enough") == (after >= 30)
  }
}

test "o lists the samples in the sheet's order" {
  var screen = screen_of(four_samples, troubled_run, small_plan)
  expect screen.after("o")[4].starts_with("Oat")
  expect screen.after("o")[4].starts_with("Rye")
}

test "before any reads, every sample is uncertain" {
  var screen = screen_of(four_samples, [], small_plan)
  expect mentions(screen.after(""), "4 uncertain")
}

test "the screen says why reading has stopped" {
  var screen = screen_of(four_samples, [], small_plan)
  screen.app.feed_status = :stopped("the gzip data is damaged")
  expect mentions(screen.after(""), "Can't read on: the gzip data is damaged")
}

test "t lists the commonest unassigned tags, however far the reads run past them" {
  var screen = screen_of(
    four_samples,
    [("TTGACG+AGCTAG", 2), ("GGGGGGA+CCCCCCA", 2), ("GGGGGGT+CCCCCC", 5), ("+", 1)],
    small_plan,
  )
  expect screen.after("t")[4..7] == [
    "GGGGGG+CCCCCC 7 70.0% unknown",
    "TTGACG+AGCTAG 2 20.0% equally close to Rice and Teff",
    "+ 1 10.0% reads whose tags couldn't be found",
  ]
  expect mentions(screen.after("t"), "Projected")
}

test "no keys, at any size, lose a read or panic" (choices: List<u8>, columns: u8, rows: u8) {
  var screen = screen_of(four_samples, two_mistakes.map(((text, _)) => (text, Size(5))), small_plan)
  screen.session.resize((Int(columns % 100), Int(rows % 30)))
  _ = screen.after("")
  for choice in choices.first_items(20) {
    events = screen.session.active_events()
    if events.is_empty() { break }
    screen.session.send_event(events[choice % events.size])
    _ = screen.after("")
    expect screen.app.run.total() == 20
  }
}
