// Giving a sample its tags by hand.
import io
import system { FakeDisk }
import ./helpers { borrowed, csv_of, reads_of, w1, w2, w2_swapped, w3, w4, w5, w6 }
import ./sheet_file { SheetFile }

with Fs, Disk, FileInfo, FileControl = FakeDisk.new()

const up_arrow = "\x1b[A"
const left_arrow = "\x1b[D"
const right_arrow = "\x1b[C"
const backspace = "\x7f"

// What's in the editor's field.
fn field(lines: [Text]) -> Str { lines[4] }

// Each is its pair, its reads and its distance.
fn listed_candidates(lines: [Text]) -> List<Text> {
  lines[8..22].filter(line => not line.is_empty())
}

const muddled_samples: [(Str, Str); 5] = [
  ("Oat", w1),
  ("Rye", w3),
  ("Teff", w4),
  ("Corn", w6),
  ("Rice", w5),
]

const key_sequences: [Str; 14] = [
  "e",
  "\r",
  "a",
  "p",
  "u",
  "s",
  escape,
  down_arrow,
  up_arrow,
  backspace,
  "e{down_arrow}\r",
  "e{control_u}{w1}\r",
  "e{control_u}{w6}\r",
  "e{control_u}GATC+TCAG\r",
]

type KeyChoice = Int where 0 <= it < key_sequences.size

test "giving a sample another's pair exchanges the two, and is saved in capitals" {
  var screen = screen_of(three_samples, five_wells[..3])
  lines = screen.give("Oat", "ccattgac+ggtacatc")
  expect lines[2].contains("Preview. 2 samples: by hand (unsure)")
  expect fields_of(lines, "Oat")[1..4] == ["{w3}", "100", "300"]
  expect fields_of(lines, "Teff")[1..4] == ["{w1}", "300", "100"]
  expect lines.join(" ").contains("It hands 2 samples reads that are another's")

  _ = screen.after("as")
  expect io.read_text("out.csv") == csv_of([("Oat", w3), ("Rye", w2), ("Teff", w1)])
}

test "a refused pair stays in the field with its reason, and the sample's own changes nothing" {
  var screen = screen_of(three_samples, five_wells[..3])
  before = screen.after("")
  opened = screen.edit_sample("Oat")
  expect opened[2].contains("Tags for Oat (sample 1)") and field(opened) == w1
  expect opened[23] == "enter preview ctrl-u clear escape back"
  for (text, why) in [
    ("AACCGTCA", "needs two tags"),
    ("AACCGTCA+", "needs two tags"),
    ("AACCGTCN+CTGAAGTC", "only have the letters A, C, G and T"),
    ("AACCGTCAA+CTGAAGTC", "longer than 8, the longest on the lab's sheet"),
    ("q", "needs two tags"),
    ("GATC+TCAG", "the same as the pair of Rye (sample 2)"),
  ] {
    expect screen.after("{control_u}{text}")[5] == ""
    lines = screen.after("\r")
    expect field(lines) == text and lines[5].contains(why) and not screen.session.has_quit()
  }

  expect screen.after("{control_u}{w1}\r") == before
  expect screen.app.applied.is_empty() and not screen.app.has_unsaved_changes()
}

test "the field is edited anywhere, Ctrl-U clears all of it, and Esc goes back" {
  var screen = screen_of(three_samples, five_wells[..3])
  before = screen.after(down_arrow)
  _ = screen.after("e")
  expect field(screen.after("{left_arrow}{left_arrow}{left_arrow}{right_arrow}{backspace}t"))
    == "GATCCATG+TCAGGtCA"
  expect field(screen.after(control_u)) == ""
  expect screen.after(escape) == before
  expect ui.highlighted_text(screen.render()).contains("Rye")
}

test "in the editor every letter is text, even after Tab" {
  var screen = corrected_screen()
  _ = screen.after("e{control_u}" + each("", "\t", "\x1b[Z"))
  expect field(screen.after("qsuptoae[]yn")) == "qsuptoae[]yn"
  expect not screen.session.has_quit() and not io.exists("out.csv")
}

test "e edits the sample that's selected in either order, and nothing among the unassigned tags" {
  var screen = screen_of(four_samples, troubled_run, small_plan)
  (keys, name) = each(("", "Rice"), ("o", "Rye"))
  expect screen.after("{keys}{down_arrow}e")[2].contains("Tags for {name} ")

  _ = screen.after(escape)
  strays = screen.after("t")
  expect screen.after("e") == strays and not mentions(strays, "e edit")
}

test "e does nothing in the preview of a suggestion, or of undoing a change by hand" {
  var screen = screen_of(four_samples, troubled_run, small_plan)
  suggested = screen.after("p")
  expect screen.after("e") == suggested

  _ = screen.after(escape)
  _ = screen.give("Rye", "GATCCA+TCCTGA")
  undoing = screen.after("au")
  expect mentions(undoing, "undoing. Rye: by hand") and screen.after("e") == undoing
}

test "a tag can be as long as the lab's longest, even once that one has been shortened" {
  var screen = screen_of([("Oat", "AACC+CTGA"), ("Rye", w2)], [(w3, 100)])
  _ = screen.give("Rye", "GATC+TCAG")
  _ = screen.after("a")
  expect fields_of(screen.give("Oat", w3), "Oat")[1..4] == ["{w3}", "0", "100"]
}

test "a change by hand needn't gain reads, and is undone apart from a later correction" {
  var screen = screen_of(
    [("Oat", w1), ("Rye", w2_swapped), ("Teff", w3), ("Corn", w4)],
    [(w1, 100), (w2, 200), (w4, 400)],
  )
  expect mentions(screen.give("Teff", w6), "check the plate map")
  lines = screen.after("a")
  expect lines.has("Rye: swap the two tags +200 reads")
  expect lines[23] == "p preview e edit c cut s save u undo t unassigned o sheet order q quit"

  _ = screen.after("p")
  expect mentions(screen.after("a"), "2 corrections applied")
  _ = screen.after("u")
  _ = screen.after("a")
  expect screen.app.repaired_text()
    == csv_of([("Oat", w1), ("Rye", w2_swapped), ("Teff", w6), ("Corn", w4)])
  expect mentions(screen.after("u"), "Preview of undoing. Teff: by hand")
}

test "changes by hand add up, and are applied and undone as one correction" {
  var screen = screen_of(muddled_samples, five_wells)
  expect previewed_pairs(screen.give("Corn", w4), muddled_samples) == [w1, w3, w6, w4, w5]
  both = screen.give("Teff", w3)
  expect previewed_pairs(both, muddled_samples) == [w1, w6, w3, w4, w5]
  expect both[23] == "a apply e edit escape back q quit"

  editing = screen.edit_sample("Rye")
  expect field(editing) == w6 and listed_candidates(editing) == ["{w2} 200 12"]
  expect screen.after(escape) == both

  _ = screen.edit_sample("Rye")
  expect previewed_reads(screen.after("{down_arrow}\r"), muddled_samples)
    == [100, 200, 300, 400, 500]
  expect mentions(screen.after("a"), "1 correction applied")
  _ = screen.after("u")
  _ = screen.after("a")
  expect screen.app.repaired_text() == csv_of(muddled_samples)
}

test "the preview closes if the changes come to nothing, and Esc drops them all" {
  var screen = screen_of(muddled_samples, five_wells)
  before = screen.after("")
  _ = screen.give("Corn", w4)
  expect screen.give("Teff", w4) == before

  _ = screen.give("Corn", w4)
  _ = screen.give("Teff", w3)
  expect screen.after(escape) == before
  expect previewed_pairs(screen.give("Corn", w2), muddled_samples) == [w1, w3, w4, w2, w5]
}

test "a pair is checked against the pending sheet" {
  var screen = screen_of(muddled_samples, five_wells)
  _ = screen.give("Corn", w2)
  expect mentions(screen.give("Oat", "GATC+TCAG"), "the pair of Corn")
  expect mentions(screen.after("{control_u}AGTG+TTCC\r"), "2 samples: by hand")
}

test "changes that drop the pair of a sample that has reads can be edited, but not applied" {
  samples = [("Oat", w1), ("Teff", w6), ("Rye", w2)]
  var screen = screen_of(samples, five_wells[..3])
  refused = screen.give("Oat", w3)
  expect refused.has("Oat has reads, so this can't be applied until a sample has {w1}.")
  expect screen.after("a") == refused and refused[23] == "e edit escape back q quit"

  expect screen.edit_sample("Teff").has("No candidates to pick from.")
  expect not mentions(screen.after("{control_u}{w1}\r"), "can't be applied")
  lines = screen.after("a")
  expect samples.map(((name, _)) => fields_of(lines, name)[2]) == ["300", "100", "200"]
}

test "the next sample can be edited before the preview has been worked out" {
  var screen = screen_of(three_samples, five_wells[..2])
  screen.session.send_keys("e{control_u}{w4}\re{control_u}{w5}\r")
  expect screen.render().text().contains("Sorting the reads again")
  expect previewed_pairs(screen.after(""), three_samples) == [w1, w2, w5]
}

test "a mistyped sample is given the nearest candidate, and only its tag is changed" {
  var screen = screen_of(mistyped_samples, noisy_run)
  editing = screen.edit_sample("Teff")
  expect field(editing) == t3 and editing[7] == "Candidate Reads Distance"
  expect listed_candidates(editing) == ["{w3} 300 2", "{w5} 500 12"]
  expect editing[23] == "enter preview down/up pick a candidate ctrl-u clear escape back"

  lines = screen.after("{down_arrow}\r")
  expect lines[2].contains("Preview. Teff: by hand (unsure)")
  expect lines[3] == "660 (42.0%) assigned 0 (0.0%) ambiguous 910 (58.0%) unknown"
  expect fields_of(lines, "Teff")[1..4] == ["{w3}", "0", "360"]

  _ = screen.after("as")
  expect io.read_text("out.csv") == csv_of(mistyped_samples).replace("GGATTGAC", "CCATTGAC")
}

test "Down and Up copy the candidates into the field, and stop at the ends of the list" {
  var screen = screen_of(mistyped_samples, noisy_run)
  _ = screen.edit_sample("Teff")
  for (keys, text) in [
    (up_arrow, t3),
    (down_arrow, w3),
    (down_arrow, w5),
    (down_arrow, w5),
    (up_arrow, w3),
    (control_u + "q\r" + up_arrow, w3),
  ] {
    lines = screen.after(keys)
    expect field(lines) == text and lines[5] == ""
    expect ui.highlighted_text(screen.render()).contains(text) == (text != t3)
  }

  expect field(screen.after(backspace)) == w3[..16]
}

test "arriving reads are counted, but don't change the editor" {
  var screen = screen_of(mistyped_samples, five_wells[..3])
  _ = screen.edit_sample("Teff")
  before = screen.after(down_arrow)
  screen.receive([(t3, 500), (w5, 900)])
  lines = screen.after("")
  expect lines[0].starts_with("2,000 of") and lines[2..] == before[2..]
  expect field(lines) == w3 and listed_candidates(lines) == ["{w3} 300 2"]

  expect mentions(screen.after("\r"), "Teff has reads, so this can't be applied")
  _ = screen.after("a")
  expect fields_of(screen.after(escape), "Teff")[1..3] == ["{t3}", "500"]
}

test "the editor fits at 80 by 24 with the longest tags, five candidates and every message" {
  long = List.filled_by(7, at => "{helpers.distant_tag(at)}ACGTACGTACGTA+{"TGC".repeat(7)}")
  var screen =
    screen_of([("Oat", long[0][..]), ("Rye", long[1][..])], reads_of(borrowed(long[2..]), 1000))
  screen.app.feed_status = :stopped("the gzip data is damaged")
  expect screen.edit_sample("Oat")[5] == long[0]

  lines = screen.after("{control_u}{long[1][..30]}\r")
  expect lines[6] == "That counts as the same as the pair of Rye (sample 2)."
  expect long[2..].all(text => lines.any(line => line.starts_with("{text} 1,000 ")))
  expect lines[23].ends_with("escape back") and not mentions(lines, "…")
}

test "no keys preview or save a repeated pair, or drop the pair of a sample that has reads" (
  choices: [KeyChoice; 12],
) {
  var screen = screen_of(mistyped_samples, five_wells[..3].map(((text, _)) => (text, Size(5))))
  _ = screen.after("")
  for choice in choices {
    (before, corrections) = (screen.app.run.current, screen.app.applied.size)
    _ = screen.after(key_sequences[choice])
    after = screen.app.run.current.sheet
    shown = screen.app.run.preview?.sheet else after
    expect shown.pairs.all(one => shown.pairs.count(other => other.distance(one) == 0) == 1)
    if io.exists("out.csv") {
      expect SheetFile.parse(io.read_text("out.csv")).sheet.size() == 3
    }

    if screen.app.applied.size < corrections { continue }

    for row, reads in before.tally.by_sample {
      expect reads == 0 or after.pairs.has(before.sheet.pairs[row])
    }
  }
}
