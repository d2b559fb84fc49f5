// Cutting the tags, by itself or after a rewrite.
import io
import system { FakeDisk }
import ./helpers {
  backward_samples, borrowed, chance_fit, csv_of, mislabeled, pair, reads_of, s1, s2, s3, short_run,
  w1, w2, w2_swapped, w3, w4, w5,
}

with Fs, Disk, FileInfo, FileControl = FakeDisk.new()

// The pair and the reads of each of Oat, Rye and Teff, in the table of samples.
fn pairs_and_reads(lines: [Text]) -> List<Text> {
  ["Oat", "Rye", "Teff"].map(name => fields_of(lines, name)[1..3].join(" "))
}

// Checks that c gives this reason, and that nothing else has changed once the reason has gone.
fn Screen.expect_no_cut(edit self, why: Str) {
  before = @after(each("", "t") + down_arrow)
  lines = @after("c")
  expect lines.join(" ").contains(why) and lines[23] == before[23] and @app.proposal is none
  expect @after("c") == lines and @after("a") == before
}

const points_to_c: List<Text> = [
  "The run read fewer letters than the sheet has.",
  "Press c to cut each tag to the letters that were read.",
]

test "c previews the tags cut to the letters that were read, and they're applied and saved" {
  var screen = screen_of(three_samples, short_run)
  before = screen.after("")
  expect mentions(before, "3 empty")

  lines = screen.after("c")
  expect lines[2].contains("Preview. All 3 samples: cut the tags")
  expect previewed_pairs(lines, three_samples) == [s1, s2, s3]
  expect previewed_reads(lines, three_samples) == [110, 200, 300]
  expect not mentions(lines, "unsure") and not mentions(lines, "plate map")
  expect lines[23] == "a apply escape back q quit" and screen.after(each("c", "e", "]")) == lines
  expect screen.after(escape) == before and before[1].ends_with("610 (100.0%) unknown")

  expect screen.after("t")[23] == "c cut t samples q quit" and screen.after("c") == lines
  expect mentions(screen.after("a"), "1 correction applied")
  _ = screen.after("s")
  expect io.read_text("out.csv") == csv_of([("Oat", s1), ("Rye", s2), ("Teff", s3)])
}

test "each column is cut to its own length, and then there's nothing to cut" {
  (oat, rye, teff) = ("AACCGTCA+CTGAA", "GATCCATG+TCAGG", "CCATTGAC+GGTAC")
  var screen = screen_of(three_samples, [(oat, 100), (rye, 200), (teff, 300)])
  _ = screen.after("c")
  expect pairs_and_reads(screen.after("a")) == ["{oat} 100", "{rye} 200", "{teff} 300"]
  expect screen.after("c").has("There's nothing to cut: no tag is longer than was read.")
  expect screen.app.proposal is none
}

test "a cut leaves a short pair and its reads alone" {
  var screen = screen_of([("Oat", w1), ("Rye", "GATC+TCAG"), ("Teff", w3)], short_run)
  expect pairs_and_reads(screen.after("")) == ["{w1} 0", "GATC+TCAG 200", "{w3} 0"]
  expect mentions(screen.after("c"), "Preview. 2 samples: cut the tags")
  expect pairs_and_reads(screen.after("a")) == ["{s1} 110", "GATC+TCAG 200", "{s3} 300"]
}

test "a cut needn't gain reads" {
  var screen = screen_of(three_samples, [("NNNNNN+NNNNNN", 1)])
  expect previewed_reads(screen.after("c"), three_samples) == [0, 0, 0]
  expect pairs_and_reads(screen.after("a")) == ["{s1} 0", "{s2} 0", "{s3} 0"]
}

test "a cut goes by every read up to the key, studied or not" {
  var screen = screen_of(three_samples, short_run)
  screen.app.add_read(pair("TTTTTTT+T"))
  expect fields_of(screen.after("c"), "Oat")[1] == "AACCGTC+CTGAAG"
}

test "a later correction starts from the cut tags, and undoing both gives back every letter" {
  samples = [("Oat", w1), ("Rye", w2_swapped), ("Teff", w3)]
  var screen = screen_of(samples, short_run)
  _ = screen.after("c")
  cut = screen.after("a")
  expect pairs_and_reads(cut) == ["{s1} 110", "TCAGGA+GATCCA 0", "{s3} 300"]
  expect cut.has("Rye: swap the two tags +200 reads")

  // This is the longest that the help gets.
  expect cut[23] == "p preview e edit c cut s save u undo t unassigned o sheet order q quit"

  _ = screen.after("p")
  expect pairs_and_reads(screen.after("a")) == ["{s1} 110", "{s2} 200", "{s3} 300"]
  _ = screen.after("u")
  expect screen.after("a") == cut
  expect mentions(screen.after("u"), "Preview of undoing. All 3 samples: cut the tags")
  expect screen.after("a")[1].ends_with("610 (100.0%) unknown")
  expect screen.app.repaired_text() == csv_of(samples)
}

test "longer reads that arrive don't change the tags of a cut that's being previewed" {
  var screen = screen_of(three_samples, short_run)
  _ = screen.after("c")
  screen.receive([(w4, 5)])
  lines = screen.after("")
  expect previewed_pairs(lines, three_samples) == [s1, s2, s3]
  expect lines[3] == "610 (99.2%) assigned 0 (0.0%) ambiguous 5 (0.8%) unknown"
  expect pairs_and_reads(screen.after("a")) == ["{s1} 110", "{s2} 200", "{s3} 300"]
}

test "a cut can't be applied once a sample whose tags it cuts has reads" {
  var screen = screen_of(three_samples, short_run)
  _ = screen.after("c")
  screen.receive([(w2, 500)])
  expect mentions(screen.after("a"), "Rye now has reads") and screen.app.applied.is_empty()
}

test "when the tags can't be cut, c changes nothing and says why until the next key" {
  cases: List<(List<(Str, Size)>, Str)> = [
    ([], "no letters of the first tags have been read yet"),
    ([("AACCGT+", 100)], "no letters of the second tags have been read yet"),
    (short_run[..] + [(w4, Size(1))], "nothing to cut: no tag is longer than was read"),
    (
      [("AACC+C", 100), ("GATCCATG+TCAGGAC", 100)],
      "Rye (sample 2) has reads, so its pair has to stay on the sheet. With --mismatches 0",
    ),
  ]
  (reads, why) = cases[each(0..cases.size)]
  var screen = screen_of(three_samples, reads)
  screen.expect_no_cut(why)
}

test "a cut that would give two samples the same pair is refused, naming both" {
  var screen = screen_of(three_samples[..] + [("Corn", "GATCCACC+TCAGGATT")], short_run)
  screen.expect_no_cut("Rye (sample 2) and Corn (sample 4) would have the same pair of tags.")
}

test "the reason for not cutting keeps up with arriving reads" {
  var screen = screen_of(three_samples, [])
  expect mentions(screen.after("c"), "no letters of the first tags")
  screen.receive([("AACCGT+", 100)])
  expect mentions(screen.after(""), "no letters of the second tags")
  screen.receive(short_run)
  lines = screen.after("")
  expect not mentions(lines, "Can't cut") and lines[20..22] == points_to_c
}

test "if the run read too few letters for the empty samples, the screen points to c" {
  without_candidates: [(Str, Size); 1] = [("AACCGN+CTGAAG", 600)]
  var screen = screen_of(three_samples, each(short_run[..], without_candidates[..]))
  lines = screen.after(each("", "t"))
  expect lines[20..22] == points_to_c
  expect not mentions(lines, each("candidate", "press e", "may have failed"))
}

test "tags that are only read short are left to c" {
  var screen = screen_of(three_samples, short_run[..3])
  expect screen.after("")[20..22] == points_to_c and screen.app.suggestions.is_empty()
}

test "the screen doesn't point to c once a whole pair has been read" {
  var screen = screen_of(three_samples, short_run)
  screen.receive([(w4, 1)])
  lines = screen.after(each("", "c"))
  expect mentions(lines, "include 3 candidates") and mentions(lines, "press e")
  expect not mentions(lines, "fewer letters")
}

test "it points to c just when samples are empty, nothing is suggested and c opens a preview" {
  oat = each(w1, "AACCGTC+CTGAAG")
  rye = each(w2, "GATC+TCAG", "TCAG+GATC", "GATCCAT+TCAGGA", "AACCGTGG+CTGAAGTC")
  var screen = screen_of([("Oat", oat), ("Rye", rye)], short_run[..each(0..3)])
  lines = screen.after("")
  is_unexplained = lines[2].contains(" empty") and screen.app.suggestions.is_empty()
  expect lines.has(points_to_c[1]) == (is_unexplained and mentions(screen.after("c"), "Preview."))
}

test "it stops pointing to c once the tags are cut, and points again if that's undone" {
  var screen = screen_of(three_samples, short_run[..2])
  _ = screen.after("c")
  expect mentions(screen.after("a"), "They may have failed")
  _ = screen.after("u")
  expect screen.after("a")[20..22] == points_to_c
}

test "the pointer to c and the longest refusal fit at 80 by 24, beside every other message" {
  samples = three_samples[..] + [("Corn", "TGGA+ACCT"), ("Rice", w5)]
  var screen = screen_of(samples, [(s1, 3000), ("TGGACT+ACCTTC", 50)], needing(5000))
  _ = screen.give("Rice", "CTAGACC+GAGTCT")
  screen.app.feed_status = :stopped("the gzip data is damaged")
  pointing = screen.after("a")
  expect pointing[5].starts_with("Oat ") and pointing[16..18] == points_to_c
  expect pointing[18].starts_with("1 sample was not checked") and pointing[20] == "Corn"
  expect pointing[22].starts_with("1 correction applied") and pointing[23].ends_with("q quit")

  screen.receive([("CTAGAC+GAGTCT", 100)])
  refused = screen.after("c")
  expect refused[5].starts_with("Oat ") and refused[18] == "Corn"
  expect refused[20].starts_with("Can't cut: Rice") and refused[21].ends_with("would have none.")
  expect refused[22..] == pointing[22..]
}

test "tags that are listed backward and read short are rewritten and cut, as one correction" {
  var screen = screen_of(backward_samples, short_run[..3])
  lines = screen.after("")
  title = "All 3 samples: reverse-complement the second tag, then cut"
  expect offers_in(lines) == ["{title} +600 reads", "{chance_fit} +300 reads"]
  expect not mentions(lines, "Press c")

  previewed = screen.after("p")
  expect previewed[2].contains("Preview. {title}") and not mentions(previewed, "plate map")
  expect pairs_and_reads(screen.after("as")) == ["{s1} 100", "{s2} 200", "{s3} 300"]
  expect io.read_text("out.csv") == csv_of([("Oat", s1), ("Rye", s2), ("Teff", s3)])

  _ = screen.after("u")
  expect screen.after("a")[1].ends_with("600 (100.0%) unknown")
  expect screen.app.repaired_text() == csv_of(backward_samples)
}

test "c still previews the cut alone when a rewrite with a cut is offered" {
  var screen = screen_of(backward_samples, short_run[..3])
  expect mentions(offers_in(screen.after("")), ", then cut")

  lines = screen.after("c")
  expect lines[2].contains("Preview. All 3 samples: cut the tags")
  expect previewed_pairs(lines, backward_samples)
    == ["AACCGT+GACTTC", "GATCCA+TGTCCT", "CCATTG+GATGTA"]
  expect lines[3].ends_with("600 (100.0%) unknown")
}

test "a rewrite with a cut is unsure if it drops the pair of a sample with three reads" {
  (corn, reads) = ("TGGACT+ACCTTC", each(2, 3))
  var screen =
    screen_of(backward_samples[..] + [("Corn", corn)], short_run[..3] + [(corn, Size(reads))])
  expect screen.app.suggestions.map(each => each.is_unsure()) == [reads == 3]
  expect mentions(screen.after("p"), "It's unsure") == (reads == 3)
}

test "longer reads change the offer of a rewrite with a cut, but not its open preview" {
  var screen = screen_of(backward_samples, short_run[..3])
  _ = screen.after("p")
  screen.receive([("NNNNNNN+N", 1)])
  expect previewed_pairs(screen.after(""), three_samples) == [s1, s2, s3]
  _ = screen.after(escape)
  expect fields_of(screen.after("p"), "Oat")[1] == "AACCGTC+CTGAAG"
}

test "whatever the rewrite, all of its title is shown with the cut at 80 by 24" {
  (rewrite, has_thin_sample) = (each(fixes.all_rewrites()), each(false, true))
  right = [w2, w3, w4, w5]
  listed = right.map(text => mislabeled(text, rewrite))
  seen = right.map(text => "{pair(text).first_letters(6)}")
  var screen = screen_of(
    listed.map(text => ("Oat", text[..])) + [("Pea", "AGTGCA+TTCCAG")],
    reads_of(borrowed(seen), 300) + [("AGTGCA+TTCCAG", Size(3 * Int(has_thin_sample)))],
  )
  screen.app.feed_status = :stopped("the gzip data is damaged")
  title = "All 5 samples: {fixes.Fix.rewrite(rewrite).describe()}, then cut"
  rows = offers_in(screen.after(""))
  marks = if has_thin_sample { " unsure +1,200 reads" } else { " +1,200 reads" }
  expect rows[0].ends_with(marks) and rows.join(" ").replace(marks, "").starts_with(title)

  for keys in ["p", "au"] {
    lines = screen.after(keys)
    expect lines.join(" ").count(title) == 1 and lines[23].starts_with("a apply")
    expect lines.count(line => line.starts_with("Oat ")) == 4
  }
}

test "the table of unassigned tags doesn't leave out the cut" {
  var screen = screen_of(backward_samples, short_run[..3])
  expect screen.after("t")[4] == "{s3} 300 50.0% Teff, if you rewrite the tags, then cut"
}
