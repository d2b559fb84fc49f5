// The list of suggested corrections, and what's said in its place or beside it.
import ./helpers { crossed_plates, csv_of, titles, w1, w2, w3, w4, w5, w6 }

// Oat and Corn have traded their second tags.
const traded_samples: [(Str, Str); 4] = [
  ("Oat", "AACCGTCA+ACCTTCGA"),
  ("Rye", w2),
  ("Teff", w3),
  ("Corn", "TGGACTAG+CTGAAGTC"),
]

const more_trades = "Trades are listed for the best 50 pairs of samples, but more fit."
const w3_other_strand = "CCATTGAC+GATGTACC"

// The names that the warning gives, if there is one.
fn unchecked_names(lines: [Text]) -> Text? {
  at = try lines.find_where(line => line.ends_with("less than a tenth of an even share:"))
  lines[at + 1]
}

test "a correction is suggested, and explains its stray" {
  var screen = screen_of(four_samples, troubled_run, small_plan)
  expect screen.after("").has("Rye: reverse-complement the second tag +300 reads")
  expect screen.after("t")[4]
    == "GATCCA+TCCTGA 300 30.0% Rye, if you reverse-complement the second tag"
}

test "the selection stays on its correction when the list is reordered" {
  var screen = screen_of(four_samples, two_mistakes, small_plan)
  _ = screen.after("\t\x1b[B")
  expect screen.app.suggestions[screen.app.selected_suggestion].title().text
    == "Oat: swap the two tags"

  screen.receive([("CTGATC+AACCGT", 200)])
  expect screen.app.selected_suggestion == 0
  expect screen.app.suggestions[0].title().text == "Oat: swap the two tags"
}

test "the selection stays on the whole sheet's rewrite when a smaller one is listed above it" {
  var screen = screen_with_thin_teff(2)
  expect offers_in(screen.after("")) == ["All 3 samples: swap the two tags +2,000 reads"]
  screen.receive([(w3, 1)])
  expect offers_in(screen.after(""))[0] == "2 samples: swap the two tags +2,000 reads"

  lines = screen.after("p")
  expect lines[2].contains("Preview. All 3 samples: swap the two tags")
  expect lines.join(" ").contains("it drops the pair of 1 sample")
}

test "two samples that have traded a tag are offered a trade of either column" {
  var screen = screen_of(traded_samples, five_wells[..4])
  expect titles(screen.app.suggestions[..2])
    == ["Oat and Corn: trade the first tags", "Oat and Corn: trade the second tags"]

  (keys, column, oat, corn, reads) = each(
    ("", "first", w4, w1, [400, 200, 300, 100]),
    ("\t\x1b[B", "second", w1, w4, [100, 200, 300, 400]),
  )
  expect screen.after(keys).has("Oat and Corn: trade the {column} tags unsure +500 reads")
  lines = screen.after("p")
  expect previewed_reads(lines, traded_samples) == reads.map(count => Int.of(count))
  expect mentions(lines, "check the plate map")

  _ = screen.after("a")
  expect screen.app.repaired_text()
    == csv_of([("Oat", oat), ("Rye", w2), ("Teff", w3), ("Corn", corn)])
}

test "a trade that would only fill one of its samples isn't offered" {
  var screen = screen_of(traded_samples, five_wells[..3])
  expect not mentions(screen.after(""), "trade")
}

test "the screen says when more trades fit than are listed" {
  var screen = Screen { app: crossed_plates() }
  expect screen.after("").has(more_trades)

  var few = screen_of(traded_samples, five_wells[..4])
  expect not few.after("").has(more_trades)
}

test "the line about more trades fits at 80 by 24, beside every other message" {
  var screen = Screen { app: crossed_plates([("Oat", w1), ("Rye", w2)], needing(1)) }
  screen.receive([(w1, 1), (w2, 1)])
  _ = screen.after("p")
  screen.app.feed_status = :stopped("the gzip data is damaged")
  lines = screen.after("a")
  expect lines[4].starts_with("Sample Tags") and lines[5].starts_with("P2 ")
  expect lines[13..17].all(line => line.contains("unsure +")) and lines[17] == more_trades
  expect lines[18].starts_with("2 samples were not checked") and lines[20] == "Oat, Rye"
  expect lines[22].starts_with("1 correction applied") and lines[23].ends_with("q quit")
}

test "it says so if no mistake explains an empty sample" {
  var screen = screen_of(four_samples, [("AACCGT+CTGATC", 500)], small_plan)
  expect mentions(screen.after(""), "No labeling mistake fits the empty samples")
}

test "if nothing is suggested for an empty sample, the screen counts the candidates and points to e" {
  var screen = screen_of(mistyped_samples, noisy_run)
  lines = screen.after("")
  expect lines.has("Teff {t3} 0 0 empty") and screen.app.suggestions.is_empty()
  expect lines[20..22] == [
    "Nothing is suggested, but the unknown pairs include 2 candidates.",
    "Select an empty sample and press e to give it its tags.",
  ]
  expect not mentions(lines, "may have failed")
  expect screen.after("t")[21].starts_with("Press t, select an empty sample and press e")

  // The candidates come to have less than a tenth of an even share.
  screen.receive([(w1, 4000), (w2, 4000)])
  expect mentions(screen.after(""), "include 1 candidate.")
  screen.receive([(w1, 3000), (w2, 3000)])
  expect mentions(screen.after(""), "They may have failed")
}

test "candidates aren't mentioned if no sample is empty" {
  var screen = screen_of(three_samples, five_wells)
  expect screen.after("").has("Nothing to correct so far.")
}

test "the number of candidates fits at 80 by 24, beside every other message" {
  samples = mistyped_samples[..] + [("Corn", w4), ("Rice", "ACGTACGT+TGCATGCA")]
  var screen = screen_of(samples, noisy_run[..] + [(w4, Size(25))], needing(3000))
  _ = screen.give("Rice", w5)
  screen.app.feed_status = :stopped("the gzip data is damaged")
  lines = screen.after("a")
  expect lines[5].starts_with("Teff ") and lines[16].ends_with("include 1 candidate.")
  expect lines[18].starts_with("1 sample was not checked") and lines[20] == "Corn"
  expect lines[22].starts_with("1 correction applied") and lines[23].ends_with("q quit")
}

test "a sample that a low --need makes on track is named as not checked" {
  reads: [(Str, Size); 4] = [(w1, 10_000), (w2, 10_000), (w3_other_strand, 10_000), (w3, 20)]
  var screen = screen_of(three_samples, reads, needing(300))
  lines = screen.after("")
  expect lines.has("Teff {w3} 20 666 on track") and screen.app.suggestions.is_empty()
  expect not mentions(lines, "Nothing to correct so far")
  expect lines[19..22] == [
    "1 sample was not checked for mistakes. A higher --need would check it.",
    `It's "enough" or "on track" with less than a tenth of an even share:`,
    "Teff",
  ]

  var stricter = screen_of(three_samples, reads, needing(5000))
  expect not mentions(stricter.after(""), "not checked")
  expect stricter.after("").has("Teff: reverse-complement the second tag +10,000 reads")
}

test "every sample that looks healthy on less than a tenth of an even share is named" (
  rye: Few,
  teff: Few,
) {
  needed_reads = each(1, 300, 10_000, 100_000)

  // Corn may be healthy, mislabeled or failed, so that there's no offer, one, or an empty sample.
  corn = each(w4, "ACCTTCGA+TGGACTAG", w1)
  reads: [(Str, Size); 5] = [(w1, 400), (w2, rye), (w3, teff), (w3_other_strand, 400), (corn, 400)]
  var screen = screen_of(three_samples[..] + [("Corn", w4)], reads, needing(needed_reads))
  lines = screen.after("")
  names = ["Rye", "Teff"].filter(name => {
    fields = fields_of(lines, name)
    count = fields[2].to_int() else panic("it's a count")
    fields[4] is "enough" | "on" and 10 * count * 4 < 1200 + rye + teff
  })

  for shown in [lines, screen.after("t")] {
    expect (unchecked_names(shown) else "") == names.join(", ")
    expect mentions(shown, "not checked for mistakes") == not names.is_empty()
    if not names.is_empty() {
      expect shown.any(line => line.starts_with("{names.size} sample") and line.contains("--need"))
      expect not mentions(shown, "Nothing to correct")
    }

    // The harm: nearly all of Teff's reads are unknown, and the screen says nothing of it.
    if teff < 30 {
      expect mentions(shown, "Teff: reverse-complement") or names.has("Teff")
    }
  }
}

test "the warning fits at 80 by 24, beside a full list of corrections and every other message" {
  bases = ["AAA", "CCC", "GGG", "TTT"]
  small = List.filled_by(16, at => ("Plant-{at}", "AC{bases[at / 4]}{bases[at % 4]}+CATGCATG"))
  pea = ("Pea", "TTCCAGGT+AGTGCAGA")
  traded = [("Fig", "CTAGACCT+GGTACATC"), ("Yam", "CCATTGAC+GAGTCTAC")]
  samples = traded_samples[..2] + [pea, traded_samples[3]] + traded[..]
  var screen = screen_of(
    samples + small.map(((name, text)) => (name[..], text[..])),
    five_wells[..] + [(w6, Size(900))] + small.map(((_, text)) => (text[..], Size(1))),
    needing(1),
  )
  _ = screen.after("p")
  screen.app.feed_status = :stopped("the gzip data is damaged")
  lines = screen.after("a")
  expect lines[4].starts_with("Sample Tags") and lines[5].starts_with("Oat AACCGTCA+ACCTTCGA 0 0")
  expect lines[14..18].all(line => line.contains("unsure +"))
  expect lines[18..21] == [
    "16 samples were not checked for mistakes. A higher --need would check them.",
    `They're "enough" or "on track" with less than a tenth of an even share:`,
    "Plant-0, Plant-1, Plant-2, Plant-3, Plant-4, Plant-5, Plant-6, Plant-7, …",
  ]
  expect lines[22].starts_with("1 correction applied") and lines[23].ends_with("q quit")
}

test "a name is given if it fits whole" {
  names: List<Text> = ["Oat", "大麦", "Teff"]
  expect names_that_fit(names, 15) == "Oat, 大麦, Teff"
  expect names_that_fit(names, each(12, 14)) == "Oat, 大麦, …"
  expect names_that_fit(names, each(0, 11)) == "Oat, …"
}
