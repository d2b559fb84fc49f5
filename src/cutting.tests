import ./helpers { pair, reads_of, run_of, sheet_of, usual_plan, w1, w2, w3 }

// The cut sheet, after 100 reads of each of `reads`.
fn cut_after(listed: [Str], reads: [Str], mismatches: Size = 1) -> Sheet {
  sorted = run_of(listed, reads_of(reads, 100), mismatches)
  var lengths = ReadLengths {}
  for text in reads { lengths.include(pair(text)) }
  cut_tags(sorted.current.sheet, lengths, sorted.current.tally, usual_plan).sheet
}

test "each column is cut to the most letters that any read has had there, counting an N" {
  reads = each(["TTTTTN+NNN", "+", "TT+TT"], ["TT+TTT", "TTTTTT+T", "+"])
  expect cut_after([w1, w2], reads) == sheet_of(["AACCGT+CTG", "GATCCA+TCA"])
}

test "a tag that's no longer than was read stays as it is" {
  expect cut_after([w1, "GATC+TCAGGA", "CCATTGA+GG"], ["TTTTTT+TTTTTT"])
    == sheet_of(["AACCGT+CTGAAG", "GATC+TCAGGA", "CCATTG+GG"])
  expect cut_after([w1, w2], ["{"T".repeat(30)}+T"]) == sheet_of(["AACCGTCA+C", "GATCCATG+T"])
}

test "there's nothing to cut once each column has had a read as long as its tags" {
  expect cut_after(
    [w1, w2],
    each([w3, "TT+TT"], ["TTTTTTTT+T", "T+TTTTTTTTT"]),
  ) fails :nothing_to_cut
}

test "a tag is never cut to nothing" {
  expect cut_after([w1], []) fails :no_first_letters
  expect cut_after([w1], [each("+", "+CTGAAG")]) fails :no_first_letters
  expect cut_after([w1], ["AACCGT+"]) fails :no_second_letters
}

test "samples that only differ in unread letters aren't given the same pair" {
  alike = each("AACCGTGG+CTGAAGTC", "AACCGTGG+CTGA")
  expect cut_after([w2, w1, w3, alike], ["TTTTTT+TTTTTT"]) fails :same_pair(Clash {
    earlier: 1,
    later: 3,
  })
}

test "the pair of a sample that has reads isn't cut" {
  one_short = "GATCCATG+TCAGGAC"
  expect cut_after([w1, w2], [one_short]) fails :has_reads(1)
  expect cut_after([w1, w2], [one_short], mismatches: 0)
    == sheet_of(["AACCGTCA+CTGAAGT", one_short])
}
