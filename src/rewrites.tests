import ./helpers {
  app_of, backward_samples, borrowed, chance_fit, reads_of, rewritten, run_of, s3, sheet_of,
  short_run, swapped, titles, w1, w2, w3, w3_swapped, w4, w5, w6,
}
import ./offers { library, library_with, offered, offers_for }

test "each slip in one sample's tags is named and undone" {
  (listed, words) = each(
    ("TCAGGACT+GATCCAGT", "swap the two tags"),
    ("GATCCAGT+AGTCCTGA", "reverse-complement the second tag"),
    ("ACTGGATC+TCAGGACT", "reverse-complement the first tag"),
    ("ACTGGATC+AGTCCTGA", "reverse-complement both tags"),
    ("TGACCTAG+TCAGGACT", "reverse the first tag"),
    ("CTAGGTCA+TCAGGACT", "complement the first tag"),
    ("TCAGGACT+ACTGGATC", "reverse-complement the second tag, then swap the two tags"),
  )
  found = offered(library_with([(1, listed)]), library)
  expect titles(found) == ["S2: {words}"]
  expect found[0].sheet == sheet_of(library) and found[0].recovered_reads() == 100
}

test "any rewrite of the whole sheet is undone, even for a sample that failed" {
  rewrite = each(fixes.all_rewrites())
  listed = library.map(text => rewritten(text, rewrite))
  found = offered(borrowed(listed), library[..5])
  expect found.size == 1 and found[0].sheet == sheet_of(library)
}

test "a whole sheet is only rewritten if that leaves more than half of its samples with reads" {
  listed = library.map(text => swapped(text))
  expect titles(offered(borrowed(listed), library[..4])) == ["All 6 samples: swap the two tags"]
  expect titles(offered(borrowed(listed), library[..3])) == ["3 samples: swap the two tags"]
}

test "a whole sheet isn't rewritten at the cost of one sample that has reads" {
  listed = library.map(text => swapped(text))
  expect titles(offered(borrowed(listed), library[..5] + [listed[5][..]]))
    == ["5 samples: swap the two tags"]
}

test "a rewrite isn't offered if it would give two samples the same pair" {
  // Swapped, S1 would be one letter from the stray, but would match every read of S2, which failed.
  listed = ["AACCGTCA+CTGATCGT", "CTGATCGTA+AACCGTCA", library[2]]
  expect offered(listed, ["CTGATCGTC+AACCGTCC", library[2]]) == []
  expect offered([listed[0], library[2]], ["CTGATCGTC+AACCGTCC", library[2]]).size == 1
}

test "a mislabeled sample's few chance reads don't make the rewrite that fills it unsure" {
  listed = library.map(text => swapped(text))
  reads = reads_of(library[..5], 100) + [(listed[0][..], Size(5))]
  found = offers_for(run_of(borrowed(listed), reads)).listed
  expect titles(found) == ["All 6 samples: swap the two tags"] and not found[0].is_unsure()
}

test "a sample isn't taken to be filled by reads that are closer to another" {
  // Swapped, S4 would be one letter from the reads that S1 would get.
  thin = "CTGATCGA+AACCGTCA"
  wrong = library[..3].map(text => swapped(text))
  reads = reads_of(library[..3], 100) + [(thin, Size(5))]
  found = offers_for(run_of(borrowed(wrong) + [thin], reads)).listed
  expect found.map(each => (each.title().text, each.is_unsure()))
    == [("3 samples: swap the two tags", false), ("All 4 samples: swap the two tags", true)]
}

test "a rewrite is only offered with a cut if that fills more samples than either step alone" {
  // The cut alone fills both, and so does swapping them first.
  mirrored = [("Oat", w3), ("Rye", w3_swapped)]
  expect titles(app_of(mirrored, [(s3, 100), ("GGTACA+CCATTG", 200)]).suggestions) == []

  // The rewrite alone fills all three, which lack just one letter.
  one_short = [w1, w2, w3].map(text => (text[..16], Size(100)))
  expect titles(app_of(backward_samples, one_short).suggestions)
    == ["All 3 samples: reverse-complement the second tag", chance_fit]
}

test "a rewrite with a cut has to pass every correction's checks" {
  cases: List<(List<(Str, Str)>, List<(Str, Size)>)> = [
    // Most samples would be left empty.
    ([("Corn", w4), ("Rice", w5), ("Pea", w6)], short_run[..3]),
    // Corn would get Rye's pair.
    ([("Corn", "GATCCACC+AATCCTGA")], short_run[..3]),
    // Corn has reads, and would lose its pair.
    ([("Corn", "TGGACT+ACCTTC")], short_run[..3] + [("TGGACT+ACCTTC", Size(100))]),
    // No second tag would have a letter left.
    ([], [("AACCGT+", 100), ("GATCCA+", 100), ("CCATTG+", 100)]),
    // A read has had all of the second tag's letters.
    ([], short_run[..3] + [("N+NNNNNNNN", Size(1))]),
  ]
  (others, reads) = cases[each(0..cases.size)]
  found = app_of(backward_samples[..] + others, reads).suggestions
  expect not titles(found).any(title => title.contains("cut"))
}

test "a rewrite that's offered without a cut stays listed beside the one with it" {
  samples = backward_samples[..2] + [("Teff", "CCATTG+TGTACC")]
  expect titles(app_of(samples, short_run[..3]).suggestions) == [
    "All 3 samples: reverse-complement the second tag, then cut",
    "Teff: reverse-complement the second tag",
    chance_fit,
  ]
}
