import ./helpers { pair, run_of, sheet_of, w1, w2, w3, w4, w5 }

test "a pair is read in either case, and each tag may be as long as the lab's longest" {
  expect "{read_pair(each("AACCGTCA+C", "aaccgtca+c", "AaCcGtCa+c"), 8)}" == "AACCGTCA+C"
  longest = "{"ACG".repeat(7)}+{"TTA".repeat(7)}"
  expect "{read_pair(longest, 21)}" == longest
}

test "anything else is refused, with the reason" {
  expect read_pair(each("", "q", "AACC", "AACC+", "+AACC", "+"), 8) fails :not_two_tags
  expect read_pair(
    each("AACN+CT", "AA+cn", "AA+CT+G", " AA+CT", "AA+CT ", "AÇ+CT", "AU+CT"),
    8,
  ) fails :bad_letter
  expect read_pair(each("AACCGTCAA+CT", "CT+AACCGTCAA"), 8) fails :too_long(8)
  expect read_pair("{"A".repeat(22)}+CT", 21) fails :too_long(21)
}

test "a new pair changes only its sample, even if it starts like the one that it replaces" {
  entered = each(w4, "GATC+TCAG", w2)
  expect give(sheet_of([w1, w2, w3]), 1, pair(entered)) == sheet_of([w1, entered, w3])
}

test "another sample's pair is exchanged" {
  expect give(sheet_of([w1, w2, w3]), 0, pair(w3)) == sheet_of([w3, w2, w1])
  expect give(sheet_of([w1, w2, w3]), 2, pair(w2)) == sheet_of([w1, w3, w2])
}

test "a pair that only counts as the same as another sample's is refused" {
  before = sheet_of([w1, "GATCC+TCAGG", w3])
  entered = each("GATC+TCAG", w2, "GATCCATG+T", "GATCC+TCAG")
  expect give(before, each(0, 2), pair(entered)) fails :same_as(1)

  // This starts like the sample's own pair too.
  expect give(sheet_of(["AAC+CT", "AAG+CT"]), 0, pair("AA+CT")) fails :same_as(1)
}

fn candidates_after(listed: [Str], reads: [(Str, Size)]) -> List<Text> {
  sorted = run_of(listed, reads)
  candidates(sorted.commonest_strays(100), sorted.current.tally).map(stray => "{stray.pair}")
}

test "a candidate has at least 3 reads, and a tenth of an even share" {
  expect candidates_after([w1, w2], [(w3, 3), (w4, 2)]) == [w3]
  expect candidates_after([w1, w2], [(w1, 181), (w3, 10), (w4, 9)]) == [w3]
  expect candidates_after([w1, w2], [(w1, 182), (w3, 10), (w4, 9)]) == []
}

test "a candidate is unknown, and has no N, no absent tag and no tag of one letter" {
  stray = each(
    "AACCGTCC+CTGAAGTC",  // This is as close to one sample as to the other.
    "CCATTGAN+GGTACATC",
    "CCATTGAC+NGTACATC",
    "CCATTGAC+",
    "+GGTACATC",
    "+",
    "GGGGGGGG+GGTACATC",
    "CCATTGAC+AAAA",
  )
  expect candidates_after([w1, "AACCGTCG+CTGAAGTC"], [(stray, 100), (w5, 100)]) == [w5]
}

fn strays_of(reads: [(Str, Size)]) -> List<Stray> {
  reads.map(((text, count)) => Stray { pair: pair(text), reads: count, is_ambiguous: false })
}

test "the editor lists five: the nearest, then the commonest, then alphabetically" {
  found = strays_of([
    ("TTTA+CCCC", 900),
    ("AATT+CCCC", 10),
    ("AAGG+CCCC", 10),
    ("ATTT+CCCC", 30),
    ("AAGT+CCCC", 20),
    ("AACG+CCCC", 10),
    ("GTGT+ACAC", 999),
  ])
  editor = Editor.new(sheet_of([w1, "AAAA+CCCC"]), 1, found, 1)
  expect editor.choices.map(choice => "{choice.pair} {choice.reads} {choice.distance}")
    == ["AAGT+CCCC 20 2", "AACG+CCCC 10 2", "AAGG+CCCC 10 2", "AATT+CCCC 10 2", "TTTA+CCCC 900 3"]
}

test "it leaves out what the pending sheet assigns, even with a wrong letter, and still lists five" {
  others = List.filled_by(5, at => "{helpers.distant_tag(at)}+TTGGCCAA")
  found = strays_of([(w3, 500), ("CCATTGAC+GGTACATT", 50)])
    + strays_of(others.map(text => (text[..], Size(9))))
  editor = Editor.new(sheet_of([w3, w1]), each(0, 1), found, 1)
  expect editor.choices.map(choice => "{choice.pair}").sorted() == others.sorted()
}
