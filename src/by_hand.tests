import ./helpers { pair, sheet_of, w1, w2, w3, w4 }

test "a pair is read in either case, and each tag may be as long as the lab's longest" {
  expect "{read_pair(each("AACCGTCA+C", "aaccgtca+c", "AaCcGtCa+c"), 8)}" == "AACCGTCA+C"
  longest = "{"ACG".repeat(7)}+{"TTA".repeat(7)}"
  expect "{read_pair(longest, 21)}" == longest
}

test "anything else is refused, with the reason" {
  expect read_pair(each("", "q", "AACC", "AACC+", "+AACC", "+"), 8) fails :not_two_tags
  expect read_pair(
    each("AACN+CT", "AA+cn", "AA+CT+G", " AA+CT", "AA+CT ", "AÇ+CT", "AU+CT"),
    8,
  ) fails :bad_letter
  expect read_pair(each("AACCGTCAA+CT", "CT+AACCGTCAA"), 8) fails :too_long(8)
  expect read_pair("{"A".repeat(22)}+CT", 21) fails :too_long(21)
}

test "a new pair changes only its sample, even if it starts like the one that it replaces" {
  entered = each(w4, "GATC+TCAG", w2)
  expect give(sheet_of([w1, w2, w3]), 1, pair(entered)) == sheet_of([w1, entered, w3])
}

test "another sample's pair is exchanged" {
  expect give(sheet_of([w1, w2, w3]), 0, pair(w3)) == sheet_of([w3, w2, w1])
  expect give(sheet_of([w1, w2, w3]), 2, pair(w2)) == sheet_of([w1, w3, w2])
}

test "a pair that only counts as the same as another sample's is refused" {
  before = sheet_of([w1, "GATCC+TCAGG", w3])
  entered = each("GATC+TCAG", w2, "GATCCATG+T", "GATCC+TCAG")
  expect give(before, each(0, 2), pair(entered)) fails :same_as(1)

  // This starts like the sample's own pair too.
  expect give(sheet_of(["AAC+CT", "AAG+CT"]), 0, pair("AA+CT")) fails :same_as(1)
}
