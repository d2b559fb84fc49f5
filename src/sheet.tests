import ./helpers { pair, sheet_of }

test "a read goes to the closest sample, if that's near enough" {
  sheet = sheet_of(["AAAA+CCCC", "GGGG+TTTT"])
  expect sheet.verdict(pair("GGGG+TTTT"), 0) == :assigned(1)
  expect sheet.verdict(pair("AAAT+CCCC"), 1) == :assigned(0)
  expect sheet.verdict(pair("AAAT+CCCC"), 0) == :unknown
  expect sheet.verdict(pair("AAAT+NCCC"), 1) == :unknown
  expect sheet.verdict(pair("AAAT+NCCC"), 2) == :assigned(0)
  expect sheet.verdict(pair("AAAA+TTTT"), 1) == :unknown
}

test "a tie is ambiguous, whichever tags the wrong letters are in" {
  sheet = sheet_of(["AAAA+CCCC", "GGGG+TTTT", "AAAT+CCCG"])
  expect sheet.verdict(pair(each("AAAT+CCCC", "AAAA+CCCG")), 1) == :ambiguous
  expect sheet.verdict(pair("AAAN+CCCN"), 2) == :ambiguous
  expect sheet.verdict(pair("AAAN+CCCN"), 1) == :unknown
}

test "a closer sample wins over two that tie, wherever it's listed" {
  seen = pair("AAAA+CCCC")
  expect sheet_of(["AAAT+CCCC", "AAAG+CCCC", "AAAA+CCCC"]).verdict(seen, 1) == :assigned(2)
  expect sheet_of(["AAAA+CCCC", "AAAT+CCCC", "AAAG+CCCC"]).verdict(seen, 1) == :assigned(0)
}

test "samples may share one tag, but not both" {
  expect sheet_of(["AAAA+CCCC", "AAAA+GGGG", "CCCC+AAAA"]).size() == 3
  expect sheet_of(["AAAA+CCCC", "GGGG+TTTT", each("AAAA+CCCC", "AAAATT+CC")]) fails Clash {
    earlier: 0,
    later: 2,
  }
}

test "tags may differ in length" {
  sheet = sheet_of(["AAAA+CCCC", "GGGGGG+TTTTT"])
  expect sheet.longest_tag() == 6 and sheet.shortest_tag() == 4
  expect sheet.verdict(pair("AAAATC+CCCCGA"), 0) == :assigned(0)
}
