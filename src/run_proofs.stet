// Why counting each distinct pair once gives what sorting every read by itself would.
part of run

spec fn count_by_pair(
  verdict: Verdict,
  pairs: [Pair],
  reads: [Size],
  sheet: Sheet,
  mismatches: Size,
) -> Int {
  reads_with(verdict, pairs.map(pair => sheet.verdict(pair, mismatches)), reads)
}

// Under any sheet, the census gives the same counts as the reads themselves.
spec fn stands_for(census: Census, reads: [Pair], mismatches: Size) -> Bool {
  every sheet: Sheet {
    every verdict: Verdict {
      count_by_pair(verdict, census.keys(), census.values(), sheet, mismatches)
        == count_one_by_one(verdict, reads, sheet, mismatches)
    }
  }
}

proof fn census_counts_the_read(
  verdict: Verdict,
  before: Census,
  after: Census,
  changed: Size,
  sheet: Sheet,
  mismatches: Size,
) {
  require is_one_read_on(before, after, changed)
  claim count_by_pair(verdict, after.keys(), after.values(), sheet, mismatches)
    == count_by_pair(verdict, before.keys(), before.values(), sheet, mismatches)
      + Int(sheet.verdict(after.keys()[changed], mismatches) == verdict)

  one_more_read(
    verdict,
    before.keys().map(pair => sheet.verdict(pair, mismatches)),
    before.values(),
    after.values(),
    changed,
  )
}

proof fn census_keeps_up(
  before: Census,
  after: Census,
  changed: Size,
  reads: [Pair],
  seen: Pair,
  mismatches: Size,
) {
  require stands_for(before, reads, mismatches)
  require is_one_read_on(before, after, changed), after.keys()[changed] == seen
  claim stands_for(after, reads + [seen], mismatches)

  prove every sheet: Sheet {
    every verdict: Verdict {
      count_by_pair(verdict, after.keys(), after.values(), sheet, mismatches)
        == count_one_by_one(verdict, reads + [seen], sheet, mismatches)
    }
  } by {
    census_counts_the_read(verdict, before, after, changed, sheet, mismatches)
  }
}

// Each count, in a finished preview too, is what its sheet gives when the reads are sorted singly.
pub proof fn counts_are_those_of_the_reads(run: Run, verdict: Verdict) {
  claim run.current.tally.reads(verdict)
    == count_one_by_one(verdict, run.reads, run.current.sheet, run.mismatches)
  claim if run.is_preview_ready() and run.preview is some(other) {
    other.tally.reads(verdict) == count_one_by_one(verdict, run.reads, other.sheet, run.mismatches)
  }

  prove run.current.verdicts
    == run.census.keys().map(pair => run.current.sheet.verdict(pair, run.mismatches))

  if run.is_preview_ready() and run.preview is some(other) {
    prove other.verdicts == run.census.keys().map(pair => other.sheet.verdict(pair, run.mismatches))
  }
}
