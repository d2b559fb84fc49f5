// The reads of a run so far, and how a sheet sorts them.
part run_proofs

import ./sheet { Sheet, Verdict }
import ./tags { Pair }
import ./tally { Tally }

// How many reads had each pair of tags, in the order in which the pairs first came.
type Census = Map<Pair, Size>

// One sheet's verdicts on the first pairs of a census, and the tally of their reads.
pub type Sorting {
  pub readonly sheet: Sheet,
  pub readonly tally: Tally,
  verdicts: List<Verdict> = [],
}

fn Sorting.new(take sheet: Sheet) -> Sorting { Sorting { tally: Tally.new(sheet.size()), sheet } }

spec fn reads_with(verdict: Verdict, verdicts: [Verdict], reads: [Size]) -> Int {
  range_list(0, verdicts.size)
    .sum(at => if verdicts[at] == verdict { reads.get(at) else 0 } else { 0 })
}

// One more read of a pair adds one to the reads with that pair's verdict, if it has one yet.
proof fn one_more_read(
  verdict: Verdict,
  verdicts: [Verdict],
  before: [Size],
  after: [Size],
  changed: Size,
) {
  require verdicts.size <= before.size <= after.size
  require every at in 0..verdicts.size { after[at] == before[at] + Int(at == changed) }
  claim reads_with(verdict, verdicts, after)
    == reads_with(verdict, verdicts, before) + Int(verdicts.get(changed) == verdict)

  if changed < verdicts.size {
    sum_differs_at(
      range_list(0, verdicts.size),
      changed,
      at => if verdicts[at] == verdict { before.get(at) else 0 } else { 0 },
      at => if verdicts[at] == verdict { after.get(at) else 0 } else { 0 },
    )
  }
}

// Each verdict is the sheet's, and each count is of just the reads that have that verdict.
spec fn Sorting.is_true_to(self, census: Census, mismatches: Size) -> Bool {
  @verdicts.size <= census.size
    and @tally.by_sample.size == @sheet.pairs.size
    and @tally.total == census.values()[..@verdicts.size].sum()
    and (every at, verdict in @verdicts {
      verdict == @sheet.verdict(census.key_at(at), mismatches)
    })
    and (every verdict: Verdict {
      @tally.reads(verdict) == reads_with(verdict, @verdicts, census.values())
    })
}

// Sorts up to `limit` of the pairs that have no verdict yet.
fn Sorting.catch_up(edit self, census: Census, mismatches: Size, limit: Size) {
  proved require @is_true_to(census, mismatches)
  claim @is_true_to(census, mismatches) and @sheet == old @sheet
  claim @verdicts.size == min(old @verdicts.size + limit, census.size)

  for at in @verdicts.size..min(@verdicts.size + limit, census.size) {
    invariant @is_true_to(census, mismatches) and @verdicts.size == at and @sheet == old @sheet

    verdict = @sheet.verdict(census.key_at(at), mismatches)
    @verdicts.push(verdict)
    @tally.add(verdict, census.value_at(at))
  }
}

// Counts the read that has just been added to the census's pair `changed`. If that's a pair that
// this sorting has yet to reach, `catch_up` counts it then.
fn Sorting.count_read(
  edit self,
  changed: Size,
  census: Census,
  mismatches: Size,
  before: ProofOnly<Census>,
) {
  proved require @is_true_to(before, mismatches) and is_one_read_on(before, census, changed)
  claim @is_true_to(census, mismatches) and @sheet == old @sheet
  claim if old @verdicts.size == before.size { @verdicts.size == census.size }

  prove every verdict: Verdict {
    reads_with(verdict, @verdicts, census.values())
      == reads_with(verdict, @verdicts, before.values()) + Int(@verdicts.get(changed) == verdict)
  } by {
    one_more_read(verdict, @verdicts, before.values(), census.values(), changed)
  }

  if @verdicts.get(changed) is some(verdict) { @tally.add(verdict, 1) }
  @catch_up(census, mismatches, limit: 1)
}

spec fn is_one_read_on(before: Census, after: Census, changed: Size) -> Bool {
  if changed < before.size {
    after.keys() == before.keys()
      and after.values() == before.values().with_item_at(changed, before.values()[changed] + 1)
  } else {
    changed == before.size
      and after.size == changed + 1
      and after.keys()[..changed] == before.keys()
      and after.values() == before.values() + [1]
  }
}

// How many of `reads` get this verdict when each is sorted by itself.
pub spec fn count_one_by_one(
  verdict: Verdict,
  reads: [Pair],
  sheet: Sheet,
  mismatches: Size,
) -> Int {
  reads.count(seen => sheet.verdict(seen, mismatches) == verdict)
}

pub type Run {
  pub readonly mismatches: Size,
  pub readonly current: Sorting,
  // Another sheet's sorting of the same reads, which may still be catching up.
  pub readonly preview: Sorting? = none,
  census: Census = Map(),
  // Every read so far.
  pub readonly reads: ProofOnly<List<Pair>> = proof_only([]),
}
  claim stands_for(@census, @reads, @mismatches) and @current.tally.total == @reads.size
  claim @current.is_true_to(@census, @mismatches) and @current.verdicts.size == @census.size
  claim if @preview is some(other) { other.is_true_to(@census, @mismatches) }

pub fn Run.new(take sheet: Sheet, mismatches: Size) -> Run {
  claim result.total() == 0 and result.census.is_empty()

  Run { mismatches, current: Sorting.new(sheet) }
}

pub fn Run.total(self) -> Size { @current.tally.total }

pub fn Run.add_read(edit self, seen: Pair) {
  // The read is counted once, under its own tags.
  claim @total() == (old self).total() + 1 and @reads == old @reads + [seen]
  claim @census.get(seen) == ((old @census).get(seen) else 0) + 1
  claim every other: Pair {
    other == seen or @census.get(other) == (old @census).get(other)
  }

  claim @current.sheet == old @current.sheet and @mismatches == old @mismatches
  claim @preview?.sheet == old @preview?.sheet

  at = @census.position_or_insert(seen, 0)
  @census.value_at(at) += 1
  proof census_keeps_up(old @census, @census, at, @reads, seen, @mismatches)
  @reads = proof_only(@reads + [seen])
  @current.count_read(at, @census, @mismatches, proof_only(old @census))
  if edit @preview is some(other) {
    other.count_read(at, @census, @mismatches, proof_only(old @census))
  }
}

// Starts sorting the reads by `sheet` as well. Call `continue_preview` until it's ready.
pub fn Run.start_preview(edit self, take sheet: Sheet) {
  claim @preview?.sheet == old sheet
  claim identical(self, Run { ..old self, preview: @preview })

  @preview = Sorting.new(sheet)
}

// Sorts up to `limit` more pairs for the preview.
pub fn Run.continue_preview(edit self, limit: Size) {
  claim @preview?.sheet == old @preview?.sheet
  claim identical(self, Run { ..old self, preview: @preview })

  if edit @preview is some(other) { other.catch_up(@census, @mismatches, limit) }
}

pub fn Run.is_preview_ready(self) -> Bool {
  claim if result { @preview?.tally.total == @total() }

  @preview is some(other) and other.verdicts.size == @census.size
}

// How many pairs the preview has sorted, and how many there are.
pub fn Run.preview_progress(self) -> (Size, Size) { (@preview?.verdicts.size else 0, @census.size) }

pub fn Run.cancel_preview(edit self) {
  claim identical(self, Run { ..old self, preview: none })

  @preview = none
}

// The previewed sheet and its counts become the current ones.
pub fn Run.adopt_preview(edit self) {
  require @is_preview_ready()
  claim @current == old @preview and @preview is none
  claim @total() == (old self).total() and identical(@census, old @census)

  @current = @preview.take() else panic("it's ready")
}

// A pair of tags whose reads went to no sample.
pub data Stray { pair: Pair, reads: Size, is_ambiguous: Bool }

// Returns up to `limit` strays, the commonest first, and those that tie in the order they came.
pub fn Run.commonest_strays(self, limit: Size) -> List<Stray> {
  // There can be millions, so the list is trimmed as it goes, and `bar` is the count to beat.
  var strays = List<Stray>(), bar: Size = 0
  for at, verdict in @current.verdicts {
    reads = @census.value_at(at)
    if reads <= bar or verdict is :assigned(_) { continue }

    strays.push(Stray { pair: @census.key_at(at), reads, is_ambiguous: verdict is :ambiguous })
    if strays.size > 2 * limit {
      strays.sort_by_int(stray => -stray.reads)
      bar = strays[limit].reads
      strays.truncate(limit)
    }
  }

  strays.sort_by_int(stray => -stray.reads)
  strays.truncate(limit)
  strays
}
