// Studies the commonest unassigned tags for mistakes in the sheet that would explain its empty
// samples. Searches propose new tags for the sheet, and `Study.judge` decides what's offered.
part corrections_unsure

import ./cutting { ReadLengths }
import ./fixes { Column, Direction, Fix, Rewrite, Shift, Trade }
import ./forecast { Plan }
import ./rewrites
import ./run { Stray }
import ./sheet { Sheet, all_fit_in }
import ./shifts
import ./standing { Standing, least_evidence }
import ./tags { Length, Pair, Tag }
import ./tally { Tally }
import ./trades { max_traded_pairs }

pub data Correction {
  fix: Fix,
  // The corrected sheet. Like any Sheet, it can't give two samples the same pair of tags.
  sheet: Sheet,
  changed_rows: List<Size>,
  // The rest is the evidence by which suggestions are ranked, so a cut or a change by hand has
  // none. Those of the changed rows that would have reads.
  supported_rows: List<Size> = [],
  // The common strays that it would assign.
  recovered: List<Stray> = [],
  why_unsure: WhyUnsure = WhyUnsure {},
}

// A correction that the technician asks for, and that no study suggests.
pub fn asked_for(fix: Fix, current: Sheet, take corrected: Sheet) -> Correction {
  claim result.fix == fix and result.sheet == old corrected

  changed_rows = current.rows().filter(row => corrected.pairs[row] != current.pairs[row])
  Correction { fix, sheet: corrected, changed_rows }
}

pub fn Correction.recovered_reads(self) -> Int { @recovered.sum(stray => stray.reads) }

pub spec fn Correction.keeps(self, row: Int, pair: Pair) -> Bool {
  @sheet.pairs.has(pair) and (@is_unsure() or @sheet.pairs.get(row) == pair)
}

pub spec fn Correction.spares(
  self,
  row: Int,
  pair: Pair,
  strays: [Stray],
  mismatches: Size,
) -> Bool {
  @is_unsure() or @sheet.pairs.has(pair) or gives_a_stray_to(@sheet, row, strays, mismatches)
}

spec fn gives_a_stray_to(corrected: Sheet, row: Int, strays: [Stray], mismatches: Size) -> Bool {
  any stray in strays {
    corrected.verdict(stray.pair, mismatches) is :assigned(to) and to == row
  }
}

// A rewrite with a cut gives each row of `current` its rewritten tags, cut to `lengths`.
pub spec fn Correction.cuts_as_named(self, current: Sheet, lengths: ReadLengths) -> Bool {
  if @fix is :rewrite_and_cut(rewrite) {
    cutting.is_cut(current.pairs.map(pair => rewrite.apply(pair)), lengths, @sheet.pairs)
      and every pair in @sheet.pairs {
        pair.first.size() <= lengths.first and pair.second.size() <= lengths.second
      }
  }
}

// No tag that a rewrite with a cut gives has lost a letter at a place that `seen` reaches.
pub spec fn Correction.keeps_letters_of(self, seen: Pair, current: Sheet) -> Bool {
  if @fix is :rewrite_and_cut(rewrite) {
    @sheet.pairs.size == current.pairs.size and every row, listed in current.pairs {
      @sheet.pairs[row].first.only_lacks_unread_end(rewrite.apply(listed).first, seen.first)
        and @sheet.pairs[row].second.only_lacks_unread_end(
          rewrite.apply(listed).second,
          seen.second,
        )
    }
  }
}

pub proof fn a_cut_keeps_read_letters(
  offered: Correction,
  current: Sheet,
  lengths: ReadLengths,
  seen: Pair,
) {
  require offered.cuts_as_named(current, lengths)
  require seen.first.size() <= lengths.first, seen.second.size() <= lengths.second
  claim offered.keeps_letters_of(seen, current)
}

// The rows that its fix doesn't cover keep the tags that they have in `current`.
pub spec fn Correction.leaves_other_rows(self, current: Sheet) -> Bool {
  every row, pair in current.pairs { @fix.covers(row) or @sheet.pairs.get(row) == pair }
}

// Finds a sample that has reads by `counts`, and whose pair this wouldn't keep. There's none when
// a correction is suggested, but reads go on arriving.
pub fn Correction.harmed_row(self, current: Sheet, counts: Tally, plan: Plan) -> Size? {
  require counts.by_sample.size == current.size(), @sheet.size() == current.size()
  claim (result is none) == every row, pair in current.pairs {
    if plan.has_reads(counts.by_sample[row], counts.total, current.size()) { @keeps(row, pair) }
  }

  claim if result is some(row) {
    row < current.size()
      and plan.has_reads(counts.by_sample[row], counts.total, current.size())
      and not @keeps(row, current.pairs[row])
  }

  listed = Set.of(@sheet.pairs)
  for row, pair in current.pairs {
    is_kept = @sheet.pairs[row] == pair or (@is_unsure() and listed.has(pair))
    if not is_kept and plan.has_reads(counts.by_sample[row], counts.total, current.size()) {
      return row
    }
  }

  none
}

pub data Title {
  // Such as "Rye: swap the two tags".
  text: Text,
  // Such as "swap the two tags", for a narrow column.
  brief_steps: Text,
  may_be_truncated: Bool,
}

pub fn Correction.title(self) -> Title {
  samples = match @changed_rows {
    [row] => @sheet.names[row]
    [upper, lower] if @fix is :trade(_) => "{@sheet.names[upper]} and {@sheet.names[lower]}"
    _ if @changed_rows.size == @sheet.size() => "All {@changed_rows.size} samples"
    else => "{@changed_rows.size} samples"
  }

  steps = @fix.describe()
  text = "{samples}: {steps}"

  // A rewrite with a cut has a long title, and the cut comes last, where truncating would hide it.
  if @fix is :rewrite_and_cut(_) {
    Title { text, brief_steps: "rewrite the tags, then cut", may_be_truncated: false }
  } else {
    Title { text, brief_steps: steps, may_be_truncated: true }
  }
}

pub type Study {
  pub readonly sheet: Sheet,
  pub readonly mismatches: Size,
  pub readonly standing: Standing,
  // Only those that could help to fill a sample.
  pub readonly strays: List<Stray>,
}

pub fn Study.new(
  current: Sheet,
  counts: Tally,
  strays: [Stray],
  mismatches: Size,
  plan: Plan,
) -> Study {
  standing = Standing.new(current, counts, plan)
  common = evidence(strays, current.shortest_tag(), standing)
  Study { sheet: current, mismatches, standing, strays: common }
}

// The reads of a sample with a short tag are spread over several strays if the letters after it
// vary. So strays that only differ past `shortest_tag` are added up.
fn evidence(strays: [Stray], shortest_tag: Length, standing: Standing) -> List<Stray> {
  claim every stray in result { strays.has(stray) }

  // An ambiguous read is a slight misreading of a listed pair, and so no sign of a mistake.
  unknown = strays.filter(stray => not stray.is_ambiguous)
  var reads_by_start = Map<Pair, Size>()
  for stray in unknown {
    reads_by_start.get_or_insert(stray.pair.first_letters(shortest_tag), 0) += stray.reads
  }

  unknown.filter(
    stray => standing.would_fill(reads_by_start[stray.pair.first_letters(shortest_tag)])
  )
}

// What `suggest` promises of each correction.
pub spec fn Study.allows(self, correction: Correction) -> Bool {
  correction.sheet.names == @sheet.names
    and all_fit_in(correction.sheet.pairs, @sheet.longest_tag())
    and correction.leaves_other_rows(@sheet)
    and every row, pair in @sheet.pairs {
      (if @standing.has_reads(pair) { correction.keeps(row, pair) })
        and if @standing.reads.get(row) is some(reads) and reads >= least_evidence {
          correction.spares(row, pair, @strays, @mismatches)
        }
    }
}

pub fn Study.is_empty(self, row: Size) -> Bool { not @standing.has_reads(@sheet.pairs[row]) }

// True if the strays that are near `pair` are enough to fill a sample.
pub fn Study.is_in_strays(self, pair: Pair) -> Bool {
  @standing.would_fill(@reads_near(@strays, pair))
}

pub fn Study.reads_near(self, strays: [Stray], pair: Pair) -> Size {
  near = strays.filter(stray => pair.distance(stray.pair) <= @mismatches)
  near.sum(stray => stray.reads)
}

// Makes a correction of the proposed `pairs`, unless they'd do harm or the reads don't bear them
// out.
pub fn Study.judge(self, fix: Fix, pairs: [Pair]) -> Correction? {
  proved require all_fit_in(pairs, @sheet.longest_tag())
  proved require pairs.size == @sheet.size() and fix is not :cut
  proved require every row, pair in @sheet.pairs { fix.covers(row) or pairs[row] == pair }
  claim if result is some(correction) {
    @allows(correction) and correction.fix == fix and correction.sheet.pairs == pairs
  }

  // A sample that has reads shows that its pair is in the run, so the pair has to stay.
  listed = Set.of(pairs)
  if not listed.has_all(@standing.pairs_with_reads) { return none }
  corrected = try @sheet.with_pairs(pairs)

  var changed_rows = List<Size>()
  for row, pair in pairs {
    invariant every done in 0..row { pairs[done] == @sheet.pairs[done] or changed_rows.has(done) }

    if pair != @sheet.pairs[row] { changed_rows.push(row) }
  }

  (recovered, filled) = @recovery(corrected, changed_rows.map(row => pairs[row]))

  // Some samples may simply have failed, but most of those that change must end up with reads.
  supported_rows = changed_rows.filter(row => filled.has(row) or @standing.has_reads(pairs[row]))
  if filled.is_empty() or 2 * supported_rows.size <= changed_rows.size { return none }

  correction = Correction { fix, sheet: corrected, changed_rows, supported_rows, recovered }
  why_unsure = correction.count_pairs_at_risk(@sheet, @standing, row => filled.has(row))
  Correction { ..correction, why_unsure }
}

// The strays that `corrected` would assign, and the rows that they'd fill. `new_pairs` has all of
// its pairs that aren't listed now.
pub fn Study.recovery(self, corrected: Sheet, new_pairs: [Pair]) -> (List<Stray>, Set<Size>) {
  claim every row in result.1 { gives_a_stray_to(corrected, row, @strays, @mismatches) }

  var recovered = List<Stray>(), gains = Map<Size, Size>()
  for stray in @strays {
    invariant every row, _ in gains { gives_a_stray_to(corrected, row, @strays, @mismatches) }

    // A stray is too far from every listed pair, so only a new one can take it.
    if new_pairs.all(pair => pair.distance(stray.pair) > @mismatches) { continue }
    if corrected.verdict(stray.pair, @mismatches) is :assigned(row) {
      recovered.push(stray)
      if not @standing.has_reads(corrected.pairs[row]) {
        gains.get_or_insert(row, 0) += stray.reads
      }
    }
  }

  filled = gains.filter_map((row, reads) => if @standing.would_fill(reads) { row } else { none })
  (recovered, Set.of(filled))
}
