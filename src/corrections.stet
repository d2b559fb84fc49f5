// A change to the sheet's tags: what it gives, whom it would harm, and what it's called.
part corrections_unsure

import ./fixes { Fix }
import ./forecast { Plan }
import ./run { Sorting, Stray }
import ./sheet { Sheet }
import ./standing { Standing, least_evidence }
import ./tags { Pair }
import ./tally { Tally }

pub data Correction {
  fix: Fix,
  // The corrected sheet. Like any Sheet, it can't give two samples the same pair of tags.
  sheet: Sheet,
  changed_rows: List<Size>,
  // The rest is the evidence by which suggestions are ranked, so a cut or a change by hand has
  // none. Those of the changed rows that would have reads.
  supported_rows: List<Size> = [],
  // The common strays that it would assign.
  recovered: List<Stray> = [],
  why_unsure: WhyUnsure = WhyUnsure {},
}

// A correction that the technician asks for, and that no study suggests.
pub fn asked_for(fix: Fix, current: Sheet, take corrected: Sheet) -> Correction {
  claim result.fix == fix and result.sheet == old corrected

  changed_rows = current.rows().filter(row => corrected.pairs[row] != current.pairs[row])
  Correction { fix, sheet: corrected, changed_rows }
}

pub fn Correction.recovered_reads(self) -> Int { @recovered.sum(stray => stray.reads) }

pub spec fn Correction.keeps(self, row: Int, pair: Pair) -> Bool {
  @sheet.pairs.has(pair) and (@is_unsure() or @sheet.pairs.get(row) == pair)
}

// The rows that its fix doesn't cover keep the tags that they have in `current`.
pub spec fn Correction.leaves_other_rows(self, current: Sheet) -> Bool {
  every row, pair in current.pairs { @fix.covers(row) or @sheet.pairs.get(row) == pair }
}

// Finds a sample that has reads by `counts`, and whose pair this wouldn't keep. There's none when
// a correction is suggested, but reads go on arriving.
pub fn Correction.harmed_row(self, current: Sheet, counts: Tally, plan: Plan) -> Size? {
  require counts.by_sample.size == current.size(), @sheet.size() == current.size()
  claim (result is none) == every row, pair in current.pairs {
    if plan.has_reads(counts.by_sample[row], counts.total, current.size()) { @keeps(row, pair) }
  }

  claim if result is some(row) {
    row < current.size()
      and plan.has_reads(counts.by_sample[row], counts.total, current.size())
      and not @keeps(row, current.pairs[row])
  }

  listed = Set.of(@sheet.pairs)
  for row, pair in current.pairs {
    is_kept = @sheet.pairs[row] == pair or (@is_unsure() and listed.has(pair))
    if not is_kept and plan.has_reads(counts.by_sample[row], counts.total, current.size()) {
      return row
    }
  }

  none
}

pub data Title {
  // Such as "Rye: swap the two tags".
  text: Text,
  // Such as "swap the two tags", for a narrow column.
  brief_steps: Text,
  may_be_truncated: Bool,
}

pub fn Correction.title(self) -> Title {
  samples = match @changed_rows {
    [row] => @sheet.names[row]
    [upper, lower] if @fix is :trade(_) => "{@sheet.names[upper]} and {@sheet.names[lower]}"
    _ if @changed_rows.size == @sheet.size() => "All {@changed_rows.size} samples"
    else => "{@changed_rows.size} samples"
  }

  steps = @fix.describe()
  text = "{samples}: {steps}"

  // A rewrite with a cut has a long title, and the cut comes last, where truncating would hide it.
  if @fix is :rewrite_and_cut(_) {
    Title { text, brief_steps: "rewrite the tags, then cut", may_be_truncated: false }
  } else {
    Title { text, brief_steps: steps, may_be_truncated: true }
  }
}
