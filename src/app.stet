// The monitor's state, and what the technician can do to it. This module knows nothing about the
// screen.
import ./corrections { Correction }
import ./feed
import ./forecast { Outlook, Plan }
import ./run { Run, Stray }
import ./sheet_file { SheetFile }
import ./tags { Length, Pair }
import ./tally { Tally }

// A mistake can leave a stray pair for each sample, and this many more are studied besides.
const extra_strays = 100

pub type App {
  pub readonly plan: Plan,
  pub readonly run: Run,
  // These two are as of the last `study`.
  pub readonly strays: List<Stray> = [],
  pub readonly suggestions: List<Correction> = [],
  pub feed_status: feed.Status = :reading,
  pub shows_strays: Bool = false,
  pub lists_worst_first: Bool = true,
  // A position in the table as it's listed, which isn't a row of the sheet.
  pub selected_sample: Size = 0,
  pub selected_stray: Size = 0,
  pub selected_suggestion: Size = 0,
  tag_length: Length,
  reads_studied: Size = 0,
}

pub fn App.new(file: SheetFile, plan: Plan, mismatches: Size) -> App {
  App { plan, run: Run.new(file.sheet, mismatches), tag_length: file.sheet.longest_tag() }
}

// No sample's tag reaches past `tag_length`, so reads that differ only there are counted together.
pub fn App.add_read(edit self, seen: Pair) { @run.add_read(seen.first_letters(@tag_length)) }

pub fn App.needs_study(self) -> Bool { @reads_studied != @run.total() }

// This looks at every pair that's been seen, so it's too slow to do for each read.
pub fn App.study(edit self) {
  @strays = @run.commonest_strays(@run.current.sheet.size() + extra_strays)
  @reads_studied = @run.total()

  // The list may be reordered, and the selection follows its correction.
  chosen = @suggestions.get(@selected_suggestion)?.fix
  @suggestions =
    corrections.suggest(@run.current.sheet, @run.current.tally, @strays, @run.mismatches)
  if @suggestions.get(@selected_suggestion)?.fix != chosen {
    @selected_suggestion = @suggestions.find_where(each => each.fix == chosen) else 0
  }
}

// Each sample's outlook, by its row.
pub fn App.outlooks(self, counts: Tally) -> List<Outlook> {
  counts.by_sample.map(reads => @plan.outlook(reads, counts.total, counts.by_sample.size))
}

// The sheet's rows, in the order in which to list them.
pub fn App.listed_rows(self) -> List<Size> {
  var rows: List<Size> = List.filled_by(@run.current.sheet.size(), row => row)
  if @lists_worst_first {
    outlooks = @outlooks(@run.current.tally)
    rows.sort_by_int(row => Int(outlooks[row]))
  }

  rows
}
