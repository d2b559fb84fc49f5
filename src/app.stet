// The monitor's state, and what the technician can do to it. This module knows nothing about the
// screen.
import ./corrections { Correction }
import ./feed
import ./forecast { Outlook, Plan }
import ./run { Run, Stray }
import ./sheet { Sheet }
import ./sheet_file { SheetFile }
import ./tags { Length, Pair }
import ./tally { Tally }

// A mistake can leave a stray pair for each sample, and this many more are studied besides.
const extra_strays = 100

// A preview sorts this many pairs at a time, so that the screen needn't wait for it.
const pairs_per_step = 10_000

pub type Proposal = correct(Correction) | undo(description: Text)

// A correction that's in force, and the sheet as it was before.
pub data Applied { description: Text, before: Sheet }

pub type Question = replace_file | quit_unsaved

pub type App {
  pub readonly plan: Plan,
  pub readonly run: Run,
  // These two are as of the last `study`.
  pub readonly strays: List<Stray> = [],
  pub readonly suggestions: List<Correction> = [],
  // What the run's preview is of, if it has one.
  pub readonly proposal: Proposal? = none,
  pub readonly applied: List<Applied> = [],
  pub feed_status: feed.Status = :reading,
  pub question: Question? = none,
  pub save_failure: Text? = none,
  pub shows_strays: Bool = false,
  pub lists_worst_first: Bool = true,
  // A position in the table as it's listed, which isn't a row of the sheet.
  pub selected_sample: Size = 0,
  pub selected_stray: Size = 0,
  pub selected_suggestion: Size = 0,
  file: SheetFile,
  saved: Sheet? = none,
  tag_length: Length,
  reads_studied: Size = 0,
}

pub fn App.new(file: SheetFile, plan: Plan, mismatches: Size) -> App {
  App { plan, run: Run.new(file.sheet, mismatches), file, tag_length: file.sheet.longest_tag() }
}

// No sample's tag reaches past `tag_length`, so reads that differ only there are counted together.
pub fn App.add_read(edit self, seen: Pair) { @run.add_read(seen.first_letters(@tag_length)) }

pub fn App.needs_study(self) -> Bool { @reads_studied != @run.total() }

// This looks at every pair that's been seen, so it's too slow to do for each read.
pub fn App.study(edit self) {
  @strays = @run.commonest_strays(@run.current.sheet.size() + extra_strays)
  @reads_studied = @run.total()

  // The list may be reordered, and the selection follows its correction.
  chosen = @suggestions.get(@selected_suggestion)?.fix
  @suggestions =
    corrections.suggest(@run.current.sheet, @run.current.tally, @strays, @run.mismatches)
  if @suggestions.get(@selected_suggestion)?.fix != chosen {
    @selected_suggestion = @suggestions.find_where(each => each.fix == chosen) else 0
  }
}

pub fn App.preview_suggestion(edit self) {
  correction = @suggestions.get(@selected_suggestion) else return
  @run.start_preview(correction.sheet)
  @proposal = :correct(correction)
  @selected_sample = 0
}

pub fn App.preview_undo(edit self) {
  last = @applied.last() else return
  @run.start_preview(last.before)
  @proposal = :undo(last.description)
  @selected_sample = 0
}

pub fn App.is_recounting(self) -> Bool { @proposal is not none and not @run.is_preview_ready() }

pub fn App.recount_some(edit self) { @run.continue_preview(pairs_per_step) }

pub fn App.close_preview(edit self) {
  @run.cancel_preview()
  @proposal = none
  @selected_sample = 0
}

pub fn App.apply_preview(edit self) {
  if not @run.is_preview_ready() { return }

  match @proposal else panic("a preview has a proposal") {
    :correct(correction) =>
      @applied.push(Applied { description: correction.describe(), before: @run.current.sheet })
    :undo(_) => _ = @applied.pop()
  }

  @run.adopt_preview()
  @save_failure = none
  @close_preview()

  // The suggestions were made for the old sheet.
  @study()
}

pub fn App.has_saved(self) -> Bool { @saved is not none }

pub fn App.has_unsaved_changes(self) -> Bool { @run.current.sheet != (@saved else @file.sheet) }

pub fn App.repaired_text(self) -> Text { @file.repaired(@run.current.sheet) }

pub fn App.mark_saved(edit self) { (@saved, @save_failure) = (@run.current.sheet, none) }

// Each sample's outlook, by its row.
pub fn App.outlooks(self, counts: Tally) -> List<Outlook> {
  counts.by_sample.map(reads => @plan.outlook(reads, counts.total, counts.by_sample.size))
}

// The sheet's rows, in the order in which to list them.
pub fn App.listed_rows(self) -> List<Size> {
  var rows: List<Size> = List.filled_by(@run.current.sheet.size(), row => row)
  if @lists_worst_first {
    outlooks = @outlooks(@run.current.tally)
    rows.sort_by_int(row => Int(outlooks[row]))
  }

  rows
}
