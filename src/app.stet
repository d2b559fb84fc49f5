// The monitor's state, and what the technician can do to it. This module knows nothing about the
// screen.
import ./by_hand { Editor }
import ./corrections { Correction, Title, WhyUnsure }
import ./cutting { CutRefusal, ReadLengths, keeps_letters_of }
import ./feed
import ./fixes { Direction, Shift }
import ./forecast { Outlook, Plan }
import ./offers
import ./run { Run, Stray }
import ./sheet { Sheet, Verdict, all_fit_in }
import ./sheet_file { SheetFile }
import ./shifts
import ./tags { Length, Pair }
import ./tally { Tally }

// How many strays are studied. As many as ten for each sample can have a tenth of an even share,
// and other labs' samples in the same run may all be commoner than a mislabeled one.
const strays_per_sample = 10
const extra_strays = 2000

// A preview sorts this many pairs at a time, so that the screen needn't wait for it.
const pairs_per_step = 10_000

pub type Proposal = correct(Correction) | undo(Title)

// A correction that's in force, and the sheet as it was before.
pub data Applied { title: Title, before: Sheet }

pub type Question = replace_file | quit_unsaved

pub type App {
  pub readonly plan: Plan,
  pub readonly run: Run,
  // These five are as of the last `study`.
  pub readonly strays: List<Stray> = [],
  pub readonly candidate_count: Size = 0,
  pub readonly suggestions: List<Correction> = [],
  pub readonly has_more_trades: Bool = false,
  pub readonly can_cut: Bool = false,
  // What the run's preview is of, if it has one.
  pub readonly proposal: Proposal? = none,
  pub readonly editor: Editor? = none,
  pub readonly applied: List<Applied> = [],
  pub feed_status: feed.Status = :reading,
  pub question: Question? = none,
  pub save_failure: Text? = none,
  // Why the tags weren't cut, if that's the last thing that was asked for.
  pub cut_refusal: CutRefusal? = none,
  pub shows_strays: Bool = false,
  pub lists_worst_first: Bool = true,
  // A position in the table as it's listed, which isn't a row of the sheet.
  pub selected_sample: Size = 0,
  pub selected_stray: Size = 0,
  pub selected_suggestion: Size = 0,
  file: SheetFile,
  saved: Sheet? = none,
  pub readonly tag_length: Length,
  read_lengths: ReadLengths = ReadLengths {},
  reads_studied: Size = 0,
  // Every read so far, before it was trimmed.
  whole_reads: ProofOnly<List<Pair>> = proof_only([]),
}
  claim @tag_length == @file.sheet.longest_tag()
  claim @run.reads == @whole_reads.map(seen => seen.first_letters(@tag_length))
  claim @read_lengths.are_those_of(@whole_reads)
  // Each sheet that was, is or may come to be in force has the lab's samples, and no longer tags.
  claim is_version_of(@file, @tag_length, @run.current.sheet)
  claim if @run.preview is some(other) { is_version_of(@file, @tag_length, other.sheet) }
  claim every each in @suggestions { is_version_of(@file, @tag_length, each.sheet) }
  claim every each in @applied { is_version_of(@file, @tag_length, each.before) }
  claim if @saved is some(version) { is_version_of(@file, @tag_length, version) }
  // The preview is of the sheet that its proposal names.
  claim match @proposal {
    none => @run.preview is none
    some(:correct(correction)) => @run.preview?.sheet == correction.sheet
    some(:undo(_)) => @applied.last() is some(last) and @run.preview?.sheet == last.before
  }
  // Undoing every correction gives back the lab's own sheet.
  claim (@applied.first()?.before else @run.current.sheet) == @file.sheet
  // Only applying a preview changes the sheet in force, and only that or a read changes a count.
  claim every method except [apply_preview] {
    @run.current.sheet == old @run.current.sheet and @applied == old @applied
  }
  claim every method except [apply_preview, add_read] { @run.current == old @run.current }
  // Arriving reads never change what's being previewed.
  claim every method except [
    propose,
    open_preview,
    preview_suggestion,
    move_vacated_row,
    enter_pair,
    preview_cut,
    preview_undo,
    close_preview,
    apply_preview,
  ] { @proposal == old @proposal }
  // Nor do they change the editor.
  claim every method except [open_editor, set_text, pick_candidate, close_editor, enter_pair] {
    @editor == old @editor
  }
  // An editor stays with its sample and its list for as long as it's open.
  claim every method except [open_editor] {
    if @editor is some(now) {
      (old @editor)?.row == now.row and (old @editor)?.choices == now.choices
    }
  }
  claim every method except [mark_saved] { @saved == old @saved }
  claim every method except [add_read] { @whole_reads == old @whole_reads }
  claim every method {
    @run.mismatches == old @run.mismatches and @plan == old @plan and @file == old @file
  }

spec fn is_version_of(file: SheetFile, tag_length: Length, version: Sheet) -> Bool {
  version.names == file.sheet.names and all_fit_in(version.pairs, tag_length)
}

pub fn App.new(file: SheetFile, plan: Plan, mismatches: Size) -> App {
  claim result.whole_reads == [] and result.applied == [] and result.file == file
  claim result.plan == plan and result.run.mismatches == mismatches

  App { plan, run: Run.new(file.sheet, mismatches), file, tag_length: file.sheet.longest_tag() }
}

// No sample's tag reaches past `tag_length`, so reads that differ only there are counted together.
pub fn App.add_read(edit self, seen: Pair) {
  claim @whole_reads == old @whole_reads + [seen]

  @run.add_read(seen.first_letters(@tag_length))
  @read_lengths.include(seen)
  @whole_reads = proof_only(@whole_reads + [seen])
}

// Whatever has been previewed, applied or undone, each count is what its sheet gives when every
// read so far is sorted by itself, untrimmed.
pub proof fn counts_are_those_of_the_whole_reads(app: App, verdict: Verdict) {
  claim app.run.total() == app.whole_reads.size
  claim app.run.current.tally.reads(verdict)
    == run.count_one_by_one(verdict, app.whole_reads, app.run.current.sheet, app.run.mismatches)
  claim if app.run.is_preview_ready() and app.run.preview is some(other) {
    other.tally.reads(verdict)
      == run.count_one_by_one(verdict, app.whole_reads, other.sheet, app.run.mismatches)
  }

  run.counts_are_those_of_the_reads(app.run, verdict)
  trimming_keeps_the_count(app, verdict, app.run.current.sheet)
}

proof fn trimming_keeps_the_count(app: App, verdict: Verdict, version: Sheet) {
  require all_fit_in(version.pairs, app.tag_length)
  claim run.count_one_by_one(verdict, app.run.reads, version, app.run.mismatches)
    == run.count_one_by_one(verdict, app.whole_reads, version, app.run.mismatches)

  prove every seen in app.whole_reads {
    version.verdict(seen.first_letters(app.tag_length), app.run.mismatches)
      == version.verdict(seen, app.run.mismatches)
  } by {
    sheet.trimming_keeps_the_verdict(version, seen, app.run.mismatches, app.tag_length)
  }
}

pub fn App.needs_study(self) -> Bool { @reads_studied != @run.total() }

// No suggestion takes its pair from a sample that's shown as enough, on track or short.
spec fn App.spares_healthy_samples(self) -> Bool {
  counts = @run.current.tally
  every offered in @suggestions {
    every row, pair in @run.current.sheet.pairs {
      @plan.outlook(counts.by_sample[row], counts.total, counts.by_sample.size) is :empty
          | :uncertain
        or offered.keeps(row, pair)
    }
  }
}

fn App.strays_to_study(self) -> List<Stray> {
  @run.commonest_strays(strays_per_sample * @run.current.sheet.size() + extra_strays)
}

// This looks at every pair that's been seen, so it's too slow to do for each read.
pub fn App.study(edit self) {
  claim @spares_healthy_samples()

  // The harm: a suggested cut takes a letter that any read so far has reached.
  claim every offered in @suggestions {
    every seen in @whole_reads { keeps_letters_of(offered, seen, @run.current.sheet) }
  }

  @reads_studied = @run.total()
  @refresh_strays()
  @refresh_cut()
  @refresh_suggestions()
  prove every offered in @suggestions {
    every seen in @whole_reads { keeps_letters_of(offered, seen, @run.current.sheet) }
  } by {
    cutting.a_cut_keeps_read_letters(offered, @run.current.sheet, @read_lengths, seen)
  }
}

fn App.refresh_strays(edit self) {
  @strays = @strays_to_study()
  @candidate_count = by_hand.candidates(@strays, @run.current.tally).size
}

// Arriving reads may have removed the reason for a refusal, or given it another.
fn App.refresh_cut(edit self) {
  refusal = @find_cut_refusal()
  @can_cut = refusal is none
  if @cut_refusal is not none { @cut_refusal = refusal }
}

// The list may be reordered, so the selection follows its correction.
fn App.refresh_suggestions(edit self) {
  found = offers.suggest(
    @run.current.sheet, @run.current.tally, @strays, @run.mismatches, @plan, @read_lengths,
  )
  @selected_suggestion = match @suggestions.get(@selected_suggestion) {
    some(selected) => find_again(selected, found.listed) else 0
    none => 0
  }

  (@suggestions, @has_more_trades) = (found.listed, found.has_more_trades)
}

// Finds a correction from an earlier study in a later one's list.
fn find_again(earlier: Correction, listed: [Correction]) -> Size? {
  if listed.find_where(each => each.sheet == earlier.sheet) is some(position) { return position }

  // It may cover other samples now, so look for its fix. A rewrite can be listed twice, for the
  // whole sheet and for some samples. Only the smaller can have changed, so that's the one.
  same_fix = listed.filter(each => each.fix == earlier.fix)
  listed.find(try same_fix.min_by(each => each.changed_rows.size))
}

spec fn App.can_preview(self, proposal: Proposal) -> Bool {
  match proposal {
    :correct(correction) => is_version_of(@file, @tag_length, correction.sheet)
    :undo(_) => not @applied.is_empty()
  }
}

// Starts to preview `proposal`, in place of any other, and leaves the selection where it is.
fn App.propose(edit self, take proposal: Proposal) {
  proved require @can_preview(proposal)

  @run.start_preview(match proposal {
    :correct(correction) => correction.sheet
    :undo(_) => @applied[@applied.size - 1].before
  })

  @proposal = proposal
}

fn App.open_preview(edit self, take proposal: Proposal) {
  proved require @can_preview(proposal)

  @propose(proposal)
  @selected_sample = 0
}

pub fn App.preview_suggestion(edit self) {
  claim if (old @suggestions).get(old @selected_suggestion) is some(chosen) {
    @proposal == :correct(chosen)
  }

  correction = @suggestions.get(@selected_suggestion) else return
  @open_preview(:correct(correction))
}

pub fn App.previewed_shift(self) -> Shift? {
  some(:correct(correction)) = @proposal else return none
  if correction.fix is :shift(shift) { shift } else { none }
}

// The tags can't show where a slip began, so the technician chooses. Only the preview holds that
// choice, and so a study never changes it.
pub fn App.move_vacated_row(edit self, toward: Direction) {
  // Only the vacated row moves. Whatever the range, no two samples get the same pair, and the rows
  // outside it keep their tags.
  claim identical(self, old self)
    or ((old self).previewed_shift() is some(was)
      and @previewed_shift() is some(range)
      and range.is_moved_from(was, toward)
      and @run.preview is some(after)
      and sheet.are_distinct(after.sheet.pairs)
      and every row, pair in @run.current.sheet.pairs {
        range.top <= row <= range.bottom or after.sheet.pairs[row] == pair
      })

  shift = @previewed_shift() else return
  (current, counts, strays) = (@run.current.sheet, @run.current.tally, @strays_to_study())
  correction = shifts.move_vacated_row(
    shift, toward, current, counts, strays, @run.mismatches, @plan,
  ) else return
  @propose(:correct(correction))
}

pub fn App.is_previewing_by_hand(self) -> Bool {
  @proposal is some(:correct(correction)) and correction.fix is :by_hand
}

// The sheet in force, with any changes by hand that are being previewed.
pub fn App.pending_sheet(self) -> Sheet {
  claim if @is_previewing_by_hand() {
    @run.preview?.sheet == result
  } else {
    @run.current.sheet == result
  }

  match @proposal {
    some(:correct(correction)) if correction.fix is :by_hand => correction.sheet
    else => @run.current.sheet
  }
}

pub fn App.open_editor(edit self) {
  pending = @pending_sheet()
  rows = if @is_previewing_by_hand() { @compared_rows(pending) } else { @listed_rows() }
  found = by_hand.candidates(@strays_to_study(), @run.current.tally)
  @editor = Editor.new(pending, rows[@selected_sample], found, @run.mismatches)
}

pub fn App.set_text(edit self, text: Str) {
  if edit @editor is some(editor) { editor.set_text(text) }
}

pub fn App.pick_candidate(edit self, toward: Direction) {
  if edit @editor is some(editor) { editor.pick(toward) }
}

pub fn App.close_editor(edit self) { @editor = none }

// Adds the editor's pair to the pending changes, or leaves the editor open with the reason why not.
pub fn App.enter_pair(edit self) {
  // Only the edited sample and any that it exchanges with are changed, and they get just those
  // pairs.
  claim if (old @editor) is some(entered) and @editor is none {
    by_hand.is_typed_pair(entered.text, @file.sheet.longest_tag())
      and Pair.parse(entered.text) is some(pair)
      and by_hand.is_given(
        (old self).pending_sheet().pairs,
        entered.row,
        pair,
        @pending_sheet().pairs,
      )
  } else {
    @proposal == old @proposal and @editor?.text == (old @editor)?.text
  }

  // It's only refused for its form or for being too like another sample's, whatever the reads.
  claim if (old @editor) is some(entered) and @editor is not none {
    not by_hand.is_typed_pair(entered.text, @file.sheet.longest_tag())
      or (Pair.parse(entered.text) is some(pair)
        and by_hand.is_too_alike(@pending_sheet().pairs, entered.row, pair))
  }

  pending = @pending_sheet()
  edit editor = @editor else return
  changed = {
    pair = by_hand.read_pair(editor.text, @tag_length)
    by_hand.give(pending, editor.row, pair)
  } catch refusal {
    editor.refusal = refusal
    return
  }

  @editor = none

  // The preview and the selection stay as they were.
  if changed == pending { return }
  if changed == @run.current.sheet { return @close_preview() }

  @open_preview(:correct(corrections.asked_for(:by_hand, @run.current.sheet, changed)))
}

fn App.cut_tags(self) -> Correction {
  cutting.cut_tags(@run.current.sheet, @read_lengths, @run.current.tally, @plan)
}

fn App.find_cut_refusal(self) -> CutRefusal? {
  _ = @cut_tags() catch refusal { return refusal }
  none
}

pub fn App.preview_cut(edit self) {
  claim (@cut_refusal is not none)
    == cutting.is_refused(@run.current.sheet, @read_lengths, @run.current.tally, @plan)

  // It either gives a reason and changes nothing else, or previews each tag cut to its read length.
  claim if @cut_refusal is not none {
    identical(self, App { ..old self, cut_refusal: @cut_refusal })
  } else {
    @proposal is some(:correct(correction))
      and cutting.is_cut(@run.current.sheet.pairs, @read_lengths, correction.sheet.pairs)
  }

  // The harm: a tag is changed some other way, or loses a letter that any read so far has reached.
  claim if @cut_refusal is none and @run.preview is some(after) {
    every row, whole in @run.current.sheet.pairs {
      every seen in @whole_reads {
        after.sheet.pairs[row].first.only_lacks_unread_end(whole.first, seen.first)
          and after.sheet.pairs[row].second.only_lacks_unread_end(whole.second, seen.second)
      }
    }
  }

  correction = @cut_tags() catch refusal {
    @cut_refusal = refusal
    return
  }

  @cut_refusal = none
  @open_preview(:correct(correction))
}

pub fn App.preview_undo(edit self) {
  claim if not @applied.is_empty() { @proposal is some(:undo(_)) }

  last = @applied.last() else return
  @open_preview(:undo(last.title))
}

pub fn App.is_recounting(self) -> Bool { @proposal is not none and not @run.is_preview_ready() }

pub fn App.recount_some(edit self) { @run.continue_preview(pairs_per_step) }

pub fn App.close_preview(edit self) {
  claim @proposal is none

  @run.cancel_preview()
  @proposal = none
  @selected_sample = 0
}

// A sample that has reads now, and would lose them to the correction that's being previewed.
pub fn App.harmed_row(self) -> Size? {
  some(:correct(correction)) = @proposal else return none
  correction.harmed_row(@run.current.sheet, @run.current.tally, @plan)
}

// Why the correction in a finished preview is unsure by the latest counts, if it is.
pub fn App.why_unsure(self) -> WhyUnsure? {
  some(:correct(correction)) = @proposal else return none
  after = try @run.preview
  correction.why_unsure_now(@run.current, after.tally, @plan, @suggestions)
}

pub fn App.can_apply(self) -> Bool {
  // Undoing is never refused.
  claim if @proposal is some(:undo(_)) { result == @run.is_preview_ready() }

  // Nor is a correction, so long as it keeps the pair of each sample that has reads.
  claim if @proposal is some(:correct(correction)) and @run.is_preview_ready() {
    counts = @run.current.tally
    result == every row, pair in @run.current.sheet.pairs {
      if @plan.has_reads(counts.by_sample[row], counts.total, @run.current.sheet.size()) {
        correction.keeps(row, pair)
      }
    }
  }

  @run.is_preview_ready() and @harmed_row() is none
}

// The sheets that undoing would go back through, from the lab's own to the one in force.
spec fn App.history(self) -> [Sheet] { @applied.map(each => each.before) + [@run.current.sheet] }

pub fn App.apply_preview(edit self) {
  // The sheet and the counts that were previewed are the ones that come into force.
  claim if (old self).can_apply() {
    @run.current == old @run.preview and @proposal is none and @spares_healthy_samples()
  } else {
    identical(self, old self)
  }

  // A correction remembers the sheet before it, and undoing it gives that sheet back.
  claim if (old self).can_apply() {
    @history()
      == if (old @proposal) is some(:correct(_)) {
        (old self).history() + [@run.current.sheet]
      } else {
        (old self).history()[..(old @applied).size]
      }
  }

  // By the counts at this moment, a sample that has reads keeps its pair, unless a correction
  // that's marked as unsure hands it to another.
  claim if (old @proposal) is some(:correct(correction)) {
    before = old @run.current
    every row, pair in before.sheet.pairs {
      if @plan.has_reads(before.tally.by_sample[row], before.tally.total, before.sheet.size()) {
        @run.current.sheet.pairs.has(pair)
          and (correction.is_unsure() or @run.current.sheet.pairs[row] == pair)
      }
    }
  }

  if not @can_apply() { return }

  match @proposal else panic("a preview has a proposal") {
    :correct(correction) =>
      @applied.push(Applied { title: correction.title(), before: @run.current.sheet })
    :undo(_) => _ = @applied.pop()
  }

  @run.adopt_preview()
  (@proposal, @save_failure, @selected_sample) = (none, none, 0)

  // The suggestions were made for the old sheet.
  @study()
}

pub fn App.has_saved(self) -> Bool { @saved is not none }

pub fn App.saved_text(self) -> Text? { @saved.map(version => @file.repaired(version)) }

pub fn App.has_unsaved_changes(self) -> Bool { @run.current.sheet != (@saved else @file.sheet) }

pub fn App.repaired_text(self) -> Text {
  claim @is_written_as(result)

  @file.repaired(@run.current.sheet)
}

// True if `text` is the lab's file, with the tags of the sheet in force.
pub fn App.is_written_as(self, text: Str) -> Bool { @file.is_repaired_as(text, @run.current.sheet) }

pub fn App.mark_saved(edit self) {
  claim @saved == @run.current.sheet

  (@saved, @save_failure) = (@run.current.sheet, none)
}

// Each sample's outlook, by its row.
pub fn App.outlooks(self, counts: Tally) -> List<Outlook> {
  claim result.size == counts.by_sample.size
  claim every row, reads in counts.by_sample {
    result[row] == @plan.outlook(reads, counts.total, counts.by_sample.size)
  }

  counts.by_sample.map(reads => @plan.outlook(reads, counts.total, counts.by_sample.size))
}

// The samples that look healthy on so few reads that those may have come by chance. No correction
// is sought for them.
pub fn App.unchecked_rows(self) -> List<Size> {
  counts = @run.current.tally
  least = forecast.tenth_of_even_share(counts.total, counts.by_sample.size)
  outlooks = @outlooks(counts)
  rows = @run.current.sheet.rows()
  rows.filter(row => outlooks[row] is :enough | :on_track and counts.by_sample[row] < least)
}

// The sheet's rows, in the order in which to list them.
pub fn App.listed_rows(self) -> List<Size> {
  // Each is listed once.
  claim result.size == @run.current.sheet.size()
  claim every row in 0..result.size { result.has(row) }

  var rows = @run.current.sheet.rows()
  if @lists_worst_first {
    outlooks = @outlooks(@run.current.tally)
    rows.sort_by_int(row => Int(outlooks[row]))
  }

  rows
}

// The sheet's rows, in the order in which a preview of `after` lists them: those that change first.
pub fn App.compared_rows(self, after: Sheet) -> List<Size> {
  before = @run.current.sheet
  before.rows().sorted_by(row => before.pairs[row] == after.pairs[row])
}
