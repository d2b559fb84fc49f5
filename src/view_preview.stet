// The screen that shows what a correction, or undoing one, would do.
part of view

const changed = Style { color: :cyan, bold: true }

fn preview(edit app: App, proposal: Proposal) {
  (lead, title) = match proposal {
    :correct(correction) => ("Preview.", correction.title())
    :undo(undone) => ("Preview of undoing.", undone)
  }

  mark = if app.is_previewing_by_hand() { " (unsure)" } else { "" }
  heading = "{lead} {title.text}{mark}"
  var selected = app.selected_sample
  ui.panel(heading, height: :fill, () => {
    if not title.may_be_truncated { repeat_if_truncated(heading) }
    if app.harmed_row() is some(row) { harm_warning(app, row) }
    if app.previewed_shift() is some(shift) { shift_range(app, shift) }
    if app.run.is_preview_ready() and app.run.preview is some(after) {
      verdict_counts(after.tally)
      ui.label("Samples would be {summary(app.outlooks(after.tally))}")
      if app.why_unsure() is some(why) { caution(why) }
      ui.separator()
      selected = comparison(app, after)
    } else {
      (done, pairs) = app.run.preview_progress()
      ui.label("Sorting the reads again: {percent(done, pairs)}")
      ui.progress_bar(done, pairs, style: changed)
    }
  })

  app.selected_sample = selected

  if app.can_apply() and ui.is_pressed(:char('a'), help: "apply") { app.apply_preview() }
  if app.is_previewing_by_hand() and ui.is_pressed(:char('e'), help: "edit") { app.open_editor() }
  if app.previewed_shift() is some(shift) {
    end = if shift.direction is :up { "end" } else { "start" }
    if ui.is_pressed(:char('['), help: "{end} higher") { app.move_vacated_row(:up) }
    if ui.is_pressed(:char(']'), help: "{end} lower") { app.move_vacated_row(:down) }
  }

  if ui.is_pressed(:escape, help: "back") { app.close_preview() }
}

// A panel's heading has one row, with a space on either side.
fn repeat_if_truncated(heading: Str) {
  ui.with_size(height: :auto, (columns, _) => {
    if unicode.display_width(heading) + 2 > columns { ui.text(heading, style: bold) }
  })
}

fn harm_warning(app: App, row: Size) {
  (name, pair) = (app.run.current.sheet.names[row], app.run.current.sheet.pairs[row])
  warning = if app.is_previewing_by_hand() {
    "{name} has reads, so this can't be applied until a sample has {pair}."
  } else {
    "{name} now has reads, so this correction can't be applied."
  }

  ui.text(warning, style: alarming)
}

// Rows may share a name, so their numbers are given too.
fn shift_range(app: App, shift: Shift) {
  (first, last) =
    (app.run.current.sheet.names[shift.top], app.run.current.sheet.names[shift.bottom])
  ui.text("From {first} to {last} (samples {shift.top + 1} to {shift.bottom + 1})", style: changed)
}

fn caution(why: WhyUnsure) {
  var words = "Tags alone can't prove this, so check the plate map."
  if why.dropped_pairs > 0 {
    count = why.dropped_pairs
    pairs = if count == 1 { "pair of 1 sample" } else { "pairs of {count} samples" }
    words.add(" It's unsure, since it drops the {pairs} with {least_evidence} reads or more.")
  }

  if why.handed_pairs > 0 {
    samples = why.handed_pairs.with_noun("sample", "samples")
    words.add(" It hands {samples} reads that are another's now.")
  }

  ui.text(words, style: worrying)
}

// Returns the selected position.
fn comparison(app: App, after: Sorting) -> Size {
  before = app.run.current
  outlooks = app.outlooks(after.tally)
  rows = app.compared_rows(after.sheet)
  columns = [
    ui.TableColumn { title: "Sample" },
    tags_column(app),
    count_column("Now", before.tally.total),
    count_column("After", before.tally.total),
    outlook_column,
  ]

  selected = ui.table_list(
    "comparison",
    columns,
    rows.size,
    app.selected_sample,
    (position, column) => {
      row = rows[position]
      match column {
        0 => ui.label(after.sheet.names[row])
        1 => ui.styled_text(
          marked_changes(before.sheet.pairs[row], after.sheet.pairs[row]),
          wraps: false,
        )
        2 => count_cell(before.tally.by_sample[row])
        3 => count_cell(after.tally.by_sample[row])
        else => outlook_cell(outlooks[row])
      }
    },
  )

  row = rows[selected]
  (was, will_be) = (before.sheet.pairs[row], after.sheet.pairs[row])
  change = if was == will_be { "keeps {was}" } else { "{was} → {will_be}" }
  ui.separator()
  ui.label("{after.sheet.names[row]}: {change}")
  selected
}

fn marked_changes(was: Pair, will_be: Pair) -> List<Run> {
  [
    Run {
      text: "{will_be.first}",
      style: if was.first == will_be.first { muted } else { changed },
    },
    Run { text: "+", style: muted },
    Run {
      text: "{will_be.second}",
      style: if was.second == will_be.second { muted } else { changed },
    },
  ]
}
