// What the screen shows, and what each key does.
part view_cutting, view_editor, view_parts, view_preview, view_saving, view_suggestions

import unicode
import extra/term_ui as ui
import extra/tui { Run, Style }
import ./app { App, Proposal, Question }
import ./by_hand { Editor, PairRefusal }
import ./corrections { Correction, WhyUnsure }
import ./cutting { CutRefusal }
import ./destination { Destination }
import ./feed
import ./fixes { Shift }
import ./forecast { Outlook }
import ./run { Sorting, Stray }
import ./standing { least_evidence }
import ./tags { Pair }
import ./tally { Tally }
import ./trades { max_traded_pairs }

// This runs again after every key or timer, so change the state only inside a handler, such as
// `if ui.is_pressed(…)`.
pub fn show(edit app: App, out: Destination) {
  header(app)
  if app.editor is some(editor) { return pair_editor(edit app, editor) }
  if app.proposal is some(proposal) { preview(edit app, proposal) } else { overview(edit app, out) }

  if ui.is_pressed(:char('q'), help: "quit") {
    if app.has_unsaved_changes() { app.question = :quit_unsaved } else { ui.quit() }
  }

  if app.question is some(question) { ask(edit app, out, question) } else { ui.key_help() }
}

fn overview(edit app: App, out: Destination) {
  if app.shows_strays { stray_table(edit app) } else { sample_table(edit app) }
  suggestion_list(edit app)
  cut_status(edit app)
  save_status(app, out)

  if not app.suggestions.is_empty()
      and (ui.is_pressed(:char('p'), help: "preview") or ui.is_pressed(:enter)) {
    app.preview_suggestion()
  }

  if not app.shows_strays and ui.is_pressed(:char('e'), help: "edit") { app.open_editor() }
  if ui.is_pressed(:char('c'), help: "cut") { app.preview_cut() }

  // Saving again replaces what this session saved without asking, unless it has been edited since.
  if app.has_unsaved_changes() and ui.is_pressed(:char('s'), help: "save") {
    save(edit app, out, may_replace: app.saved_text() is some(text) and out.holds(text))
  }

  if not app.applied.is_empty() and ui.is_pressed(:char('u'), help: "undo") { app.preview_undo() }

  if ui.is_pressed(:char('t'), help: if app.shows_strays { "samples" } else { "unassigned" }) {
    app.shows_strays = not app.shows_strays
  }

  order_help = if app.lists_worst_first { "sheet order" } else { "worst first" }
  if not app.shows_strays and ui.is_pressed(:char('o'), help: order_help) {
    app.lists_worst_first = not app.lists_worst_first
  }
}

fn header(app: App) {
  tally = app.run.current.tally
  ui.row(gap: 2, () => {
    ui.label("{tally.total.with_commas()} of {app.plan.run_reads.with_commas()} reads", style: bold)
    ui.progress_bar(min(tally.total, app.plan.run_reads), app.plan.run_reads, style: Style {
      color: :cyan,
    })

    ui.label(feed_activity(app.feed_status), style: muted, align: :right, width: :fixed(20))
  })

  verdict_counts(tally)
  if app.feed_status is :retrying(reason) | :stopped(reason) {
    ui.text("Can't read on: {reason}", style: alarming)
  }
}

table feed_activity(status: feed.Status) -> Str {
  :reading     => "reading"
  :caught_up   => "waiting for reads"
  :unfinished  => "file ends mid-read"
  :retrying(_) => "trying again"
  :stopped(_)  => "stopped"
}

fn sample_table(edit app: App) {
  sheet = app.run.current.sheet
  tally = app.run.current.tally
  outlooks = app.outlooks(tally)
  rows = app.listed_rows()
  columns = [
    ui.TableColumn { title: "Sample" },
    tags_column(app),
    count_column("Reads", tally.total),
    count_column("Projected", max(tally.total, app.plan.run_reads)),
    outlook_column,
  ]

  var selected = app.selected_sample
  ui.panel("Samples need {app.plan.needed_reads.with_commas()} reads: {summary(outlooks)}", () => {
    selected = ui.table_list("samples", columns, rows.size, selected, (position, column) => {
      row = rows[position]
      reads = tally.by_sample[row]
      match column {
        0 => ui.label(sheet.names[row])
        1 => ui.label("{sheet.pairs[row]}", style: muted)
        2 => count_cell(reads)
        3 => count_cell(app.plan.projected(reads, tally.total))
        else => outlook_cell(outlooks[row])
      }
    })
  })

  app.selected_sample = selected
}

fn stray_table(edit app: App) {
  total = app.run.total()
  columns = [
    tags_column(app),
    count_column("Reads", total),
    ui.TableColumn { title: "Share", width: :fixed(6), align: :right },
    ui.TableColumn { title: "What it may be" },
  ]

  var selected = app.selected_stray
  ui.panel("The commonest unassigned tags", () => {
    selected = ui.table_list("strays", columns, app.strays.size, selected, (position, column) => {
      stray = app.strays[position]
      match column {
        0 => ui.label("{stray.pair}")
        1 => count_cell(stray.reads)
        2 => ui.label(percent(stray.reads, total), align: :right)
        else => stray_meaning(app, stray)
      }
    })
  })

  app.selected_stray = selected
}

fn stray_meaning(app: App, stray: Stray) {
  sheet = app.run.current.sheet
  explaining =
    app.suggestions.first_where(each => each.recovered.any(other => other.pair == stray.pair))
  if explaining is some(correction)
      and correction.sheet.verdict(stray.pair, app.run.mismatches) is :assigned(row) {
    ui.label("{sheet.names[row]}, if you {correction.title().brief_steps}", style: good)
  } else if stray.is_ambiguous {
    names = sheet.nearest_rows(stray.pair).map(row => sheet.names[row])
    ui.label("equally close to {names.join(" and ")}", style: worrying)
  } else if stray.pair == Pair.blank() {
    ui.label("reads whose tags couldn't be found", style: muted)
  } else {
    ui.label("unknown", style: muted)
  }
}
