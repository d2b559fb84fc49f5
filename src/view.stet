// What the screen shows, and what each key does.
import extra/term_ui as ui
import extra/tui { Run, Style }
import ./app { App }
import ./corrections { Correction }
import ./feed
import ./forecast { Outlook }
import ./run { Stray }
import ./tags { Pair }

const max_suggestion_rows = 4

const bold = Style { bold: true }
const muted = Style { dim: true }
const good = Style { color: :green }
const doubtful = Style { color: :yellow }
const bad = Style { color: :red }

table outlook_style(outlook: Outlook) -> Style {
  :empty     => Style { color: :red, bold: true }
  :short     => bad
  :uncertain => doubtful
  :on_track  => good
  :enough    => Style { color: :green, bold: true }
}

// This runs again after every key or timer, so change the state only inside a handler, such as
// `if ui.is_pressed(…)`.
pub fn show(edit app: App) {
  header(app)
  if app.shows_strays { stray_table(edit app) } else { sample_table(edit app) }
  suggestion_list(edit app)

  if ui.is_pressed(:char('t'), help: if app.shows_strays { "samples" } else { "unassigned tags" }) {
    app.shows_strays = not app.shows_strays
  }

  order_help = if app.lists_worst_first { "sheet order" } else { "worst first" }
  if not app.shows_strays and ui.is_pressed(:char('o'), help: order_help) {
    app.lists_worst_first = not app.lists_worst_first
  }

  if ui.is_pressed(:char('q'), help: "quit") { ui.quit() }
  ui.key_help()
}

fn header(app: App) {
  tally = app.run.current.tally
  ui.row(gap: 2, () => {
    ui.label("{tally.total.with_commas()} of {app.plan.run_reads.with_commas()} reads", style: bold)
    ui.progress_bar(min(tally.total, app.plan.run_reads), app.plan.run_reads, style: Style {
      color: :cyan,
    })

    ui.label(feed_activity(app.feed_status), style: muted, align: :right, width: :fixed(20))
  })

  ui.styled_text([
    Run { text: "{with_share(tally.assigned(), tally.total)} assigned   ", style: good },
    Run { text: "{with_share(tally.ambiguous, tally.total)} ambiguous   ", style: doubtful },
    Run { text: "{with_share(tally.unknown, tally.total)} unknown", style: bad },
  ])
  if app.feed_status is :retrying(reason) | :stopped(reason) {
    ui.text("Can't read on: {reason}", style: Style { color: :red, bold: true })
  }
}

table feed_activity(status: feed.Status) -> Str {
  :reading     => "reading"
  :caught_up   => "waiting for reads"
  :unfinished  => "file ends mid-read"
  :retrying(_) => "trying again"
  :stopped(_)  => "stopped"
}

fn with_share(reads: Size, total: Size) -> Text {
  "{reads.with_commas()} ({percent(reads, total)})"
}

fn percent(reads: Size, total: Size) -> Text {
  "{(100.0 * F64(reads) / F64(max(total, 1))).to_fixed(1)}%"
}

fn sample_table(edit app: App) {
  sheet = app.run.current.sheet
  tally = app.run.current.tally
  outlooks = app.outlooks(tally)
  rows = app.listed_rows()
  columns = [
    ui.TableColumn { title: "Sample" },
    tags_column(app),
    count_column("Reads", tally.total),
    count_column("Projected", max(tally.total, app.plan.run_reads)),
    ui.TableColumn { title: "Outlook", width: :fixed(9) },
  ]

  var selected = app.selected_sample
  ui.panel("Samples need {app.plan.needed_reads.with_commas()} reads: {summary(outlooks)}", () => {
    selected = ui.table_list("samples", columns, rows.size, selected, (position, column) => {
      row = rows[position]
      reads = tally.by_sample[row]
      match column {
        0 => ui.label(sheet.names[row])
        1 => ui.label("{sheet.pairs[row]}", style: muted)
        2 => count_cell(reads)
        3 => count_cell(app.plan.projected(reads, tally.total))
        else => ui.label(outlooks[row].title, style: outlook_style(outlooks[row]))
      }
    })
  })

  app.selected_sample = selected
}

// Such as "2 empty, 94 on track".
fn summary(outlooks: [Outlook]) -> Text {
  var parts = List<Text>()
  for outlook in Outlook.all {
    samples = outlooks.count(each => each == outlook)
    if samples > 0 { parts.push("{samples} {outlook.title}") }
  }

  parts.join(", ")
}

fn stray_table(edit app: App) {
  total = app.run.total()
  columns = [
    tags_column(app),
    count_column("Reads", total),
    ui.TableColumn { title: "Share", width: :fixed(6), align: :right },
    ui.TableColumn { title: "What it may be" },
  ]

  var selected = app.selected_stray
  ui.panel("The commonest unassigned tags", () => {
    selected = ui.table_list("strays", columns, app.strays.size, selected, (position, column) => {
      stray = app.strays[position]
      match column {
        0 => ui.label("{stray.pair}")
        1 => count_cell(stray.reads)
        2 => ui.label(percent(stray.reads, total), align: :right)
        else => stray_meaning(app, stray)
      }
    })
  })

  app.selected_stray = selected
}

fn stray_meaning(app: App, stray: Stray) {
  sheet = app.run.current.sheet
  explaining =
    app.suggestions.first_where(each => each.recovered.any(other => other.pair == stray.pair))
  if explaining is some(correction)
      and correction.sheet.verdict(stray.pair, app.run.mismatches) is :assigned(row) {
    ui.label("{sheet.names[row]}, if you {correction.fix.describe()}", style: good)
  } else if stray.is_ambiguous {
    names = sheet.nearest_rows(stray.pair).map(row => sheet.names[row])
    ui.label("equally close to {names.join(" and ")}", style: doubtful)
  } else if stray.pair == Pair.blank() {
    ui.label("reads whose tags couldn't be found", style: muted)
  } else {
    ui.label("unknown", style: muted)
  }
}

fn suggestion_list(edit app: App) {
  count = app.suggestions.size
  if count == 0 {
    has_empty = app.outlooks(app.run.current.tally).has(:empty)
    message = if has_empty {
      "No labeling mistake fits the empty samples. They may have failed."
    } else {
      "Nothing to correct so far."
    }

    return ui.panel("Suggested corrections", () => ui.label(message, style: muted))
  }

  var selected = app.selected_suggestion
  title = if count == 1 {
    "1 suggested correction"
  } else {
    "{count} suggested corrections (Tab to choose)"
  }

  ui.panel(title, height: :fixed(min(count, max_suggestion_rows) + 2), () => {
    selected = ui.list("suggestions", count, selected, at => suggestion_row(app.suggestions[at]))
  })

  app.selected_suggestion = selected
}

fn suggestion_row(correction: Correction) {
  ui.row(gap: 1, () => {
    ui.label(correction.describe(), width: :fill)
    if correction.is_doubtful() { ui.label("unsure", style: doubtful) }
    ui.label("+{correction.recovered_reads().with_commas()} reads", style: good)
  })
}

fn tags_column(app: App) -> ui.TableColumn {
  ui.TableColumn {
    title: "Tags",
    width: :fixed(max(2 * app.run.current.sheet.longest_tag() + 1, 4)),
  }
}

fn count_column(title: Str, largest: Size) -> ui.TableColumn {
  ui.TableColumn {
    title,
    width: :fixed(max(title.size, largest.with_commas().size)),
    align: :right,
  }
}

fn count_cell(reads: Size) { ui.label(reads.with_commas(), align: :right) }
