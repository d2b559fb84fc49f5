// The styles, columns and cells that the screens share.
part of view

const bold = Style { bold: true }
const muted = Style { dim: true }
const good = Style { color: :green }
const worrying = Style { color: :yellow }
const bad = Style { color: :red }
const alarming = Style { color: :red, bold: true }

table outlook_style(outlook: Outlook) -> Style {
  :empty     => alarming
  :short     => bad
  :uncertain => worrying
  :on_track  => good
  :enough    => Style { color: :green, bold: true }
}

fn verdict_counts(tally: Tally) {
  ui.styled_text([
    Run { text: "{with_share(tally.assigned(), tally.total)} assigned   ", style: good },
    Run { text: "{with_share(tally.ambiguous, tally.total)} ambiguous   ", style: worrying },
    Run { text: "{with_share(tally.unknown, tally.total)} unknown", style: bad },
  ])
}

fn with_share(reads: Size, total: Size) -> Text {
  "{reads.with_commas()} ({percent(reads, total)})"
}

fn percent(reads: Size, total: Size) -> Text {
  "{(100.0 * F64(reads) / F64(max(total, 1))).to_fixed(1)}%"
}

// Such as "2 empty, 94 on track".
fn summary(outlooks: [Outlook]) -> Text {
  var parts = List<Text>()
  for outlook in Outlook.all {
    samples = outlooks.count(each => each == outlook)
    if samples > 0 { parts.push("{samples} {outlook.title}") }
  }

  parts.join(", ")
}

fn tags_column(app: App) -> ui.TableColumn {
  ui.TableColumn { title: "Tags", width: :fixed(max(2 * app.tag_length + 1, 4)) }
}

fn count_column(title: Str, largest: Size) -> ui.TableColumn {
  ui.TableColumn {
    title,
    width: :fixed(max(title.size, largest.with_commas().size)),
    align: :right,
  }
}

fn count_cell(reads: Size) { ui.label(reads.with_commas(), align: :right) }

const outlook_column = ui.TableColumn { title: "Outlook", width: :fixed(9) }

fn outlook_cell(outlook: Outlook) { ui.label(outlook.title, style: outlook_style(outlook)) }
