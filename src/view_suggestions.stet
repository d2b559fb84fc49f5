// The list of suggested corrections, and what's said in its place or beside it.
part of view

const max_suggestion_rows = 4

fn suggestion_list(edit app: App) {
  count = app.suggestions.size
  unchecked = app.unchecked_rows().map(row => app.run.current.sheet.names[row])
  if count == 0 {
    return ui.panel("Suggested corrections", () => {
      if app.outlooks(app.run.current.tally).has(:empty) {
        unexplained_samples(app)
      } else if unchecked.is_empty() {
        ui.label("Nothing to correct so far.", style: muted)
      }

      unchecked_warning(unchecked)
    })
  }

  var selected = app.selected_suggestion
  title = if count == 1 {
    "1 suggested correction"
  } else {
    "{count} suggested corrections (Tab to choose)"
  }

  ui.panel(title, () => {
    selected = ui.list(
      "suggestions",
      count,
      selected,
      height: :at_most(max_suggestion_rows),
      at => suggestion_row(app.suggestions[at]),
    )
    if app.has_more_trades {
      ui.label(
        "Trades are listed for the best {max_traded_pairs} pairs of samples, but more fit.",
        style: worrying,
      )
    }

    unchecked_warning(unchecked)
  })

  app.selected_suggestion = selected
}

fn suggestion_row(correction: Correction) {
  title = correction.title()
  ui.row(gap: 1, () => {
    if title.may_be_truncated {
      ui.label(title.text, width: :fill)
    } else {
      ui.text(title.text, width: :fill)
    }

    if correction.is_unsure() { ui.label("unsure", style: worrying) }
    ui.label("+{correction.recovered_reads().with_commas()} reads", style: good)
  })
}

fn unexplained_samples(app: App) {
  if app.can_cut {
    ui.label("The run read fewer letters than the sheet has.", style: worrying)
    return ui.label("Press c to cut each tag to the letters that were read.", style: worrying)
  }

  if app.candidate_count == 0 {
    return ui.label(
      "No labeling mistake fits the empty samples. They may have failed.",
      style: muted,
    )
  }

  candidates = app.candidate_count.with_noun("candidate", "candidates")
  steps = if app.shows_strays { "Press t, select" } else { "Select" }
  ui.label("Nothing is suggested, but the unknown pairs include {candidates}.", style: worrying)
  ui.label("{steps} an empty sample and press e to give it its tags.", style: worrying)
}

fn unchecked_warning(names: [Text]) {
  if names.is_empty() { return }

  (subject, them, they_are) = if names.size == 1 {
    ("1 sample was", "it", "It's")
  } else {
    ("{names.size} samples were", "them", "They're")
  }

  ui.text(
    "{subject} not checked for mistakes. A higher --need would check {them}.",
    style: worrying,
  )
  ui.text(
    "{they_are} \"enough\" or \"on track\" with less than a tenth of an even share:",
    style: worrying,
  )
  ui.with_size(
    height: :fixed(1),
    (columns, _) => ui.label(names_that_fit(names, columns), style: bold),
  )
}

// Such as "Oat, Rye, …". Part of a name could be taken for another, so only the first is ever
// truncated.
fn names_that_fit(names: [Text], columns: Size) -> Text {
  var line = names[0]
  for at in 1..names.size {
    rest = if at + 1 < names.size { ", …" } else { "" }
    if unicode.display_width("{line}, {names[at]}{rest}") > columns { return "{line}, …" }
    line.add(", {names[at]}")
  }

  line
}
