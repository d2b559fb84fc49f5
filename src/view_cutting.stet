// What the screen says when the tags can't be cut.
part of view

// A refusal is shown until the next key.
fn cut_status(edit app: App) {
  ui.intercept_keys(_ => {
    app.cut_refusal = none
    false
  })

  if app.cut_refusal is some(refusal) { ui.text(why_not_cut(app, refusal), style: alarming) }
}

fn why_not_cut(app: App, refusal: CutRefusal) -> Text {
  match refusal {
    :no_first_letters => "Can't cut: no letters of the first tags have been read yet."
    :no_second_letters => "Can't cut: no letters of the second tags have been read yet."
    :nothing_to_cut => "There's nothing to cut: no tag is longer than was read."
    :same_pair(clash) => {
      (one, other) = (numbered_name(app, clash.earlier), numbered_name(app, clash.later))
      "Can't cut: {one} and {other} would have the same pair of tags."
    }
    :has_reads(row) =>
      "Can't cut: {numbered_name(app, row)} has reads, so its pair has to stay on the sheet. "
        + "With --mismatches 0 it would have none."
  }
}
