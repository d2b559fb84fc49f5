// The screen on which a sample is given its tags by hand.
part of view

// The field is the only control, so it never loses the focus and a letter is never a command.
fn pair_editor(edit app: App, editor: Editor) {
  var text = copy editor.text, is_entered = false

  // The field itself would only clear what's before the cursor.
  ui.intercept_keys(event => {
    if event is not :key(:char('u'), :ctrl) { return false }
    text.clear()
    true
  })

  ui.panel("Tags for {numbered_name(app, editor.row)}", height: :fill, () => {
    ui.label("Type its pair as FIRST+SECOND. Left, Right and Backspace edit.", style: muted)
    is_entered = ui.text_input("pair", edit text)
    ui.text(editor.refusal.map(refusal => reason(app, refusal)) else "", style: alarming)
    ui.separator()
    choice_list(app, editor)
  })

  app.set_text(text)
  if is_entered { app.enter_pair() }
  if ui.is_pressed(:down) { app.pick_candidate(:down) }
  if ui.is_pressed(:up) { app.pick_candidate(:up) }
  if ui.is_pressed(:escape) { app.close_editor() }

  // `ui.key_help` leaves out the keys that the field takes.
  ui.row(gap: 2, () => {
    key_hint("enter", "preview")
    if not editor.choices.is_empty() { key_hint("down/up", "pick a candidate") }
    key_hint("ctrl-u", "clear")
    key_hint("escape", "back")
  })
}

// A `ui.table_list` would always have a row selected, and none is until Down is pressed.
fn choice_list(app: App, editor: Editor) {
  if editor.choices.is_empty() { return ui.label("No candidates to pick from.", style: muted) }

  choice_row(app, "Candidate", "Reads", "Distance", bold)
  for at, choice in editor.choices {
    style = if editor.picked == at { ui.theme().selection } else { Style {} }
    choice_row(app, "{choice.pair}", choice.reads.with_commas(), "{choice.distance}", style)
  }
}

fn choice_row(app: App, pair: Str, reads: Str, distance: Str, style: Style) {
  pair_width = max(2 * app.tag_length + 1, "Candidate".size)
  ui.label("{pair.pad_end(pair_width)} {reads.pad_start(15)} {distance.pad_start(9)}", style: style)
}

fn key_hint(key: Str, help: Str) {
  ui.styled_text([Run { text: key, style: bold }, Run { text: " {help}", style: muted }])
}

// Rows may share a name.
fn numbered_name(app: App, row: Size) -> Text {
  "{app.run.current.sheet.names[row]} (sample {row + 1})"
}

fn reason(app: App, refusal: PairRefusal) -> Text {
  match refusal {
    :not_two_tags => "A pair needs two tags, with a + between them."
    :bad_letter => "A tag can only have the letters A, C, G and T."
    :too_long(longest) => "A tag can't be longer than {longest}, the longest on the lab's sheet."
    :same_as(row) => "That counts as the same as the pair of {numbered_name(app, row)}."
  }
}
