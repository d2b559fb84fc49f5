// Saving and quitting, and the questions that they may raise.
part of view

fn save(edit app: App, out: Destination, may_replace: Bool) {
  // What's saved is the sheet in force, and it only counts as saved once it has been written.
  claim before Destination.save(_, text, _) { (old app).is_written_as(text) }
  claim before App.mark_saved(_) { last Destination.save returned :saved }
  claim app.run.current == old app.run.current

  app.question = none
  outcome = out.save(app.repaired_text(), may_replace) catch e {
    app.save_failure = e.unquoted()
    return
  }

  match outcome {
    :saved => app.mark_saved()
    :name_taken => app.question = :replace_file
    :would_replace_input => app.save_failure = "{out.path.display()} is the sheet or the reads"
  }
}

fn save_status(app: App, out: Destination) {
  if app.save_failure is some(reason) {
    ui.text("Not saved: {reason}", style: alarming)
  } else if app.has_unsaved_changes() {
    in_force = app.applied.size.with_noun("correction", "corrections")
    ui.label("{in_force} applied. Press s to save {out.path.display()}", style: worrying)
  } else if app.has_saved() {
    ui.label("Saved {out.path.display()}", style: good)
  }
}

fn ask(edit app: App, out: Destination, question: Question) {
  (title, text, yes) = match question {
    :replace_file => ("Replace the file?", "{out.path.display()} is already there.", "replace it")
    :quit_unsaved => ("Quit without saving?", "The sheet has changes that aren't saved.", "quit")
  }

  ui.dialog("question", title, gap: 1, () => {
    ui.text(text)
    if ui.is_pressed(:char('y'), help: yes) {
      match question {
        :replace_file => save(edit app, out, may_replace: true)
        :quit_unsaved => ui.quit()
      }
    }

    if ui.is_pressed(:char('n'), help: "go back") or ui.is_pressed(:escape) { app.question = none }
    ui.key_help()
  })
}
