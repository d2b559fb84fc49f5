// Saving and quitting.
import file_details
import io
import system { FakeDisk }
import ./helpers { csv_of, w1, w1_swapped, w2 }

with Fs, Disk, FileInfo, FileControl = FakeDisk.new()

const sheet_text = csv_of(four_samples)
const repaired_text = sheet_text.replace("TCAGGA", "TCCTGA")

test "s saves what's been applied, and nothing that's only previewed" {
  var previewing = screen_of(four_samples, troubled_run, small_plan)
  _ = previewing.after("sp")
  _ = previewing.after("s")
  expect not io.exists("out.csv")

  var screen = corrected_screen()
  expect screen.after("s").has("Saved out.csv") and io.read_text("out.csv") == repaired_text
  _ = screen.after("q")
  expect screen.session.has_quit()
}

test "undoing a saved correction is a change to save" {
  var screen = corrected_screen()
  _ = screen.after("su")
  expect mentions(screen.after("a"), "0 corrections applied")
  expect screen.after("s").has("Saved out.csv") and io.read_text("out.csv") == sheet_text
}

test "two rows with one name are counted, corrected and saved apart" {
  var screen = screen_of([("Oat", w1_swapped), ("Oat", w2)], [(w1, 100), (w2, 200)])
  expect screen.after("")[4..6] == ["Oat {w1_swapped} 0 0 empty", "Oat {w2} 200 666,666 on track"]

  _ = screen.after("p")
  expect screen.after("as")[4..6]
    == ["Oat {w1} 100 333,333 on track", "Oat {w2} 200 666,666 on track"]
  expect io.read_text("out.csv") == csv_of([("Oat", w1), ("Oat", w2)])
}

test "it asks before replacing a file that it didn't write" {
  io.save("out.csv", "last week's")
  var screen = corrected_screen()
  expect mentions(screen.after("s"), "out.csv is already there")
  expect not screen.after("n").has("Saved out.csv") and io.read_text("out.csv") == "last week's"
  expect screen.after("sy").has("Saved out.csv") and io.read_text("out.csv") == repaired_text
}

test "it asks before replacing its own file, if someone has edited that since" {
  var screen = corrected_screen()
  _ = screen.after("su")
  _ = screen.after("a")
  edited = each(repaired_text.replace("Oat", "Pea"), repaired_text + "Pea,CCCCAA,GGGGTT")
  io.save("out.csv", edited)
  expect mentions(screen.after("s"), "out.csv is already there")
  expect io.read_text("out.csv") == edited
  expect screen.after("y").has("Saved out.csv") and io.read_text("out.csv") == sheet_text
}

test "a link to the sheet that's made after the start isn't saved through" {
  io.save("sheet.csv", sheet_text)
  var screen = corrected_screen()
  file_details.make_symlink("sheet.csv", "out.csv")
  expect screen.after("s").has("Not saved: out.csv is the sheet or the reads")
  expect io.read_text("sheet.csv") == sheet_text and screen.app.has_unsaved_changes()
}

test "a save that fails says so, and can be tried again" {
  var screen = corrected_screen()
  Fs.free_bytes = 0
  expect mentions(screen.after("s"), "Not saved: ") and not io.exists("out.csv")
  Fs.free_bytes = 1_000_000
  expect screen.after("s").has("Saved out.csv")
}

test "it asks before quitting with unsaved corrections" {
  var screen = corrected_screen()
  expect mentions(screen.after("q"), "Quit without saving?")
  expect not mentions(screen.after(escape), "Quit without") and not screen.session.has_quit()
  _ = screen.after("qy")
  expect screen.session.has_quit()
}
