import file_details
import system { FakeDisk }

with Fs, Disk, FileInfo, FileControl = FakeDisk.new()

fn to(take path: Path) -> Destination {
  io.save("sheet.csv", "original")
  io.save("reads", "AA+CC\n")
  Destination.new(path, "sheet.csv", "reads")
}

test "the default name is the sheet's, marked as repaired" {
  expect default_path(each("runs/plate7.csv", "plate7.csv", "/plate7")).display()
    == "./plate7.repaired.csv"
}

test "a file that's already there is only replaced with leave" {
  out = to("out.csv")
  expect out.save("one", may_replace: false) == :saved
  expect out.save("two", may_replace: false) == :name_taken and io.read_text("out.csv") == "one"
  expect out.save("two", may_replace: true) == :saved and io.read_text("out.csv") == "two"
}

test "an input is never replaced, even through a link" {
  file_details.make_symlink("sheet.csv", "link")
  paths: List<Path> = ["sheet.csv", "./reads", "link"]
  out = to(paths[each(0..3)])
  expect out.save("repaired", may_replace: each(false, true)) == :would_replace_input
  expect io.read_text("sheet.csv") == "original" and io.read_text("reads") == "AA+CC\n"
}

test "a power cut leaves the old sheet or the new one" {
  out = to("out.csv")
  io.save("out.csv", "old")
  Disk.power_loss_after = each(0..8)
  outcome: Outcome? = out.save("new", may_replace: true) catch _ { none }
  Disk.restart(each(0..5))
  kept = io.read_text("out.csv")
  expect kept == "new" or (kept == "old" and outcome is none)
  expect io.read_text("sheet.csv") == "original"
}
