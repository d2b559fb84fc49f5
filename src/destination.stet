// The file that the repaired sheet is saved in.
import io

pub type Destination { pub readonly path: Path, sheet: Path, reads: Path }

pub type Outcome = saved | name_taken | would_replace_input

pub fn Destination.new(take path: Path, take sheet: Path, take reads: Path) -> Destination {
  Destination { path, sheet, reads }
}

// For runs/plate7.csv, this is plate7.repaired.csv, in the working folder.
pub fn default_path(sheet: Str) -> Path {
  (before, after) = sheet.cut_last('/')
  "./{(after else before).trim_suffix(".csv")}.repaired.csv"
}

// True if the path leads to the lab's sheet or the reads, by whatever name.
pub fn Destination.is_an_input(self) -> Bool {
  claim if succeeds and not result {
    io.is_same_file(@path, @sheet) returned false and io.is_same_file(@path, @reads) returned false
  }

  io.is_same_file(@path, @sheet) or io.is_same_file(@path, @reads)
}

// True if the file can be read, and has just `text` in it.
pub fn Destination.holds(self, text: Str) -> Bool {
  found = io.read(@path, max_bytes: text.size) catch _ { return false }
  found == text.bytes
}

// The file ends up with all of `text`, or else as it was.
pub fn Destination.save(self, text: Str, may_replace: Bool) -> Outcome {
  // A file is only replaced with leave, and after a check that it isn't an input.
  claim before io.save(_, _, _) { may_replace and last Destination.is_an_input returned false }

  // It writes nothing but `text` at its path, and only says :saved if it has.
  claim before io.save(path, bytes, _) { path == @path and bytes == text.bytes }
  claim before io.save_new(path, bytes, _) { path == @path and bytes == text.bytes }
  claim never uses files except [files.read, io.save, io.save_new]
  claim if succeeds and result is :saved { io.save returned _ or io.save_new returned _ }

  if @is_an_input() { return :would_replace_input }

  if may_replace {
    io.save(@path, text)
  } else {
    io.save_new(@path, text) catch io.Error { reason: :exists, .. } { return :name_taken }
  }

  :saved
}
