// Follows the file of reads as it grows, unpacking it if it's gzipped.
import gzip
import io
import ./reads { Misaligned, Parser, WrongFormat }
import ./tags { Pair }

const gzip_first_byte = 0x1f
const unpacked_piece_bytes = 256 << 10

// A file that's written again in place may never be seen to shrink, so this much of what was last
// read has to be still there before reading on.
const tail_bytes = 1024

pub type Status =
  // There may be more to read now.
  | reading
  // All that the file holds has been counted.
  | caught_up
  // The file ends partway through a read's line, or partway through its gzip data.
  | unfinished
  // The disk failed, and the next step tries again.
  | retrying(Text)
  // Reading on could miscount, so the feed has ended for good.
  | stopped(Text)

pub unique type Feed {
  pub readonly status: Status = :reading,
  path: Path,
  file: io.File,
  offset: Size = 0,
  // The bytes just before `offset`.
  tail: List<u8> = [],
  unpacker: gzip.Decompressor? = none,
  parser: Parser = Parser.new(),
}

pub fn Feed.open(take path: Path) -> Feed {
  file = io.open(path)

  // Waiting on a pipe would freeze the screen.
  if file.stat().kind is not :file { fail file.error(:not_file) }
  Feed { path, file }
}

// Reads one more piece of the file, and calls `found` for each read in it.
pub fn Feed.step(edit self, found: fn(Pair)) {
  if @status is :stopped(_) { return }

  @status = @read_piece(found) catch e {
    match e {
      io.Error(problem) => :retrying(problem.unquoted())
      Misaligned(problem) =>
        :stopped("line {problem.line} doesn't fit FASTQ's four lines to a read")
      WrongFormat(problem) =>
        :stopped("line {problem.line} shows that the file isn't FASTQ, or one pair to a line")
      else => :stopped("the gzip data is damaged")
    }
  }
}

fn Feed.read_piece(edit self, found: fn(Pair)) -> Status {
  if edit @unpacker is some(unpacker) {
    unpacked = unpacker.read(unpacked_piece_bytes)
    if not unpacked.is_empty() {
      @parser.push(unpacked, found)
      return :reading
    }
  }

  if @was_rewritten() { return :stopped("the file was replaced or cut short") }

  var bytes = List<u8>()
  if not @file.read_more(@offset, edit bytes) {
    return if @is_unfinished() { :unfinished } else { :caught_up }
  }

  if @offset == 0 and bytes.first() == gzip_first_byte { @unpacker = gzip.Decompressor.new(:gzip) }
  @offset += bytes.size
  @tail = copy (@tail + bytes.last_items(tail_bytes)).last_items(tail_bytes)
  if edit @unpacker is some(unpacker) { unpacker.push(bytes) } else { @parser.push(bytes, found) }
  :reading
}

// A file that has only been moved away can still be followed.
fn Feed.was_rewritten(self) -> Bool {
  opened = @file.stat()
  opened.size < @offset
    or (io.stat(@path) is some(named) and not named.is_same_file(opened))
    or @file.read_exact(@offset - @tail.size, @tail.size) != @tail
}

fn Feed.is_unfinished(self) -> Bool {
  if @unpacker is some(unpacker) {
    unpacker.finish() catch _ { return true }
  }

  @parser.is_holding_read()
}
