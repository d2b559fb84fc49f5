// Finds the reads' tags in text that arrives in pieces. The text is FASTQ, with the tags in each
// read's title, or else has a pair such as ACGT+TTAG on each line.
import streams
import system
import ./tags { Pair }

const byte_order_mark = "\u{feff}"

// What the next line should be. The first line that isn't blank decides between the two formats.
type Expected = anything | pair | title | bases | plus | qualities

// A FASTQ read has four lines, and past a wrong one there's no telling where the reads begin.
pub data Misaligned { line: Size }

// The text doesn't begin with a title or a pair, or has a title among its pairs. So its lines
// needn't be one to a read.
pub data WrongFormat { line: Size }

pub unique type Parser {
  lines: streams.LineReader = streams.LineReader.new(system.no_limit),
  expected: Expected = :anything,
  is_inside_line: Bool = false,
}

pub fn Parser.new() -> Parser { Parser {} }

// Calls `found` once for each read, as soon as the line with its tags is complete. A read whose
// tags can't be made out is still a read, and has `Pair.blank()`.
pub fn Parser.push(edit self, take bytes: List<u8>, found: fn(Pair)) {
  if bytes.last() is some(last) { @is_inside_line = last != '\n' }
  while @next_line(edit bytes) {
    line = @lines.line().strip_prefix(byte_order_mark) else @lines.line()
    if @expected is :anything | :pair | :title and line.trim().is_empty() { continue }
    if @expected is :anything {
      @expected = format_of(line) else fail WrongFormat { line: @lines.number }
    }

    match @expected {
      :pair if line.starts_with("@") => fail WrongFormat { line: @lines.number }
      :anything | :pair => found(Pair.parse(line.trim()) else Pair.blank())
      :title if line.starts_with("@") => {
        found(pair_in_title(line) else Pair.blank())
        @expected = :bases
      }
      :bases => @expected = :plus
      :plus if line.starts_with("+") => @expected = :qualities
      :qualities => @expected = :title
      :title | :plus => fail Misaligned { line: @lines.number }
    }
  }
}

fn format_of(first_line: [u8]) -> Expected? {
  if first_line.starts_with("@") { return :title }
  if Pair.parse(first_line.trim()) is none { none } else { :pair }
}

fn Parser.next_line(edit self, edit bytes: List<u8>) -> Bool {
  @lines.next_from_buffer(edit bytes, false) catch _ { panic("lines have no limit") }
}

// True if a read has begun, and can't be counted until the rest of its line arrives.
pub fn Parser.is_holding_read(self) -> Bool {
  @is_inside_line and @expected is :anything | :pair | :title
}

// A title looks like "@M1:7:FC:1:1101:15589:1332 1:N:0:ACGT+TTAG". Its other words may have a
// molecule's own barcodes, which look just like tags, so the sequencer's field decides.
fn pair_in_title(title: [u8]) -> Pair? {
  for word in title.words() {
    if sequencer_tags(word) is some(letters) { return Pair.parse(letters) }
  }

  // Other programs write words such as BC:Z:ACGT+TTAG, after the read's name.
  var words = title.words()
  _ = words.next()
  while words.next() is some(word) {
    (_, field) = word.cut_last(':')
    if Pair.parse(field else word) is some(pair) { return pair }
  }

  none
}

// The last part of a word such as 1:N:0:ACGT+TTAG, whose N is Y if the read failed a quality check.
fn sequencer_tags(word: [u8]) -> [u8]? {
  (head, letters) = word.cut_last(':')
  (flags, _) = head.cut_last(':')
  if flags.ends_with(":N") or flags.ends_with(":Y") { letters } else { none }
}
