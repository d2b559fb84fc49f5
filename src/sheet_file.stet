// A sample sheet as the lab keeps it: a CSV table, which may be one section of a longer file, as in
// Illumina's sheets.
import csv
import ./sheet { Clash, Sheet }
import ./tags { Pair, Tag, max_letters }

// The headings that each column may have, in lower case and in order of preference.
const name_headings = ["sample_id", "sample", "sample_name", "name"]
const first_headings = ["index", "i7"]
const second_headings = ["index2", "i5"]

// In a column that isn't known to hold tags, fewer letters than this may just be a word or a code.
const least_letters_anywhere = 6

pub type Problem =
  | no_header
  | no_samples
  | no_name(line: Size)
  | bad_tag(line: Size, cell: Text)
  | same_tags(line: Size, other_line: Size)
  | outside_table(line: Size)
  | table_beside(line: Size)

pub Problem is Shown {
  fn text(self) -> LogLine {
    match self {
      :no_header => "no row has the headings Sample_ID, index and index2"
      :no_samples => "it lists no samples"
      :no_name(line) => "line {line}: the sample has no name"
      :bad_tag(line, cell) =>
        "line {line}: a tag is 1 to {max_letters} of the letters A, C, G and T, and not {cell}"
      :same_tags(line, other_line) =>
        "lines {line} and {other_line} give two samples tags that can't be told apart"
      :outside_table(line) =>
        "line {line}: this sample is outside the first table, and they all have to be in one"
      :table_beside(line) =>
        "line {line}: a second table begins beside the first, and the samples have to be in one"
    }
  }
}

data Columns { name: Size, first: Size, second: Size }

// A sample's row: its number, as `csv.with_changes` counts them, and its cells as they're written.
data Row { number: Size, cells: List<Text> }

pub type SheetFile {
  pub readonly sheet: Sheet,
  text: Text,
  separator: csv.Separator,
  columns: Columns,
  rows: List<Row>,
}

pub fn SheetFile.parse(text: Str) -> SheetFile {
  claim if succeeds { result.text == text }

  separator = find_separator(text) else fail Problem.no_header
  var reader = csv.reader(text, separator)
  columns = skip_to_table(edit reader)
  headings = copy reader.row
  check_rows_above(text, separator, columns, reader.row_number)
  check_beside_table(reader, columns, [])

  var names = List<Text>(), pairs = List<Pair>(), lines = List<Size>(), rows = List<Row>()
  while reader.next() and not is_section_title(reader.row) {
    if reader.row.all(each => each.is_blank()) { continue }

    name = cell(reader, columns.name)
    if name.is_empty() { fail Problem.no_name(reader.line) }
    names.push(name)
    pairs.push(Pair {
      first: tag_in(reader, columns.first),
      second: tag_in(reader, columns.second),
    })

    check_beside_table(reader, columns, headings)
    lines.push(reader.line)
    rows.push(Row { number: reader.row_number, cells: reader.row })
  }

  check_rows_below(edit reader, columns)
  if pairs.is_empty() { fail Problem.no_samples }
  parsed = Sheet.new(names, pairs) catch Clash { earlier, later } {
    fail Problem.same_tags(lines[earlier], lines[later])
  }

  SheetFile { sheet: parsed, text, separator, columns, rows }
}

// A sample that's outside the table would go unwatched, and a correction could give its pair to
// another sample.
fn check_has_no_sample(reader: csv.Reader, columns: Columns) {
  tags = reader.row.filter_map(each => parse_tag(each.trim()))
  if tags.count(tag => tag.size() >= least_letters_anywhere) >= 2
      or [columns.first, columns.second].all(at => parse_tag(cell(reader, at)) is not none) {
    fail Problem.outside_table(reader.line)
  }
}

// This checks the row of headings too, since a table that began higher up may have a sample there.
fn check_rows_above(text: Str, separator: csv.Separator, columns: Columns, heading_row: Size) {
  var reader = csv.reader(text, separator)
  while reader.next() {
    check_has_no_sample(reader, columns)
    if reader.row_number == heading_row { return }
  }
}

// Reading every row also finds bad CSV now, and not when it's saved.
fn check_rows_below(edit reader: csv.Reader, first_columns: Columns) {
  var columns = first_columns
  while reader.next() {
    columns = find_columns(reader.row) else columns
    check_has_no_sample(reader, columns)
  }
}

// A sample's other columns may hold tags, so a table alongside is only known by its headings.
fn check_beside_table(reader: csv.Reader, columns: Columns, headings_above: [Text]) {
  var others = List<Text>()
  for at, each in reader.row {
    // In one of the table's own columns, these are wells of a plate.
    is_a_well = each.trim() is "I7" | "I5" and headings_above.get(at)?.is_blank() == false
    if at != columns.first and at != columns.second and not is_a_well { others.push(each) }
  }

  if find_column(others, first_headings) is not none
      and find_column(others, second_headings) is not none {
    fail Problem.table_beside(reader.line)
  }
}

// Returns the file's text with the tags that differ in `corrected` replaced, and every other byte
// as the lab wrote it.
pub fn SheetFile.repaired(self, corrected: Sheet) -> Text {
  require corrected.names == @sheet.names
  claim @is_repaired_as(result, corrected)

  var changes = List<csv.Change>()
  for row, pair in corrected.pairs {
    listed = @sheet.pairs[row]
    if pair.first != listed.first {
      changes.push(@rows[row].retagged(@columns.first, pair.first))
    }

    if pair.second != listed.second {
      changes.push(@rows[row].retagged(@columns.second, pair.second))
    }
  }

  text = csv.with_changes(@text, csv.Writer.for_programs(@separator), changes) catch _ {
    panic("the whole text was read when it was parsed")
  }

  // Nothing is proved of what `csv` writes, and a wrong sheet would mislabel the lab's samples.
  if not @is_repaired_as(text, corrected) { panic("the repaired sheet failed its check") }
  text
}

// True if `text` reads back as `corrected`, and differs from this file only in its samples' tags.
pub fn SheetFile.is_repaired_as(self, text: Str, corrected: Sheet) -> Bool {
  back = SheetFile.parse(text) catch _ { return false }
  back.sheet == corrected
    and back.cells_without_tags() == @cells_without_tags()
    and without_bases(text) == without_bases(@text)
}

// Every row of the file, with the samples' tags blanked out.
fn SheetFile.cells_without_tags(self) -> List<List<Text>> {
  sample_rows = Set.of(@rows.map(row => row.number))
  var reader = csv.reader(@text, @separator), rows = List<List<Text>>()
  while reader.next() catch _ { panic("the whole text was read when it was parsed") } {
    var cells = copy reader.row
    if sample_rows.has(reader.row_number) {
      for column in [@columns.first, @columns.second] { cells[column].clear() }
    }

    rows.push(cells)
  }

  rows
}

// This keeps what a comparison of cells would miss, such as quotes, blank lines and line endings.
fn without_bases(text: Str) -> List<u8> {
  text.bytes.filter(byte => not "ACGTacgt".bytes.has(byte))
}

// Any spaces around the old tag are kept.
fn Row.retagged(self, column: Size, tag: Tag) -> csv.Change {
  written = @cells[column]
  :set(@number, column, written.replace(written.trim(), "{tag}"))
}

// The sections above the table would mislead `csv.guess_separator`, so this looks for the headings.
fn find_separator(text: Str) -> csv.Separator? {
  separators: [csv.Separator; 3] = [',', ';', '\t']
  for line in text.trim_prefix("\u{feff}").lines() {
    for separator in separators {
      cells = csv.rows(line, separator) catch _ { continue }
      if cells.any(row => find_columns(row) is not none) { return separator }
    }
  }

  none
}

fn skip_to_table(edit reader: csv.Reader) -> Columns {
  while reader.next() {
    if find_columns(reader.row) is some(columns) { return columns }
  }

  fail Problem.no_header
}

fn find_columns(row: [Text]) -> Columns? {
  Columns {
    name: try find_column(row, name_headings),
    first: try find_column(row, first_headings),
    second: try find_column(row, second_headings),
  }
}

fn find_column(row: [Text], headings: [Str]) -> Size? {
  for heading in headings {
    if row.find_where(each => each.trim().equals_no_case_ascii(heading)) is some(at) { return at }
  }

  none
}

// A title such as [Cloud_Data] stands alone in its row.
fn is_section_title(row: [Text]) -> Bool {
  [title, ..] = row else return false
  title.starts_with("[") and title.trim().ends_with("]") and row[1..].all(each => each.is_blank())
}

// A row may leave off its last cells.
fn cell(reader: csv.Reader, column: Size) -> Str { reader.row.get(column)?.trim() else "" }

fn tag_in(reader: csv.Reader, column: Size) -> Tag {
  letters = cell(reader, column)
  parse_tag(letters) else fail Problem.bad_tag(reader.line, letters)
}

fn parse_tag(letters: Str) -> Tag? {
  tag = try Tag.parse(letters)
  if 1 <= letters.size <= max_letters and tag.has_only_bases() { tag } else { none }
}
