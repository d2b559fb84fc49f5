import ./helpers { pair }

const illumina = """
  [Header],,,
  Experiment Name,"Barley; wheat, too",,
  [Reads],,,
  Index2Cycles,8,,
  ,,,
  [BCLConvert_Data],,,
  Sample_Name,Sample_ID,Index,Index2
  first,"Barley, wild",ACGTACGT,TTAGGCAT
  ,,,
  second,Wheat, ggtccaga ,CAGTTCAA
  [Cloud_Data],,,
  Sample_ID,ProjectName,,
  Wheat,Cereals,,
  """

const header = "Sample_ID,index,index2\n"

test "the table is found among an Illumina sheet's sections" {
  parsed = SheetFile.parse(illumina).sheet
  expect parsed.names.value == ["Barley, wild", "Wheat"]
  expect parsed.pairs == [pair("ACGTACGT+TTAGGCAT"), pair("GGTCCAGA+CAGTTCAA")]
}

test "a plain table may come from any spreadsheet" {
  text = each(
    "sample,i7,i5\nOat,AAAA,CCCC",
    "\u{feff}i5;i7;Name\r\nCCCC;AAAA;Oat\r\n",
    "\"Sample\"\t\"i7\"\t\"i5\"\tNote\n\nOat\tAAAA\tCCCC\n",
  )
  parsed = SheetFile.parse(text).sheet
  expect parsed.names.value == ["Oat"] and parsed.pairs == [pair("AAAA+CCCC")]
}

test "a sheet without a table or without samples is refused" {
  expect SheetFile.parse(each("", "Sample_ID,index\nOat,AAAA\n")) fails Problem.no_header
  expect SheetFile.parse(header) fails Problem.no_samples
}

test "a bad row is refused by its line" {
  letters = each("", "AANA", "AA-A", "A".repeat(22))
  expect SheetFile.parse("{header}\nOat,{letters},CCCC\n") fails Problem.bad_tag(3, _)
  expect SheetFile.parse("{header}Oat,AAAA\n") fails Problem.bad_tag(2, "")
  expect SheetFile.parse("{header},AAAA,CCCC\n") fails Problem.no_name(2)
  expect SheetFile.parse("{header}Oat,\"AAAA,CCCC\n") fails csv.ParseError { .. }
}

test "a sheet that gives two samples one pair is refused" {
  text = "{header}Oat,AAAA,CCCC\nRye,GGGG,CCCC\nRice,aaaa,cccc\n"
  expect SheetFile.parse(text) fails Problem.same_tags(2, 4)
}

test "a broken section after the table is refused too" {
  expect SheetFile.parse("{header}Oat,AAAA,CCCC\n[Notes]\n\"open") fails csv.ParseError { .. }
}

test "a repair changes only the tags that differ" {
  file = SheetFile.parse(illumina)
  expect file.repaired(file.sheet) == illumina

  corrected = Sheet.new(file.sheet.names, [pair("TTAGGCAT+ACGTACGT"), pair("GGTCCAGA+TTGAACTG")])
  expect file.repaired(corrected)
    == illumina.replace("ACGTACGT,TTAGGCAT", "TTAGGCAT,ACGTACGT").replace("CAGTTCAA", "TTGAACTG")
}

test "a repaired sheet keeps its spreadsheet's habits, and reads back as corrected" (note: Text) {
  (mark, ending, separator) = (each("", "\u{feff}"), each("\n", "\r\n"), each(",", ";", "\t"))
  quoted = "\"{note.replace("\"", "\"\"")}\""
  rows = ["i5|Name|i7|Note", "", "\"CCCC\"|Oat|AAAA|NOTE", "GGGG|Rye|TTTT"]
  layout = mark + rows.join(ending).replace("|", separator)
  file = SheetFile.parse(layout.replace("NOTE", quoted))

  corrected = Sheet.new(file.sheet.names, [pair("AAAA+ACACA"), pair("GT+GGGG")])
  expected = layout.replace("CCCC", "ACACA").replace("TTTT", "GT").replace("NOTE", quoted)
  expect file.repaired(corrected) == expected
  expect SheetFile.parse(expected).sheet == corrected
}

test "no text makes the parser panic" (text: Text) {
  _ = SheetFile.parse(header + text) catch _ { return }
}

test "a repair keeps the spaces around a tag" {
  padded = each(" AAAA ", "\tAAAA", "\"AAAA\n\"", "\" AAAA\r\n\"")
  text = "{header}Oat,{padded},CCCC\nRye,GGGG, TTTT\n"
  file = SheetFile.parse(text)
  expect file.repaired(Sheet.new(file.sheet.names, [pair("GT+CCCC"), pair("GGGG+CA")]))
    == text.replace("AAAA", "GT").replace("TTTT", "CA")
}

// What may come before a sample's row, and how a tag may be written, with # for its letters.
table Gap    | text: Str {
  nothing    | ""
  blank_line | "\n"
  blank_row  | "||\n"
  spaces     | "  \n"
}

table Wrapping | text: Str {
  bare         | "#"
  padded       | " #  "
  quoted       | "\"#\""
  two_lines    | "\"#\n\""
}

data Line { gap: Gap, first: Wrapping, second: Wrapping, has_note: Bool, is_swapped: Bool }
type Lines = List<Line> where 1 <= it.size <= 6

// Every sample is named as its first tag is spelled, to mislead a repair that searches for the tag.
fn laid_out(lines: [Line], is_corrected: Bool) -> Text {
  var text = "\n[Header]\n\"Run\n\n7\"|x\n\n[Data]\ni5|Name|i7|Note"
  for row, line in lines {
    (one, other) = ("A".repeat(row) + "C", "G".repeat(row) + "TT")
    (first, second) = if is_corrected and line.is_swapped {
      (other, one)
    } else {
      (one, other.lower_ascii())
    }

    cells = [line.second.text.replace("#", second), one, line.first.text.replace("#", first)]
    text.add("\n{line.gap.text}{cells.join("|")}")
    if line.has_note { text.add("|\"é \"\"{one}\"\"\n|{other}\"") }
  }

  text
}

test "in any layout, a repair gives the file that the lab should have written" (lines: Lines) {
  (mark, ending, separator) = each(("", "\n", ","), ("\u{feff}", "\r\n", ";"), ("", "\r\n", "\t"))
  texts = [false, true].map(is_corrected => {
    mark + laid_out(lines, is_corrected).replace("\n", ending).replace("|", separator)
  })

  corrected = SheetFile.parse(texts[1]).sheet
  expect corrected.size() == lines.size
  expect SheetFile.parse(texts[0]).repaired(corrected) == texts[1]
}

test "the check of a repair refuses any other change, and any change that's missing" {
  file = SheetFile.parse(illumina)
  right = illumina.replace("CAGTTCAA", "TTGAACTG")
  corrected = SheetFile.parse(right).sheet
  expect file.is_repaired_as(right, corrected)

  (written, wrong) = each(
    ("TTGAACTG", "CAGTTCAA"),
    ("TTGAACTG", "TTGAACT"),
    ("TTGAACTG", "\"TTGAACTG\""),
    ("TTGAACTG", "\"TTGAACTG"),
    (" ggtccaga ", "ggtccaga"),
    ("second,Wheat", "second,Wheatt"),
    ("second", "seconda"),
    ("Cereals", "Gereals"),
    ("Cereals,,", "Cereals,ACGT,"),
    ("[Reads]", "\n[Reads]"),
    ("\n", "\r\n"),
  )
  expect not file.is_repaired_as(right.replace(written, wrong), corrected)
}

test "a second plate's samples aren't passed over" {
  text = "[Plate 1]\n{header}Oat,AAAA,CCCC\n[Plate 2]\n{header}Rye,GGGG,TTTT\n"
  expect SheetFile.parse(text) fails Problem.outside_table(6)
}

test "an adapter's letters, or a second table that's empty, aren't taken for a sample" {
  text = "[Settings]\nAdapter,CTGTCTCTTATACACATCT,\n{header}Oat,AAAA,CCCC\n[Plate 2]\n{header}"
  expect SheetFile.parse(text).sheet.names.value == ["Oat"]
}

// What may come before a sample's row, in a sheet that has been pasted together or sorted.
table Divider    | text: Str {
  nothing        | ""
  blank_row      | ",,\n"
  title          | "[Plate]\n"
  headings       | "Sample_ID,index,index2\n"
  section        | "[Data],,\nSample_ID,index,index2\n"
  other_headings | "[More]\nWell,Note,Plate,sample,i7,i5\n"
  other_section  | "[Cloud_Data]\nSample_ID,ProjectName\nS1,Cereals\n"
}

type Dividers = List<Divider> where 1 <= it.size <= 5

fn Divider.has_headings(self) -> Bool { self is :headings | :section | :other_headings }

test "a sheet that's taken has every sample in the file" (dividers: Dividers) {
  // A row is laid out by the headings above it, or else by the first ones.
  var layout = dividers.first_where(each => each.has_headings()) else Divider.headings
  var text = "", pairs = List<Pair>()
  for row, divider in dividers {
    if divider.has_headings() { layout = divider }

    indent = if layout is :other_headings { "A1,,1," } else { "" }
    first = "A".repeat(row) + "C"
    text.add("{divider.text}{indent}S{row + 1},{first},GT\n")
    pairs.push(pair("{first}+GT"))
  }

  is_one_table =
    dividers[0].has_headings() and dividers[1..].all(each => each is :nothing | :blank_row)
  file = SheetFile.parse(text) catch _ {
    expect not is_one_table
    return
  }

  expect file.sheet.pairs == pairs
}

test "a second plate beside the first is refused" {
  text = """
    Sample_ID,index,index2,,Sample_ID,index,index2
    Oat,AACCGTCA,CTGAAGTC,,Teff,CCATTGAC,GGTACATC
    Rye,GATCCATG,TCAGGACA,,Corn,TGGACTAG,ACCTTCGA
    """
  expect refused_line(text) == 1
}

test "a second plate is refused though its columns and headings differ from the first's" {
  first = "[Data]\n{header}Oat,AACCGTCA,CTGAAGTC\nRye,GATCCATG,TCAGGACA\n"
  headings = each("Lane,Sample ID,index,index2", "Lane,Sample_ID,I7_Index,I5_Index")
  second = "[Plate2]\n{headings}\n1,Teff,CCATTGAC,GGTACATC\n"
  expect refused_line(first + second) == 7
  expect refused_line(second + first) == 3
}

test "other columns of a sample's own row may hold tags" {
  text = """
    [Settings]
    Adapter,CTGTCTCTTATACACATCT
    [Data]
    Sample_ID,I7_Index_ID,index,I5_Index_ID,index2
    Oat,AACCGTCA,AACCGTCA,CTGAAGTC,CTGAAGTC
    """
  expect SheetFile.parse(text).sheet.pairs == [pair("AACCGTCA+CTGAAGTC")]
}

// The line that the refusal names, or none if the sheet is taken.
fn refused_line(text: Str) -> Int? {
  _ = SheetFile.parse(text) catch Problem(problem) {
    (place, _) = "{problem}".cut(':')
    return place.trim_prefix("line ").to_int() else panic("{problem} doesn't name one line")
  }

  none
}

table Headings | name_and_tags: Str {
  usual        | "Sample_ID,index,index2"
  short        | "Sample, I7 ,I5"
  misnamed     | "Sample ID,Index,Index2"
  foreign      | "Library,I7_Index,I5_Index"
  absent       | ",,"
}

type Handful = Int where 0 <= it <= 3
type Letters = Int where 6 <= it <= 21

// A table of `more_samples` + 1 samples, after `indent` other columns.
data Plate { headings: Headings, indent: Handful, more_samples: Handful, letters: Letters }

fn Plate.lines(self) -> List<Text> {
  samples = List.filled_by(@more_samples + 1, row => {
    "P{row},{"ACGT"[row..row + 1].repeat(@letters)}, {"g".repeat(@letters)}"
  })

  (["{@headings.name_and_tags}"] + samples).map(line => ",".repeat(@indent) + line)
}

const first_plate: List<Text> = ["Sample_ID,index,index2", "Oat,AAAC,CCCA", "Rye,GGGT,TTTG"]

test "a plate above or below the first is refused at its first sample, however it's laid out" (
  other: Plate,
) {
  (first, second) = (first_plate.join("\n"), other.lines().join("\n"))
  expect refused_line("{first}\n[Plate 2]\n{second}") == 6

  // With headings that are known, the upper plate is the first.
  expect refused_line("{second}\n[Data]\n{first}")
    == if other.headings is :usual | :short { other.more_samples + 5 } else { 2 }
}

test "a plate on either side of the first is refused at its headings, wherever they are" (
  other: Plate,
) {
  if other.headings is :foreign | :absent { return }

  (rows_down, is_on_the_left) = (each(0..3), each(false, true))
  blank = ",".repeat(other.indent + 2)
  beside = List.filled(rows_down, blank) + other.lines()
  lines = List.filled_by(max(beside.size, first_plate.size), row => {
    (first, second) = (first_plate.get(row) else ",,", beside.get(row) else blank)
    if is_on_the_left { "{second},{first}" } else { "{first},{second}" }
  })

  expect refused_line(lines.join("\n")) == rows_down + 1
}

test "what only looks a little like another plate isn't refused" {
  (above, headings, cells, below) = each(
    (",Code,ACGTA,TTGCAG", "", "", "Code,TTGCAG,,ACGTA"),
    ("Adapter,{"A".repeat(22)},TTGCAG", "", "", "Adapter,ACGTNA,TTGCAG"),
    ("", ",i7,Sample_Name", ",N701,Oats", ""),
    ("", ",Sample_Well,Index_Well", ",I7,I5", ""),
  )
  text = "{above}\nsample,index,index2{headings}\nOat,AAAA,CCCC{cells}\n[Notes]\n,{below}\n"
  expect refused_line(text) is none
}

test "a plate that begins higher up is refused, even if its one sample is beside the headings" {
  text = ",,,Library,I7_Index,I5_Index\nsample,i7,i5,Teff,CCATTG,GGTACA\nOat,AAAA,CCCC\n"
  expect refused_line(text) == 2
}
