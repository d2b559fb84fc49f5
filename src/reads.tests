import ./helpers { pair }

// The second read's qualities look like a title, and the third's like a plus line.
const fastq = """
  @M1:7:FC:1:1101:1:1:GG+TT 1:N:0:ACGT+TTAG
  GATTACA
  +
  IIIIIII
  @M1:7:FC:1:1101:1:2 1:N:0:ANGT+TTAG length=7\r
  GATTACA\r
  +\r
  @I 1:A+A\r
  @M1:7:FC:1:1101:1:3 1:N:0:12
  G
  +
  +
  @M1:7:FC:1:1101:1:4 1:N:0:CCCC+GGGG

  +


  """

const in_fastq = [pair("ACGT+TTAG"), pair("ANGT+TTAG"), Pair.blank(), pair("CCCC+GGGG")]
const plain = "\nACGT+TTAG\r\n\n  acgt+ttag \nnonsense\nCCCC+GGGG\n"
const in_plain = [pair("ACGT+TTAG"), pair("ACGT+TTAG"), Pair.blank(), pair("CCCC+GGGG")]

// Pushes pieces of the given sizes, and then the rest.
fn pairs_in(text: [u8], sizes: [u8] = []) -> List<Pair> {
  var parser = Parser.new(), found = List<Pair>(), at = 0
  for size in sizes {
    end = min(at + size % 16, text.size)
    parser.push(copy text[at..end], one => found.push(one))
    at = end
  }

  parser.push(copy text[at..], one => found.push(one))
  found
}

test "each read is found once, however the text is cut up" (sizes: List<u8>) {
  expect pairs_in(fastq, sizes) == in_fastq
  expect pairs_in(plain, sizes) == in_plain
}

test "a byte-order mark doesn't hide the format" {
  expect pairs_in("\u{feff}" + fastq) == in_fastq
  expect pairs_in("\u{feff}AC+GT\n") == [pair("AC+GT")]
}

test "half a line is held until the rest arrives" {
  var parser = Parser.new(), found = List<Pair>()
  parser.push(copy "AC+GT\nAC+G".bytes, one => found.push(one))
  expect found == [pair("AC+GT")] and parser.is_holding_read()
  parser.push(copy "G\n".bytes, one => found.push(one))
  expect found == [pair("AC+GT"), pair("AC+GG")] and not parser.is_holding_read()
}

test "FASTQ that has lost a line is refused where that shows" {
  expect pairs_in("@a 1:AC+GT\n+\nII\n@b 1:AC+GT\n") fails Misaligned { line: 3 }
  expect pairs_in("@a 1:AC+GT\nGA\n+\nII\nGA\n") fails Misaligned { line: 5 }
}

test "no bytes make the parser panic" (bytes: List<u8>) {
  _ = pairs_in(concat([each("", "@", "AC+GT\n"), bytes, "\n"])) catch _ { return }
}

fn fastq_titled(title: Str) -> Text { "@{title}\nGATTACA\n+\nIIIIIII\n" }

test "a molecule's barcodes aren't taken for the tags when an archive has renamed the read" {
  expect pairs_in(fastq_titled("SRR1.1 M1:7:FC:1:1101:1:1:GG+TT 1:N:0:ACGT+TTAG"))
    == [pair("ACGT+TTAG")]
}

// What a title may have besides the sequencer's field, such as 1:N:0:ACGT+TTAG.
table Word           | text: Str {
  name               | "M1:7:FC:1:1101:1:1"
  name_with_barcodes | "M1:7:FC:1:1101:1:1:GG+TT"
  accession          | "SRR1.1"
  length             | "length=7"
  barcodes           | "RX:Z:GG+TT"
  strand             | "+"
}

type Words = List<Word> where it.size <= 3

test "the tags are those in the sequencer's field, whatever else is in the title" (
  before: Words,
  after: Words,
) {
  (field, tags) = each(
    ("1:N:0:ACGT+TTAG", pair("ACGT+TTAG")),
    ("2:Y:18:ACGT+TTAG", pair("ACGT+TTAG")),
    ("1:N:0:12", Pair.blank()),
  )
  words = before.map(word => word.text) + [field] + after.map(word => word.text)
  expect pairs_in(fastq_titled(words.join(each(" ", "\t")))) == [tags]
}

test "without the sequencer's field, the tags are the first pair after the read's name" {
  name = Word.name_with_barcodes.text
  expect pairs_in(fastq_titled("{name} BC:Z:ACGT+TTAG RX:Z:GG+TT")) == [pair("ACGT+TTAG")]
  expect pairs_in(fastq_titled(name)) == [Pair.blank()]
}

test "FASTQ that begins with some other line isn't counted a line at a time" {
  expect pairs_in("nohup: ignoring input\n" + fastq) fails WrongFormat { line: 1 }
}

test "however a file begins, its reads are either counted once each or refused" {
  read = fastq_titled("M1 1:N:0:ACGT+TTAG")
  text = each(
    read[each(0..read.size)..] + read.repeat(2),
    "# run 7\n" + read.repeat(3),
    "i7+i5\n" + "ACGT+TTAG\n".repeat(3),
    "ACGT+TTAG\n" + read.repeat(2),
    ">M1 1:N:0:ACGT+TTAG\nGATTACA\n".repeat(3),
  )
  found = pairs_in(text) catch _ { return }
  expect found == List.filled(text.count("ACGT+TTAG"), pair("ACGT+TTAG"))
}

test "tags that follow a tab are found" {
  title = "r1\tBC:Z:AACCGTCA+CTGAAGTC" + each("", "\tQT:Z:IIIIIIII")
  expect pairs_in(fastq_titled(title)) == [pair("AACCGTCA+CTGAAGTC")]
}

test "a title's tags are the same whichever of its spaces are tabs" (words: List<(Bool, Word)>) {
  var spaced = "{each(Word.name, Word.name_with_barcodes).text}", mixed = copy spaced
  for (is_tab, word) in words.first_items(4) {
    spaced.add(" {word.text}")
    mixed.add("{if is_tab { "\t" } else { " " }}{word.text}")
  }

  ending = each("", " BC:Z:ACGT+TTAG", " 1:N:0:ACGT+TTAG")
  expect pairs_in(fastq_titled(mixed + ending)) == pairs_in(fastq_titled(spaced + ending))
}
