// Short ways to write tags, sheets and runs in tests.
import ./app { App }
import ./corrections { Correction }
import ./fixes { Rewrite }
import ./forecast { Plan }
import ./run { Run }
import ./sheet { Sheet }
import ./sheet_file { SheetFile }
import ./tags { Pair }

pub fn pair(text: Str) -> Pair { Pair.parse(text) else panic("{text} isn't a pair") }

// The samples are named S1, S2 and so on.
pub fn sheet_of(pairs: [Str]) -> Sheet {
  Sheet.new(List.filled_by(pairs.size, row => "S{row + 1}"), pairs.map(text => pair(text)))
}

pub fn borrowed(texts: [Text]) -> List<Str> { texts.map(text => text[..]) }

// Each sample is its name and its listed pair.
pub fn csv_of(samples: [(Str, Str)]) -> Text {
  rows = samples.map(((name, text)) => "{name},{text.replace("+", ",")}\n")
  "Sample_ID,index,index2\n{rows.join("")}"
}

// That many reads of each pair.
pub fn reads_of(sequenced: [Str], count: Size) -> List<(Str, Size)> {
  sequenced.map(text => (text, count))
}

fn one_by_one(reads: [(Str, Size)]) -> List<Pair> {
  reads.flat_map(((text, count)) => List.filled(count, pair(text)))
}

pub fn run_of(listed: [Str], reads: [(Str, Size)], mismatches: Size = 1) -> Run {
  var sorted = Run.new(sheet_of(listed), mismatches)
  for seen in one_by_one(reads) { sorted.add_read(seen) }
  sorted
}

pub const usual_plan = Plan { run_reads: 1_000_000, needed_reads: 20_000 }

// The reads are counted, but not yet studied.
pub fn add_reads(edit state: App, reads: [(Str, Size)]) {
  for seen in one_by_one(reads) { state.add_read(seen) }
}

// The monitor, once it has studied these reads.
pub fn app_of(samples: [(Str, Str)], reads: [(Str, Size)], plan: Plan = usual_plan) -> App {
  var state = App.new(SheetFile.parse(csv_of(samples)), plan, 1)
  add_reads(edit state, reads)
  state.study()
  state
}

pub fn titles(found: [Correction]) -> List<Text> { found.map(each => each.title().text) }

pub fn swapped(text: Str) -> Text {
  (first, second) = text.cut('+')
  "{second else panic("{text} isn't a pair")}+{first}"
}

pub fn rewritten(text: Str, rewrite: Rewrite) -> Text { "{rewrite.apply(pair(text))}" }

// A position in `fixes.all_rewrites()`.
pub type RewriteNumber = Int where 0 <= it < 31

// The pair that `rewrite` turns into `right`. Any rewrite comes full circle in four turns, so three
// make the mistake that it undoes.
pub fn mislabeled(right: Str, rewrite: Rewrite) -> Text {
  rewritten(rewritten(rewritten(right, rewrite), rewrite), rewrite)
}

// Six pairs that share no tag, and that no rewrite turns into one another.
pub const w1 = "AACCGTCA+CTGAAGTC"
pub const w2 = "GATCCATG+TCAGGACA"
pub const w3 = "CCATTGAC+GGTACATC"
pub const w4 = "TGGACTAG+ACCTTCGA"
pub const w5 = "CTAGACCT+GAGTCTAC"
pub const w6 = "AGTGCAGA+TTCCAGGT"

pub const w1_swapped = "CTGAAGTC+AACCGTCA"
pub const w2_swapped = "TCAGGACA+GATCCATG"
pub const w3_swapped = "GGTACATC+CCATTGAC"

// The first six letters of each tag of w1, w2 and w3.
pub const s1 = "AACCGT+CTGAAG"
pub const s2 = "GATCCA+TCAGGA"
pub const s3 = "CCATTG+GGTACA"

pub const short_run: [(Str, Size); 4] = [(s1, 100), (s2, 200), (s3, 300), ("AACCGN+CTGAAG", 10)]

// Each second tag is listed reversed and complemented.
pub const backward_samples: [(Str, Str); 3] = [
  ("Oat", "AACCGTCA+GACTTCAG"),
  ("Rye", "GATCCATG+TGTCCTGA"),
  ("Teff", "CCATTGAC+GATGTACC"),
]

// Of those, Oat's second tag reads the same backward, and Rye's nearly does, so this fills both.
pub const chance_fit = "All 3 samples: complement the second tag, then cut"

// Up to 64 tags, of which any two are at least four letters apart.
pub fn distant_tag(number: Size) -> Text {
  (a, b, c) = (number / 16, number / 4 % 4, number % 4)
  [a, b, c, (a + b + c) % 4].map(digit => ["AC", "CG", "GA", "TT"][digit]).join("")
}

// The pairs of a plate that has a first tag for each column and a second for each row, starting
// from those two `distant_tag`s.
pub fn plate(first: Size, columns: Size, second: Size, rows: Size) -> List<Text> {
  List.filled_by(
    columns * rows,
    well => "{distant_tag(first + well / rows)}+{distant_tag(second + well % rows)}",
  )
}

// Two plates of 96 wells have each other's second tags.
pub fn crossed_plates(other_samples: [(Str, Str)] = [], plan: Plan = usual_plan) -> App {
  (a, b, x, y) = (0, 12, 24, 32)
  listed = plate(a, 12, y, 8) + plate(b, 12, x, 8)
  sequenced = plate(a, 12, x, 8) + plate(b, 12, y, 8)
  names = List.filled_by(listed.size, row => "P{row + 1}")
  app_of(
    List.filled_by(listed.size, row => (names[row][..], listed[row][..])) + other_samples,
    reads_of(borrowed(sequenced), 100),
    plan,
  )
}
