// Short ways to write tags and sheets in tests.
import ./corrections { Correction }
import ./fixes { Rewrite }
import ./sheet { Sheet }
import ./tags { Pair }

pub fn pair(text: Str) -> Pair { Pair.parse(text) else panic("{text} isn't a pair") }

// The samples are named S1, S2 and so on.
pub fn sheet_of(pairs: [Str]) -> Sheet {
  Sheet.new(List.filled_by(pairs.size, row => "S{row + 1}"), pairs.map(text => pair(text)))
}

pub fn borrowed(texts: [Text]) -> List<Str> { texts.map(text => text[..]) }

// Each sample is its name and its listed pair.
pub fn csv_of(samples: [(Str, Str)]) -> Text {
  rows = samples.map(((name, text)) => "{name},{text.replace("+", ",")}\n")
  "Sample_ID,index,index2\n{rows.join("")}"
}

pub fn titles(found: [Correction]) -> List<Text> { found.map(each => each.title().text) }

pub fn swapped(text: Str) -> Text {
  (first, second) = text.cut('+')
  "{second else panic("{text} isn't a pair")}+{first}"
}

// A position in `fixes.all_rewrites()`.
pub type RewriteNumber = Int where 0 <= it < 31

// The pair that `rewrite` turns into `right`. Any rewrite comes full circle in four turns, so three
// make the mistake that it undoes.
pub fn mislabeled(right: Pair, rewrite: Rewrite) -> Pair {
  rewrite.apply(rewrite.apply(rewrite.apply(right)))
}

// Six pairs that share no tag, and that no rewrite turns into one another.
pub const w1 = "AACCGTCA+CTGAAGTC"
pub const w2 = "GATCCATG+TCAGGACA"
pub const w3 = "CCATTGAC+GGTACATC"
pub const w4 = "TGGACTAG+ACCTTCGA"
pub const w5 = "CTAGACCT+GAGTCTAC"
pub const w6 = "AGTGCAGA+TTCCAGGT"

pub const w1_swapped = "CTGAAGTC+AACCGTCA"
pub const w2_swapped = "TCAGGACA+GATCCATG"
pub const w3_swapped = "GGTACATC+CCATTGAC"

// Up to 64 tags, of which any two are at least four letters apart.
pub fn distant_tag(number: Size) -> Text {
  (a, b, c) = (number / 16, number / 4 % 4, number % 4)
  [a, b, c, (a + b + c) % 4].map(digit => ["AC", "CG", "GA", "TT"][digit]).join("")
}

// The pairs of a plate that has a first tag for each column and a second for each row, starting
// from those two `distant_tag`s.
pub fn plate(first: Size, columns: Size, second: Size, rows: Size) -> List<Text> {
  List.filled_by(
    columns * rows,
    well => "{distant_tag(first + well / rows)}+{distant_tag(second + well % rows)}",
  )
}
