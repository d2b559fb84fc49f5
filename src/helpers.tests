// Short ways to write tags and sheets in tests.
import ./sheet { Sheet }
import ./tags { Pair }

pub fn pair(text: Str) -> Pair { Pair.parse(text) else panic("{text} isn't a pair") }

// The samples are named S1, S2 and so on.
pub fn sheet_of(pairs: [Str]) -> Sheet {
  Sheet.new(List.filled_by(pairs.size, row => "S{row + 1}"), pairs.map(text => pair(text)))
}

// Six pairs that share no tag, and that no rewrite turns into one another.
pub const w1 = "AACCGTCA+CTGAAGTC"
pub const w2 = "GATCCATG+TCAGGACA"
pub const w3 = "CCATTGAC+GGTACATC"
pub const w4 = "TGGACTAG+ACCTTCGA"
pub const w5 = "CTAGACCT+GAGTCTAC"
pub const w6 = "AGTGCAGA+TTCCAGGT"

// Up to 64 tags, of which any two are at least four letters apart.
pub fn distant_tag(number: Size) -> Text {
  (a, b, c) = (number / 16, number / 4 % 4, number % 4)
  [a, b, c, (a + b + c) % 4].map(digit => ["AC", "CG", "GA", "TT"][digit]).join("")
}

// The pairs of a plate that has a first tag for each column and a second for each row, starting
// from those two `distant_tag`s.
pub fn plate(first: Size, columns: Size, second: Size, rows: Size) -> List<Text> {
  List.filled_by(
    columns * rows,
    well => "{distant_tag(first + well / rows)}+{distant_tag(second + well % rows)}",
  )
}
