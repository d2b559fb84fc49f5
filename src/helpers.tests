// Short ways to write tags and sheets in tests.
import ./sheet { Sheet }
import ./tags { Pair }

pub fn pair(text: Str) -> Pair { Pair.parse(text) else panic("{text} isn't a pair") }

// The samples are named S1, S2 and so on.
pub fn sheet_of(pairs: [Str]) -> Sheet {
  Sheet.new(List.filled_by(pairs.size, row => "S{row + 1}"), pairs.map(text => pair(text)))
}

// Six pairs that share no tag, and that no rewrite turns into one another.
pub const w1 = "AACCGTCA+CTGAAGTC"
pub const w2 = "GATCCATG+TCAGGACA"
pub const w3 = "CCATTGAC+GGTACATC"
pub const w4 = "TGGACTAG+ACCTTCGA"
pub const w5 = "CTAGACCT+GAGTCTAC"
pub const w6 = "AGTGCAGA+TTCCAGGT"
