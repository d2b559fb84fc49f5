// Short ways to write tags and sheets in tests.
import ./sheet { Sheet }
import ./tags { Pair }

pub fn pair(text: Str) -> Pair { Pair.parse(text) else panic("{text} isn't a pair") }

// The samples are named S1, S2 and so on.
pub fn sheet_of(pairs: [Str]) -> Sheet {
  Sheet.new(List.filled_by(pairs.size, row => "S{row + 1}"), pairs.map(text => pair(text)))
}
