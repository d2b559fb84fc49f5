// Searches for tags that have slipped by one row.
import ./corrections { Correction }
import ./fixes { Column, Direction, Shift }
import ./forecast { Plan }
import ./rewrites
import ./run { Stray }
import ./sheet { Sheet, all_fit_in }
import ./study { Study }
import ./tags { Pair }
import ./tally { Tally }

// `rewritten` has the rewrites that the same study found.
pub fn find(study: Study, rewritten: [Correction]) -> List<Correction> {
  claim every correction in result { study.allows(correction) and correction.fix is :shift(_) }

  unexplained = unexplained_strays(study, rewritten)
  possible_shifts(study).filter_map(shift => try_shift(study, shift, unexplained))
}

// Moves the row that `shift` vacates up or down the sheet, to the nearest row from which the shift
// passes the same checks as those that are offered. Returns none if there's no such row.
pub fn move_vacated_row(
  shift: Shift,
  toward: Direction,
  current: Sheet,
  counts: Tally,
  strays: [Stray],
  mismatches: Size,
  plan: Plan,
) -> Correction? {
  require counts.by_sample.size == current.size()
  claim if result is some(chosen) {
    chosen.fix is :shift(moved)
      and moved.is_moved_from(shift, toward)
      and chosen.leaves_other_rows(current)
      and chosen.sheet.names == current.names
      and all_fit_in(chosen.sheet.pairs, current.longest_tag())
  }

  study = Study.new(current, counts, strays, mismatches, plan)
  unexplained = unexplained_strays(study, rewrites.find(study))
  var moved = try shift.moved(toward, current.size())
  loop {
    if try_shift(study, moved, unexplained) is some(correction) { return correction }
    moved = try moved.moved(toward, current.size())
  }
}

// A stray that a rewrite explains isn't taken for a pair that a shift has pushed off the sheet.
fn unexplained_strays(study: Study, rewritten: [Correction]) -> List<Stray> {
  explained = Set.of(rewritten.flat_map(each => each.recovered.map(stray => stray.pair)))
  study.strays.filter(stray => not explained.has(stray.pair))
}

// Each shift of the whole sheet, and of any block of empty samples in which one column has slipped.
fn possible_shifts(study: Study) -> List<Shift> {
  var shifts = List<Shift>()
  if study.sheet.size() < 2 { return shifts }

  for column in Column.all {
    for direction in Direction.all {
      if column is not :both { shifts += slipped_blocks(study, column, direction) }
      shifts.push_unique(Shift { column, direction, top: 0, bottom: study.sheet.size() - 1 })
    }
  }

  shifts
}

// Looks in each stretch of empty samples for those that would match a stray with a neighbor's tag.
// The slip may cover just those, or reach past samples that failed to the ends of the stretch.
fn slipped_blocks(study: Study, column: Column, direction: Direction) -> List<Shift> {
  var blocks = List<Shift>()
  for (start, end) in empty_stretches(study) {
    var matches = List<Size>()
    for upper in max(start - 1, 0)..min(end, study.sheet.size() - 1) {
      (row, donor) = direction.taker_and_donor(upper)
      shifted = column.mix(study.sheet.pairs[row], study.sheet.pairs[donor])
      if study.is_empty(row) and study.is_in_strays(shifted) { matches.push(upper) }
    }

    (some(first), some(last)) = (matches.first(), matches.last()) else continue
    blocks.push(Shift { column, direction, top: first, bottom: last + 1 })
    if end - start > 1 {
      blocks.push_unique(Shift { column, direction, top: start, bottom: end - 1 })
    }
  }

  blocks
}

// Where each stretch of empty samples starts, and the row after it.
fn empty_stretches(study: Study) -> List<(Size, Size)> {
  var stretches = List<(Size, Size)>(), start: Size = 0
  for row in 0..=study.sheet.size() {
    if row < study.sheet.size() and study.is_empty(row) { continue }
    if start < row { stretches.push((start, row)) }
    start = row + 1
  }

  stretches
}

// The vacated row's true tag has been lost, so it's taken from a pair that has reads.
fn try_shift(study: Study, shift: Shift, unexplained: [Stray]) -> Correction? {
  claim if result is some(correction) {
    study.allows(correction) and correction.fix == :shift(shift)
  }

  var pairs = shift.apply(study.sheet.pairs)
  row = shift.vacated_row()
  listed = pairs[row]

  // If samples share tags, the sheet may have had the row's true pair all along, as another's.
  pushed_off_row = study.sheet.pairs.find_where(
    pair => shift.column.mix(listed, pair) == pair
      and study.standing.has_reads(pair)
      and not pairs.has(pair)
  )
  if pushed_off_row is some(other_row) {
    pairs[row] = study.sheet.pairs[other_row]
  } else if study.is_empty(row) or pairs.count(pair => pair == listed) > 1 {
    for stray in unexplained {
      candidate = shift.column.mix(listed, stray.pair.trimmed_like(listed) else continue)
      fits = candidate.distance(stray.pair) == 0 and could_be_unlisted(candidate, study.sheet.pairs)
      if fits and pairs.all(pair => pair.distance(stray.pair) > study.mismatches) {
        pairs[row] = candidate
        break
      }
    }
  }

  study.judge(:shift(shift), pairs)
}

// Rules out what's more likely a sequencing fault, or a typing mistake in a listed pair.
fn could_be_unlisted(pair: Pair, listed: [Pair]) -> Bool {
  letters = pair.first.size() + pair.second.size()
  not pair.looks_like_a_fault() and listed.all(other => other.distance(pair) > letters / 8)
}
