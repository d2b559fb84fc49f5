import ./fixes { Fix }
import ./helpers { borrowed, pair, reads_of, run_of, sheet_of, titles }
import ./offers { library, offered, plan, unused, well, whole_reads }

// The library, with the second tags of the rows from `top` to `bottom` listed one row too high.
fn with_second_tags_raised(top: Size, bottom: Size) -> List<Text> {
  List.filled_by(library.size, row => {
    second = if row == bottom {
      unused
    } else if top <= row < bottom {
      library[row + 1][9..]
    } else {
      library[row][9..]
    }

    "{library[row][..8]}+{second}"
  })
}

// Every sheet that the technician can come to, from the offers and by moving their vacated rows.
fn reachable(listed: [Str], sequenced: [Str]) -> List<Sheet> {
  sorted = run_of(listed, reads_of(sequenced, 10))
  (current, counts, strays) =
    (sorted.current.sheet, sorted.current.tally, sorted.commonest_strays(200))
  var sheets = List<Sheet>()
  for offer in offers.suggest(current, counts, strays, 1, plan, whole_reads).listed {
    sheets.push(offer.sheet)
    for toward in Direction.all {
      var fix = offer.fix
      while fix is :shift(shift) {
        chosen = move_vacated_row(shift, toward, current, counts, strays, 1, plan) else break
        sheets.push(chosen.sheet)
        fix = chosen.fix
      }
    }
  }

  sheets
}

test "a column that has slipped is moved back, and its lost tag is found among the strays" {
  (top, bottom) = each((0, 5), (0, 2), (1, 4), (4, 5))
  found = offered(borrowed(with_second_tags_raised(top, bottom)), library)
  expect found[0].sheet == sheet_of(library)
  expect found[0].title().text.ends_with("samples: move the second tags down one row")
}

test "moving the other column is offered too, since it fits most of the same reads" {
  expect titles(offered(borrowed(with_second_tags_raised(0, 5)), library)) == [
    "All 6 samples: move the second tags down one row",
    "5 samples: move the first tags up one row",
  ]
}

test "a slipped block is moved back across a sample that failed" {
  sequenced = [library[0], library[1], library[3], library[4], library[5]]
  expect offered(borrowed(with_second_tags_raised(1, 4)), sequenced)[0].sheet == sheet_of(library)
}

test "names that are a row off from both tags are moved back" {
  spare = "{unused}+TGCATACG"
  low = offered([spare[..]] + library[..5], library)
  expect titles(low) == ["All 6 samples: move both tags up one row"]
  expect low[0].sheet == sheet_of(library) and low[0].why_unsure.handed_pairs == 5

  high = offered(library[1..] + [spare[..]], library)
  expect titles(high) == ["All 6 samples: move both tags down one row"]
  expect high[0].sheet == sheet_of(library)
}

test "a failed first sample isn't taken for a shift by a sequencing fault or a typing mistake" {
  stray = each("GGGGGGGG+AGATCTCG", "NNNNNNNN+NNNNNNNN", "+", "GTGA+TGCA", "AACCGTAC+CTGATCGT")
  expect offered(library, library[1..] + [stray]) == []
}

test "a read or two of noise, early in a run, isn't taken for a shift" {
  sequenced = library[1..] + ["GTGACTTG+TGCATACG"]
  expect offered(library, sequenced, reads: 2) == []
  expect offered(library, sequenced, reads: 3).size == 1
}

test "a sheet for some other run isn't shifted to fit one stray" {
  expect offered(library, ["{unused}+TGCATACG"]) == []
}

test "a shift isn't offered if it would give two samples the same pair" {
  // Moving the second tags down fills S3 and S5. Between them, S4 would get S1's second tag.
  var listed: List<Str> = [
    "AACCGTCA+AGCTACAA",
    "GATCCAGT+TCAGGACT",
    "TTGACGAC+AGCTACAA",
    "CGTAATCC+GAACTGTC",
    "ACATGCTG+ATTGCTCG",
  ]
  sequenced = [listed[0], listed[1], "TTGACGAC+TCAGGACT", "ACATGCTG+GAACTGTC"]
  moved_down = "3 samples: move the second tags down one row"
  expect titles(offered(listed, sequenced)).has(moved_down)

  listed[3] = "AACCGTCA+GAACTGTC"
  expect not titles(offered(listed, sequenced)).has(moved_down)
}

test "a slipped column is moved back on a plate whose samples share their tags" {
  right = List.filled_by(6, at => well(at, plate_rows: 4))
  listed = List.filled_by(6, at => "{right[at][..8]}+{well(at + 1, plate_rows: 4)[9..]}")
  expect offered(borrowed(listed), borrowed(right))
    .any(each => each.sheet == sheet_of(borrowed(right)))
}

test "on any plate, a sheet that has slipped is put right, if that has left a sample empty" {
  (samples, plate_rows) = (each(4..=10), each(2..=4))
  (column, step, lost) = (each(Column.all), each(-1, 1), each(true, false))

  // The sheet has the wells from the second on, so one more lies past either end of it.
  wells = List.filled_by(samples + 2, at => pair(well(at, plate_rows)))
  right = wells[1..=samples].map(each => "{each}")
  listed = List.filled_by(samples, row => {
    is_past_the_end = not (0 <= row + step < samples)
    donor = if is_past_the_end and lost { pair("{unused}+TGCATACG") } else { wells[row + 1 + step] }
    "{column.mix(wells[row + 1], donor)}"
  })

  // A sheet that repeats a pair is refused, and one with all the right pairs looks healthy.
  if Set.of(listed).size < samples or Set.of(listed) == Set.of(right) { return }

  expect offered(borrowed(listed), borrowed(right))
    .any(each => each.sheet == sheet_of(borrowed(right)))
}

test "on any plate, a slip from any row to the end is reached from the shift of the whole sheet" {
  (samples, plate_rows, slipped) = (8, each(2..=4), each(2..8))
  (column, step, lost) = (each(Column.all), each(-1, 1), each(true, false))
  wells = List.filled_by(samples + 2, at => pair(well(at, plate_rows)))
  right = wells[1..=samples].map(each => "{each}")
  listed = List.filled_by(samples, row => {
    has_slipped = if step > 0 { row >= samples - slipped } else { row < slipped }
    is_past_the_end = not (0 <= row + step < samples)
    donor = if is_past_the_end and lost { pair("{unused}+TGCATACG") } else { wells[row + 1 + step] }
    if has_slipped { "{column.mix(wells[row + 1], donor)}" } else { right[row] }
  })

  if Set.of(listed).size < samples or Set.of(listed) == Set.of(right) { return }

  // Where samples share tags, shifting the whole of one column may fail the checks. There's then no
  // preview to start from, and the slip is put right by hand.
  direction = if step > 0 { Direction.down } else { Direction.up }
  whole = Fix.shift(Shift { column, direction, top: 0, bottom: samples - 1 })
  is_offered = offered(borrowed(listed), borrowed(right), reads: 10).any(each => each.fix == whole)
  if column is not :both and not is_offered { return }

  expect reachable(borrowed(listed), borrowed(right)).has(sheet_of(borrowed(right)))
}
