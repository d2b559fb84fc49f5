import ./fixes
import ./helpers {
  RewriteNumber, add_reads, app_of, csv_of, mislabeled, reads_of, titles, w2, w3, w4, w5, w6,
}

// The tags differ in length, so a swap moves the longest one to the other column.
const listed: List<Text> = ["AACCGTC+CTGA", "GATCC+TCAGG", "TTGAC+AGCTA", "TTGAG+AGCTC"]

const names = ["S1", "S2", "S3", "S4", "S5"]

fn numbered(pairs: [Text]) -> List<(Str, Str)> {
  List.filled_by(pairs.size, row => (names[row], pairs[row][..]))
}

const small_plan = Plan { run_reads: 1000, needed_reads: 200 }

fn App.receive(edit self, text: Str, count: Size) { add_reads(edit self, [(text, count)]) }

// The digits of `number` in base four, as letters.
fn spelled(number: Size, letters: Size) -> Text {
  List.filled_by(letters, place => ["A", "C", "G", "T"][(number >> (2 * place)) % 4]).join("")
}

// Reads of samples that share the run but aren't on the sheet, and are far from all that are.
fn App.receive_others(edit self, samples: Size, count: Size) {
  for number in 0..samples {
    @receive("CCCCC{spelled(number, 2)}+{spelled(number / 16, 5)}", count)
  }
}

// Reads that run two letters past the first tag, into letters that differ from read to read.
fn App.receive_with_tails(edit self, text: Str, count: Size) {
  for number in 0..count { @receive(text.replace("+", "{spelled(number, 2)}+"), 1) }
}

fn App.offers(edit self) -> List<Text> {
  @study()
  titles(@suggestions)
}

// The counts for each sample, and then the ambiguous and the unknown reads, worked out on the text.
fn plain_counts(pairs: [Text], reads: Map<Text, Int>) -> List<Int> {
  var counts = List.filled(pairs.size + 2, 0)
  for seen, count in reads {
    distances = pairs.map(each => plain_distance(each, seen))
    least = distances.min() else panic("there are samples")
    slot = if least > 1 {
      pairs.size + 1
    } else if distances.count(distance => distance == least) > 1 {
      pairs.size
    } else {
      distances.find(least) else panic("it's one of them")
    }

    counts[slot] += count
  }

  counts
}

fn plain_distance(expected: Str, seen: Str) -> Int {
  seen_tags = seen.split('+').list()
  var wrong = 0
  for column, tag in expected.split('+').list() {
    for at, letter in tag.bytes {
      if seen_tags[column].get(at) != letter { wrong += 1 }
    }
  }

  wrong
}

fn counts_in(tally: Tally) -> List<Int> {
  tally.by_sample.map(reads => Int(reads)) + [tally.ambiguous, tally.unknown]
}

table Arrival      | text: Str {
  as_listed        | "AACCGTCAT+CTGAGGTCA"
  swapped          | "CTGATTTAC+AACCGTCGG"
  wrong_at_the_end | "CTGATTTAC+AACCGAAGG"
  other_strand     | "GATCCATAT+CCTGAGGGG"
  tied             | "TTGACAAAA+AGCTCAAAA"
  too_short        | "TTGA+AGCTA"
  no_tags          | "+"
}

// Pairs to enter by hand: the listed ones, some that count as the same as those, and others.
table Entry     | text: Str {
  first_listed  | "AACCGTC+CTGA"
  second_listed | "gatcc+tcagg"
  third_listed  | "TTGAC+AGCTA"
  longer        | "GATCCAT+TCAGG"
  starts_two    | "TTGA+AGCT"
  swapped       | "CTGA+AACCGTC"
  other_strand  | "GATCC+CCTGA"
  too_long      | "CTGATTTA+AACCGTC"
}

type Row = Int where 0 <= it < 4

type Step =
  | arrive(Arrival)
  | preview(choice: u8)
  | give(Row, Entry)
  | cut
  | undo
  | recount
  | close
  | apply
  | save

// What the technician should find, kept as text.
type Model {
  // From the lab's own to the one in force.
  sheets: List<List<Text>> = [listed],
  // What `sheets` would be after applying the preview.
  previewed: List<List<Text>>? = none,
  // Whether the correction that was last previewed is marked as unsure.
  is_unsure: Bool = false,
  // The sheet with the changes by hand that are being previewed.
  pending: List<Text>? = none,
  saved: List<Text> = listed,
  reads: Map<Text, Int> = Map(),
}

// True if the preview is of a correction that drops the pair of a sample that has reads, or hands
// it to another without being marked as unsure.
fn Model.refuses(self) -> Bool {
  sheets = @previewed else return false
  if sheets.size < @sheets.size { return false }

  (before, after) = (sheets[sheets.size - 2], sheets[sheets.size - 1])
  counts = plain_counts(before, @reads)
  for row, text in before {
    has_reads = (counts[row] > 0 and 10 * counts[row] * before.size >= counts.sum())
      or small_plan.outlook(counts[row], counts.sum(), before.size) is :enough | :on_track
    if has_reads and after[row] != text and not (@is_unsure and after.has(text)) { return true }
  }

  false
}

fn counts_as(a: Str, b: Str) -> Bool {
  (ones, others) = (a.split('+').list(), b.split('+').list())
  [0, 1].all(at => ones[at].starts_with(others[at]) or others[at].starts_with(ones[at]))
}

// Returns false if the pair is refused.
fn Model.give(edit self, row: Size, typed: Str) -> Bool {
  in_force = copy @sheets[@sheets.size - 1]
  var pairs = copy (@pending else in_force)
  text = typed.upper_ascii()
  if text.split('+').any(tag => tag.size > 7) { return false }

  if pairs.find(text) is some(holder) { pairs[holder] = copy pairs[row] }
  pairs[row] = text
  if pairs.count(other => counts_as(other, text)) > 1 { return false }

  @is_unsure = true
  if pairs == in_force {
    (@pending, @previewed) = (none, none)
  } else {
    (@pending, @previewed) = (pairs, @sheets + [pairs])
  }

  true
}

fn give_by_hand(edit app: App, edit model: Model, row: Size, typed: Str) {
  // Any other preview has to be left first.
  if model.pending is none { take_step(edit app, edit model, :close) }

  rows = if model.pending is none {
    app.listed_rows()
  } else {
    app.compared_rows(app.pending_sheet())
  }

  app.selected_sample = rows.find(row) else panic("it's listed")
  app.open_editor()
  expect app.editor?.text == (model.pending else model.sheets[model.sheets.size - 1])[row]

  app.set_text(typed)
  app.enter_pair()
  expect model.give(row, typed) == (app.editor is none)
  app.close_editor()
}

fn first_letters(text: Str, lengths: [Size]) -> Text {
  tags = text.split('+').list()
  "{tags[0].first_bytes(lengths[0])}+{tags[1].first_bytes(lengths[1])}"
}

// Returns false if the tags can't be cut.
fn Model.cut(edit self) -> Bool {
  lengths: List<Size> = [0, 1].map(
    column => @reads.keys().map(seen => seen.split('+').list()[column].size).max() else 0
  )
  in_force = @sheets[@sheets.size - 1]
  pairs = in_force.map(text => first_letters(text, lengths))
  if lengths.has(0) or pairs == in_force { return false }
  if pairs.any(one => pairs.count(other => counts_as(one, other)) > 1) { return false }

  previewing = Model { ..self, previewed: @sheets + [pairs], is_unsure: false, pending: none }
  if previewing.refuses() { return false }
  self = previewing
  true
}

fn arrive(edit app: App, edit model: Model, text: Str) {
  app.receive(text, 3)
  model.reads.get_or_insert(text, 0) += 3
}

fn take_step(edit app: App, edit model: Model, step: Step) {
  match step {
    :arrive(arrival) => arrive(edit app, edit model, arrival.text)
    :preview(choice) => {
      if app.needs_study() { app.study() }
      if app.suggestions.is_empty() { return }

      app.selected_suggestion = choice % app.suggestions.size
      chosen = app.suggestions[app.selected_suggestion].sheet.pairs.map(each => "{each}")
      expect model.sheets.last() != chosen
      model.previewed = model.sheets + [chosen]
      model.is_unsure = app.suggestions[app.selected_suggestion].is_unsure()
      model.pending = none
      app.preview_suggestion()
    }
    :give(row, entry) => give_by_hand(edit app, edit model, row, entry.text)
    :cut => {
      app.cut_refusal = none
      app.study()
      app.preview_cut()
      is_cut = model.cut()
      expect app.can_cut == is_cut and (app.cut_refusal is none) == is_cut
    }
    :undo => {
      app.preview_undo()
      if model.sheets.size > 1 {
        (model.previewed, model.pending) = (copy model.sheets[..model.sheets.size - 1], none)
      }
    }
    :recount => {
      app.recount_some()
      expect app.run.is_preview_ready() == (model.previewed is not none)
    }
    :close => {
      app.close_preview()
      (model.previewed, model.pending) = (none, none)
    }
    :apply => {
      if not app.is_recounting()
          and not model.refuses()
          and model.previewed.take() is some(sheets) {
        (model.sheets, model.pending) = (sheets, none)
      }

      app.apply_preview()
    }
    :save => {
      app.mark_saved()
      model.saved = model.sheets[model.sheets.size - 1]
    }
  }
}

fn expect_agreement(app: App, model: Model) {
  in_force = model.sheets[model.sheets.size - 1]
  expect counts_in(app.run.current.tally) == plain_counts(in_force, model.reads)
  expect app.repaired_text() == csv_of(numbered(in_force))
  expect app.has_unsaved_changes() == (in_force != model.saved)
  expect app.run.preview.map(other => other.sheet.pairs.map(each => "{each}"))
    == model.previewed.map(sheets => sheets[sheets.size - 1])
  if model.previewed is some(sheets) and not app.is_recounting() {
    expect app.run.preview.map(other => counts_in(other.tally))
      == plain_counts(sheets[sheets.size - 1], model.reads)
  }
}

type Steps = List<Step> where it.size <= 24

// Random steps seldom get as far as two corrections, so they follow some of these.
const opening: List<Step> = [
  :arrive(:swapped),
  :arrive(:wrong_at_the_end),
  :arrive(:other_strand),
  :preview(0),
  :recount,
  :apply,
  :save,
  :preview(0),
  :recount,
  :apply,
  :undo,
  :recount,
]

test "the counts and the text to save agree with a plain model, whatever is done" (steps: Steps) {
  var app = app_of(numbered(listed), [], small_plan), model = Model {}
  for step in opening[..each(0, 5, opening.size)] + steps {
    take_step(edit app, edit model, step)
    expect_agreement(app, model)
  }
}

// Each is some changes by hand, with reads that arrive before they're applied.
type Round { entries: [(Row, Entry); 3], arrival: Arrival }

test "several changes by hand, applied or refused together, agree with the model" (
  rounds: [Round; 3],
) {
  var app = app_of(numbered(listed), [], small_plan), model = Model {}
  for round in rounds {
    gives = round.entries.map(((row, entry)) => Step.give(row, entry))
    for step in gives + [Step.arrive(round.arrival), Step.recount, Step.apply] {
      take_step(edit app, edit model, step)
      expect_agreement(app, model)
    }
  }
}

type FewLetters = Int where 0 <= it <= 7

// Each is a cut after some short reads, with one more step before it's applied.
type ShortRound { arrival: Arrival, first: FewLetters, second: FewLetters, meanwhile: Step }

test "cuts agree with the model, and undoing gives back every letter" (rounds: [ShortRound; 3]) {
  var app = app_of(numbered(listed), [], small_plan), model = Model {}
  for round in rounds {
    arrive(edit app, edit model, first_letters(round.arrival.text, [round.first, round.second]))
    for step in [Step.cut, round.meanwhile, Step.recount, Step.apply] {
      take_step(edit app, edit model, step)
      expect_agreement(app, model)
    }
  }

  for _ in rounds {
    for step in [Step.undo, Step.recount, Step.apply] { take_step(edit app, edit model, step) }
    expect_agreement(app, model)
  }

  expect app.repaired_text() == csv_of(numbered(listed))
}

test "a small sample that's shown as enough or on track keeps its pair" {
  (needed_reads, outlook, offers) =
    each((20, Outlook.enough, 0), (100, Outlook.on_track, 0), (900, Outlook.empty, 1))
  var app = app_of(numbered(listed[..2]), [], Plan { run_reads: 13_300, needed_reads })
  app.receive(listed[0], 1000)
  app.receive(listed[1], 30)  // This is under a tenth of an even share.
  app.receive(Arrival.other_strand.text, 300)
  app.study()
  expect app.outlooks(app.run.current.tally)[1] == outlook
  expect app.suggestions.size == offers
}

test "the selection doesn't slip to a riskier correction of the same kind" {
  // The first two samples would trade their reads if the whole sheet were swapped.
  pairs: List<Text> = ["AACCGT+CTGATC", "CTGATC+AACCGT", "TTGAC+AGCTA", "GATCC+TCAGG"]
  var app = app_of(numbered(pairs), [], small_plan)
  add_reads(edit app, reads_of([pairs[0][..], pairs[1][..], "AGCTA+TTGAC"], 100))
  app.receive(Arrival.other_strand.text, 150)
  app.study()
  app.selected_suggestion = 2
  expect app.suggestions[2].title().text == "S3: swap the two tags"

  app.receive("AGCTA+TTGAC", 100)
  app.study()
  expect app.suggestions[app.selected_suggestion].title().text == "S3: swap the two tags"

  // The list is reordered again, just as the selected correction comes to cover another sample.
  app.receive("TCAGG+GATCC", 100)
  app.receive(Arrival.other_strand.text, 200)
  app.study()
  expect app.suggestions[app.selected_suggestion].title().text == "2 samples: swap the two tags"
}

test "a small sample that would have enough reads is corrected" {
  var app = app_of(numbered(listed[..2]), [], Plan { run_reads: 2000, needed_reads: 20 })
  app.receive(listed[0], 1000)
  app.receive(Arrival.other_strand.text, 30)  // This is under a tenth of an even share.
  expect app.offers() == ["S2: reverse-complement the second tag"]
}

test "another lab's samples in the run don't hide a mislabeled one" {
  var app = app_of(numbered(listed[..2]), [], Plan { run_reads: 2000, needed_reads: 10 })
  app.receive_others(samples: 150, count: 11)
  add_reads(edit app, reads_of([listed[0][..], Arrival.other_strand.text], 10))
  expect app.offers().has("S2: reverse-complement the second tag")
}

test "the letters past a short tag don't hide a mislabeled sample" {
  var app = app_of(numbered(listed[..2]), [], small_plan)
  app.receive(listed[0], 320)
  app.receive_with_tails("GATCC+CCTGA", 320)
  expect app.offers() == ["S2: reverse-complement the second tag"]
}

type Reads = Int where 3 <= it <= 400
type Others = Int where 0 <= it <= 200

test "a mislabeled sample is corrected if the right sheet would show that it has reads" (
  reads: Reads,
  needed_reads: Reads,
  others: Others,
  has_tails: Bool,
) {
  right = [listed[0], listed[1]]
  mistake = each("GATCC+CCTGA", "TCAGG+GATCC", "CCTAG+TCAGG")
  plan = Plan { run_reads: each(1000, 100_000), needed_reads }
  var apps = [app_of(numbered(right), [], plan), app_of(numbered([listed[0], mistake]), [], plan)]
  for edit app in apps {
    app.receive(listed[0], 500)
    app.receive_others(others, count: 8)
    if has_tails { app.receive_with_tails(listed[1], reads) } else { app.receive(listed[1], reads) }
    app.study()
  }

  if apps[0].outlooks(apps[0].run.current.tally)[1] is :enough | :on_track | :short {
    expect apps[1].suggestions.any(each => each.sheet == apps[0].run.current.sheet)
  }
}

type LettersRead = Int where 5 <= it <= 8

test "whatever the rewrite and the read lengths, the first offer gives each sample its reads" (
  number: RewriteNumber,
  first: LettersRead,
  second: LettersRead,
) {
  rewrite = fixes.all_rewrites()[number]
  right: List<Text> = [w2, w3, w4, w5, w6]
  wrong = right.map(text => mislabeled(text, rewrite))
  seen = right.map(text => first_letters(text, [first, second]))
  var app = app_of(numbered(wrong), [], small_plan)
  for row, text in seen { app.receive(text, 10 + row) }
  app.study()
  expect app.suggestions.first()?.is_unsure() == false

  app.preview_suggestion()
  app.recount_some()
  app.apply_preview()
  expect counts_in(app.run.current.tally) == [10, 11, 12, 13, 14, 0, 0]

  // One missing letter is an allowed mismatch, so a cut would gain nothing.
  expect app.repaired_text() == csv_of(numbered(if first + second >= 15 { right } else { seen }))

  app.preview_undo()
  app.recount_some()
  app.apply_preview()
  expect app.repaired_text() == csv_of(numbered(wrong))
}
