import ./helpers { pair, sheet_of }

// With two letters and short tags, ties and repeats are common.
type Letter = a | c
data Read { letters: [Letter; 4] }

fn Read.text(self) -> Text {
  [a, b, c, d] = @letters
  "{a.name}{b.name}+{c.name}{d.name}".upper_ascii()
}

// The counts for each sample, and then the ambiguous and the unknown reads, worked out on the text.
fn plain_counts(samples: [Str], reads: [Text], mismatches: Size) -> List<Int> {
  var counts = List.filled(samples.size + 2, 0)
  for text in reads {
    distances = samples.map(sample => {
      var wrong = 0
      for at, letter in sample.bytes {
        if text[at] != letter { wrong += 1 }
      }

      wrong
    })

    least = distances.min() else panic("there are samples")
    if least > mismatches {
      counts[samples.size + 1] += 1
    } else if distances.count(distance => distance == least) > 1 {
      counts[samples.size] += 1
    } else {
      counts[distances.find(least) else panic("it's one of them")] += 1
    }
  }

  counts
}

fn Sorting.counts(self) -> List<Int> {
  @tally.by_sample.map(reads => Int(reads)) + [@tally.ambiguous, @tally.unknown]
}

const listed: [Str; 3] = ["AA+AA", "AC+AC", "CC+AA"]

test "each read is assigned, ambiguous or unknown" {
  var run = Run.new(sheet_of(listed), 1)
  for text in ["AA+AA", "AA+CA", "AA+AA", "AA+AC", "GG+GG", "CC+AA", "+"] {
    run.add_read(pair(text))
  }

  expect run.current.counts() == [3, 0, 1, 1, 2]
  expect run.total() == 7 and run.current.tally.assigned() == 4
}

test "the counts agree with sorting each read by itself" (reads: List<Read>) {
  mismatches = each(0, 1, 2)
  texts = reads.map(one => one.text())
  var run = Run.new(sheet_of(listed), mismatches)
  for text in texts { run.add_read(pair(text)) }
  expect run.current.counts() == plain_counts(listed, texts, mismatches)
}

test "the commonest strays are those of a full sort" (reads: List<Read>) {
  limit = each(0, 1, 2, 20)
  var run = Run.new(sheet_of(listed), 1), counts = Map<Text, Int>()
  for one in reads {
    run.add_read(pair(one.text()))
    if plain_counts(listed, [one.text()], 1)[..listed.size].sum() == 0 {
      counts.increment(one.text())
    }
  }

  expected = counts.into_list().sorted_by(((_, count)) => -count)
  found = run.commonest_strays(limit).map(stray => ("{stray.pair}", Int(stray.reads)))
  expect found == expected.first_items(limit)
}

type Step = arrive(Read) | preview(is_listed: Bool) | work | cancel | adopt

const corrected: [Str; 3] = ["CA+AA", "AC+AC", "CC+CC"]

test "a preview counts as its sheet would have from the start, whatever comes meanwhile" (
  steps: List<Step>,
) {
  var run = Run.new(sheet_of(listed), 1), texts = List<Text>(), current = listed, previewed = listed
  for step in steps {
    match step {
      :arrive(one) => {
        run.add_read(pair(one.text()))
        texts.push(one.text())
      }
      :preview(is_listed) => {
        previewed = if is_listed { listed } else { corrected }
        run.start_preview(sheet_of(previewed))
      }
      :work => run.continue_preview(limit: 3)
      :cancel => run.cancel_preview()
      :adopt => if run.is_preview_ready() {
        run.adopt_preview()
        current = previewed
      }
    }

    expect run.current.counts() == plain_counts(current, texts, 1)
    if run.is_preview_ready() {
      expect run.preview?.counts() == plain_counts(previewed, texts, 1)
    }
  }
}

test "a preview catches up a few pairs at a time" {
  var run = Run.new(sheet_of(listed), 0)
  for text in ["CA+AA", "CC+CC", "AA+AA", "CC+CC"] { run.add_read(pair(text)) }
  run.start_preview(sheet_of(corrected))
  run.continue_preview(limit: 2)
  expect not run.is_preview_ready() and run.preview_progress() == (2, 3)
  run.continue_preview(limit: 2)
  expect run.is_preview_ready() and run.preview?.counts() == [1, 0, 2, 0, 1]
}
