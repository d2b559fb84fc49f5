// Projects how many reads each sample will end the run with, if it keeps its share.

pub data Plan {
  // How many reads the whole run should yield.
  run_reads: Size,
  // How many are enough for one sample.
  needed_reads: Size,
}

// From the most worrying to the least.
pub table Outlook | title: Str {
  empty           | "empty"
  short           | "short"
  uncertain       | "uncertain"
  on_track        | "on track"
  enough          | "enough"
}

// A mislabeled sample still picks up a few reads by chance, so it counts as empty if it has less
// than one part in this many of an even share.
const empty_share = 10

// The fewest reads with which a sample isn't empty, when a run of `samples` has had `total`.
pub fn tenth_of_even_share(total: Size, samples: Size) -> Size {
  require samples > 0
  claim result >= 1
  claim every reads: Size {
    (reads >= result) == (reads > 0 and 10 * reads * samples >= total)
  }

  max(total.ceil_div(samples * empty_share), 1)
}

// A run that has outlasted its plan is taken to be over.
pub fn Plan.projected(self, reads: Size, total: Size) -> Size {
  require reads <= total
  claim if 0 < total < @run_reads {
    result * total <= reads * @run_reads < (result + 1) * total
  } else {
    result == reads
  }

  claim reads <= result <= max(total, @run_reads)

  if total == 0 or total >= @run_reads { return reads }
  @run_reads.mul_div(reads, total, :floor) else panic("a share is at most the whole")
}

pub fn Plan.outlook(self, reads: Size, total: Size, samples: Size) -> Outlook {
  require reads <= total, samples > 0
  claim (result is :enough) == (reads >= @needed_reads)
  claim if result is :on_track { @projected(reads, total) >= @needed_reads }
  claim if result is :short | :empty { @projected(reads, total) < @needed_reads }

  claim if result is :short | :empty {
    (result is :empty) == (reads < tenth_of_even_share(total, samples))
  }

  // Once the run is over, there's no doubt and no hope.
  claim if total >= @run_reads { result is :enough | :short | :empty }

  if reads >= @needed_reads { return :enough }
  if total == 0 and @run_reads > 0 { return :uncertain }

  // The count so far is a random draw, so the rest of the run is projected from two standard
  // deviations on either side of it.
  margin = 2 * (reads + 1).isqrt() + 1

  // The projection lies between those two.
  proof more_reads_leave_more_to_come(self, max(reads - margin, 0), reads, total)
  proof more_reads_leave_more_to_come(self, reads, min(reads + margin, total), total)
  if reads + @reads_to_come(max(reads - margin, 0), total) >= @needed_reads { return :on_track }

  if reads + @reads_to_come(min(reads + margin, total), total) >= @needed_reads {
    return :uncertain
  }

  if reads < tenth_of_even_share(total, samples) { :empty } else { :short }
}

// True if a sample's reads are too many to have come by chance, and so show that its pair is in the
// run. A lab that needs few reads may give a sample far less than an even share.
pub fn Plan.has_reads(self, reads: Size, total: Size, samples: Size) -> Bool {
  require reads <= total, samples > 0
  claim if reads > 0 and 10 * reads * samples >= total { result }
  claim if @outlook(reads, total, samples) is :enough | :on_track | :short { result }
  claim if @outlook(reads, total, samples) is :empty { not result }
  claim if @outlook(reads, total, samples) is :uncertain and result {
    reads > 0 and 10 * reads * samples >= total
  }

  reads >= tenth_of_even_share(total, samples)
    or @outlook(reads, total, samples) is :enough | :on_track
}

fn Plan.reads_to_come(self, reads: Size, total: Size) -> Size { @projected(reads, total) - reads }

proof fn more_reads_leave_more_to_come(plan: Plan, fewer: Size, more: Size, total: Size) {
  require fewer <= more <= total
  claim plan.reads_to_come(fewer, total) <= plan.reads_to_come(more, total)
}
