const plan = Plan { run_reads: 1_000_000, needed_reads: 50_000 }

test "a sample keeps its share of the run" {
  expect plan.projected(700, 10_000) == 70_000
  expect plan.projected(1, 3) == 333_333
  expect plan.projected(0, 0) == 0
  expect plan.projected(700, 2_000_000) == 700
}

test "the largest runs don't overflow" {
  huge = Plan { run_reads: 1 << 56, needed_reads: 1 << 53 }
  expect huge.projected(1 << 48, 1 << 50) == 1 << 54
  expect huge.outlook(1 << 48, 1 << 50, 96) == :on_track
}

test "each outlook, a hundredth of the way through a run of ten samples" {
  expect plan.outlook(700, 10_000, 10) == :on_track
  expect plan.outlook(each(480, 500, 520), 10_000, 10) == :uncertain
  expect plan.outlook(each(100, 400), 10_000, 10) == :short
  expect plan.outlook(each(0, 99), 10_000, 10) == :empty
  expect plan.outlook(50_000, 100_000, 10) == :enough
}

test "the first few reads decide nothing" {
  expect plan.outlook(0, each(0, 1, 40), 10) == :uncertain
  expect plan.outlook(1, 1, 10) == :uncertain
}

test "at the end of the run, one read decides" {
  expect plan.outlook(49_999, 1_000_000, 10) == :short
  expect plan.outlook(50_000, 1_000_000, 10) == :enough
}
