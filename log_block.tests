fn log_of(sectors: [Int]) -> LogBlock<4> {
  var log = LogBlock<4>.new(0)
  for sector in sectors { _ = log.append(sector) }
  log
}

fn ordered_block_of(sectors: [Int]) -> Size? { log_of(sectors).ordered_block() }

test ordered_block_of {
  []             => none
  [8]            => 2
  [8, 9, 10, 11] => 2
  [9, 10]        => none
  [8, 10]        => none
  [8, 13]        => none
  [8, 3, 10, 11] => none
}

test "a log finds each sector in the page that it was appended to" {
  log = log_of([7, 0, 12])
  expect log.find(7) == 0 and log.find(0) == 1 and log.find(12) == 2 and log.find(1) is none
  expect log.sector_at(2) == 12 and log.sector_at(3) is none
  expect log.has_block(0) and log.has_block(1) and not log.has_block(2) and log.has_block(3)
  expect not log.is_empty() and not log.is_full()
}

test "a superseded page is forgotten, but isn't free again" {
  var log = log_of([4, 5, 6])
  log.supersede(1)
  expect log.find(5) is none and log.sector_at(1) is none and log.ordered_block() is none
  expect log.append(7) == 3 and log.is_full() and log.ordered_block() is none
}

test "a page that's skipped is used up, and ends a log's order" {
  var log = log_of([4, 5])
  log.skip()
  expect log.sector_at(2) is none and log.ordered_block() is none and log.append(7) == 3
}
