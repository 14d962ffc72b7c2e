const logged = Tag {
  stamp: 0x07_0605_0403_0201,
  block: 0x0302,
  entry: LogEntry { log: 5, position: 63 },
}

fn decoded(spare: Spare) -> Tag? { Tag.decode<1024, 64, 8>(spare) }

test "the bytes are laid out as on the cards that have been written" {
  expect logged.encode<1024, 8>() == [1, 2, 3, 4, 5, 6, 7, 63, 2, 3, 5, 0, 0xb7, 0xa1, 0xf9, 0xc8]
  expect Tag { stamp: 9, block: 1 }.encode<4, 2>()
    == [9, 0, 0, 0, 0, 0, 0, 0xff, 1, 0, 0xff, 0xff, 0xb3, 0xa5, 0xf3, 0xc8]
}

test "a tag reads back at the limits of its fields" {
  stamp: Stamp = each(0, 1 << 32, last_stamp - 1)
  most_blocks = Tag { stamp, block: 65_533, entry: LogEntry { log: 0, position: 254 } }
  expect Tag.decode<65_534, 255, 1>(most_blocks.encode<65_534, 1>()) == most_blocks

  most_logs = Tag { stamp, block: 0, entry: each(none, LogEntry { log: 65_533, position: 0 }) }
  expect Tag.decode<1, 2, 65_534>(most_logs.encode<1, 65_534>()) == most_logs
}

test "bytes that this card couldn't have written are refused" {
  expect decoded(logged.encode<1024, 8>()) == logged
  expect decoded([0; 16]) is none and decoded([0xff; 16]) is none
  expect decoded(logged.encode<1023, 8>()) is none and decoded(logged.encode<1024, 9>()) is none

  impossible = each(
    Tag { ..logged, block: 1024 },
    Tag { ..logged, entry: LogEntry { log: 8, position: 0 } },
    Tag { ..logged, entry: LogEntry { log: 0, position: 64 } },
    Tag { ..logged, entry: LogEntry { log: 0xffff, position: 0 } },
    Tag { ..logged, stamp: last_stamp },
  )
  expect decoded(impossible.encode<1024, 8>()) is none
}

expect stamp_after(0xffff_ffff) == 1 << 32 and stamp_after(last_stamp) == last_stamp
