import bytes
import ./card { Card }
import ./traffic { mixed_traffic }

// `memory_size` rounds up as an allocator would. The fields add up to about 6.2 KiB.
test "the map of 65,536 sectors takes at most 7 KiB, and doesn't grow" {
  var card = Card<1024, 64, 8>.new()
  size = try bytes.memory_size(card.mapping)
  expect size <= 7 * 1024

  card.fill()
  for sector in mixed_traffic(1, 1024, 64, 20_000) { _ = card.write(sector) }
  expect bytes.memory_size(card.mapping) == size and card.reads_back()
}
