import bytes
import ./card { Card }
import ./traffic { mixed_traffic }

// test/memory.sh holds the map to its limit, but never uses it.
test "the map of 65,536 sectors doesn't grow" {
  var card = Card<1024, 64, 8>.new()
  size = try bytes.memory_size(card.mapping)

  card.fill()
  for sector in mixed_traffic(1, 1024, 64, 20_000) { _ = card.write(sector) }
  expect bytes.memory_size(card.mapping) == size and card.reads_back()
}
