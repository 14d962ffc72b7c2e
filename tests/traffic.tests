// Sequences of writes for tests.

import random

// A seeded mix of lone writes, hot sectors, runs that start anywhere, and runs that start a block.
// Runs are interleaved with the rest, and are often abandoned.
pub fn mixed_traffic(seed: Int, blocks: Int, pages: Int, count: Size) -> List<Int> {
  var rng = random.new(seed)
  sectors = blocks * pages
  hot = [0, rng.below(sectors), rng.below(sectors)]
  run_weight = 1 + rng.below(8 * pages)

  var runs = [0, rng.below(blocks) * pages], traffic = List<Int>()
  while traffic.size < count {
    edit run = runs[Int(rng.below(4) == 0)]
    match rng.below(6 + run_weight) {
      0 | 1 => traffic.push(rng.below(sectors))
      2 | 3 => traffic.push(hot[rng.below(3)])
      4 => run = rng.below(blocks) * pages
      5 => run = rng.below(sectors)
      else => {
        traffic.push(run)
        run = (run + 1) % sectors
      }
    }
  }

  traffic
}

// Every sequence of `length` writes to a card that has this many sectors.
pub fn every_sequence(sectors: Int, length: Size) -> List<List<Int>> {
  List.filled_by(sectors.pow(length), code => {
    List.filled_by(length, step => code / sectors.pow(step) % sectors)
  })
}

expect every_sequence(2, 2) == [[0, 0], [1, 0], [0, 1], [1, 1]]
