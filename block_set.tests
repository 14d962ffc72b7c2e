type Block = Int where 0 <= it < 17

test "it agrees with a list of flags" (steps: List<(Block, Bool)>) {
  var set = BlockSet<17>.new(), flags = [false; 17]
  for (block, is_added) in steps {
    if is_added { set.add(block) } else { set.remove(block) }
    flags[block] = is_added
    for other, flag in flags { expect set.has(other) == flag }
  }
}
