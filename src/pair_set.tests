test "a PairSet has just the pairs that were added" (classes: [u8; 200], pairs: List<(u8, u8)>) {
  var set = PairSet.new(classes.map(class => u32(class % 5))), plain = Set<Pair>()
  for (a, b) in pairs {
    pair = (u32(a % 3), u32(b % 200))
    set.add(pair)
    plain.add(pair)
  }

  for a in 0..3 {
    for b in 0..200 {
      expect set.has((u32(a), u32(b))) == plain.has((u32(a), u32(b)))
    }
  }
}

test "a copy's pairs with one class share words, however the classes are mixed" {
  var set = PairSet.new(List.filled_by(6400, id => u32(id % 100)))
  for member in 0..64 { set.add((0, u32(100 * member + 7))) }
  expect set.words.size == 1
}
