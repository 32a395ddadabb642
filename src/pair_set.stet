// A set of pairs of copies, as one bit for each.
//
// Each first copy has its own words, in which each second copy has a bit. The copies of a class
// have their bits side by side, so a copy's pairs with one class share few words.
import ./buckets { Buckets, is_arrangement }

pub type Pair = (u32, u32)

pub type PairSet {
  bits: List<u32>,              // for each copy, the number of its bit
  words: Map<(u32, u32), u64>,  // by the first copy, and the second one's bit over 64
}
  claim every a in 0..@bits.size {
    every b in 0..@bits.size {
      if @bits[a] == @bits[b] { a == b }
    }
  }

// `classes` has a number for each copy, which is below the number of copies.
pub fn PairSet.new(classes: [u32]) -> PairSet {
  claim every pair: Pair { not result.holds(pair) }

  order = Buckets.new(classes, classes.size)
  proof is_arrangement(order, classes)
  var bits = List.filled(classes.size, u32(0))
  for bit, id in order.positions {
    invariant every done in 0..bit { bits[order.positions[done]] == done }

    bits[id] = u32(bit)
  }

  PairSet { bits, words: Map() }
}

pub fn PairSet.has(self, pair: Pair) -> Bool {
  claim result == @holds(pair)

  bit = @bits[pair.1]
  word = @words.get((pair.0, bit / 64)) else return false
  (word >> (bit % 64)) & 1 == 1
}

pub fn PairSet.add(edit self, pair: Pair) {
  claim every other: Pair { @holds(other) == (other == pair or (old self).holds(other)) }

  bit = @bits[pair.1]
  @words.get_or_insert((pair.0, bit / 64), 0) |= u64(1) << (bit % 64)
}

// This is `has` for claims, which may ask about any pair.
pub spec fn PairSet.holds(self, pair: Pair) -> Bool {
  bit = @bits.get(pair.1) else return false
  @words.get((pair.0, bit / 64)) is some(word) and has_bit(word, bit % 64)
}
