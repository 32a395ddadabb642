// A set of pairs of copies, as one bit for each.
//
// The copies of a class have seats side by side, so a copy's pairs with one class share few words.
import ./buckets { Buckets, is_arrangement }

pub type Pair = (u32, u32)

pub type PairSet {
  seats: List<u32>,             // for each copy
  words: Map<(u32, u32), u64>,  // by the first copy, and the second one's seat over 64
}
  claim every a in 0..@seats.size {
    every b in 0..@seats.size {
      if @seats[a] == @seats[b] { a == b }
    }
  }

// `classes` has a number for each copy, which is below the number of copies.
pub fn PairSet.new(classes: [u32]) -> PairSet {
  claim every pair: Pair { not result.holds(pair) }

  order = Buckets.new(classes, classes.size)
  proof is_arrangement(order, classes)
  var seats = List.filled(classes.size, u32(0))
  for seat, id in order.positions {
    invariant every done in 0..seat { seats[order.positions[done]] == done }

    seats[id] = u32(seat)
  }

  PairSet { seats, words: Map() }
}

pub fn PairSet.has(self, pair: Pair) -> Bool {
  claim result == @holds(pair)

  seat = @seats[pair.1]
  word = @words.get((pair.0, seat / 64)) else return false
  (word >> (seat % 64)) & 1 == 1
}

pub fn PairSet.add(edit self, pair: Pair) {
  claim every other: Pair { @holds(other) == (other == pair or (old self).holds(other)) }

  seat = @seats[pair.1]
  @words.get_or_insert((pair.0, seat / 64), 0) |= u64(1) << (seat % 64)
}

// This is `has` for claims, which may ask about any pair.
pub spec fn PairSet.holds(self, pair: Pair) -> Bool {
  seat = @seats.get(pair.1) else return false
  @words.get((pair.0, seat / 64)) is some(word) and has_bit(word, seat % 64)
}
