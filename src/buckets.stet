// Puts the positions of a list in buckets by the small number that's at each, with a counting sort.

// Those of key k are positions[starts[k]..starts[k + 1]], in rising order.
pub data Buckets { starts: List<u32>, positions: List<u32> }

pub fn Buckets.new(keys: [u32], key_count: Size) -> Buckets {
  claim result.starts.size == key_count + 1 and result.are_of(keys)

  starts = bucket_starts(keys, key_count)
  var next = copy starts, positions = List.filled(keys.size, u32(0))
  for position, key in keys {
    invariant every k in 0..key_count {
      positions[starts[k]..next[k]] == positions_of(keys, k, position)
    }

    proof counts_grow(keys, key, position + 1, keys.size)
    positions[next[key]] = u32(position)
    next[key] += 1
  }

  Buckets { starts, positions }
}

pub fn Buckets.members(self, key: Int) -> [u32] { @positions[@starts[key]..@starts[key + 1]] }

// Each position is in the bucket of its key, once, and in no other.
pub spec fn Buckets.are_of(self, keys: [u32]) -> Bool {
  are_starts(@starts, keys) and @positions.size == keys.size and every key in 0..@starts.size - 1 {
    @positions[@starts[key]..@starts[key + 1]] == positions_of(keys, key, keys.size)
  }
}

pub proof fn members_are(buckets: Buckets, keys: [u32], key: Int) {
  require buckets.are_of(keys), 0 <= key < buckets.starts.size - 1
  claim buckets.members(key) == positions_of(keys, key, keys.size)
  claim every position in buckets.members(key) { position < keys.size and keys[position] == key }
  claim every position, each in keys {
    if each == key { buckets.members(key).has(u32(position)) }
  }
}

// The buckets lie end to end, and together have every position once.
pub proof fn is_arrangement(buckets: Buckets, keys: [u32]) {
  require buckets.are_of(keys)
  claim every at, position in buckets.positions {
    position < keys.size
      and buckets.starts[keys[position]] <= at < buckets.starts[keys[position] + 1]
  }

  claim every i in 0..keys.size {
    every j in 0..keys.size {
      if buckets.positions[i] == buckets.positions[j] { i == j }
    }
  }

  claim every position in 0..keys.size { buckets.positions.has(u32(position)) }

  prove every at in 0..keys.size { is_placed(buckets, keys, at) } by {
    placed_before(buckets, keys, at, buckets.starts.size - 1)
  }

  prove every position in 0..keys.size { buckets.positions.has(u32(position)) } by {
    key = keys[position]
    counts_grow(keys, key, position + 1, keys.size)
  }
}

// What's at this place is where the counting sort puts it.
spec fn is_placed(buckets: Buckets, keys: [u32], at: Int) -> Bool {
  buckets.positions.get(at) is some(position)
    and keys.get(position) is some(key)
    and key < buckets.starts.size - 1
    and buckets.starts[key] <= at < buckets.starts[key + 1]
    and at == buckets.starts[key] + count_before(keys, key, position)
}

proof fn placed_before(buckets: Buckets, keys: [u32], at: Int, end: Int) {
  require buckets.are_of(keys), 0 <= end < buckets.starts.size, 0 <= at < buckets.starts[end]
  claim is_placed(buckets, keys, at)

  if at < buckets.starts[end - 1] { placed_before(buckets, keys, at, end - 1) }
}

// Returns just the `starts`, for a caller that places something other than positions.
pub fn bucket_starts(keys: [u32], key_count: Size) -> List<u32> {
  claim result.size == key_count + 1 and are_starts(result, keys)

  var starts = List.filled(key_count + 1, u32(0))
  for done, key in keys {
    invariant starts.size == key_count + 1 and starts[0] == 0
    invariant every k in keys[..done] { k < key_count }

    starts[Int(key) + 1] += 1
  }

  for key in 0..key_count {
    invariant every k in 0..key + 1 { starts[k] == count_below(keys, k, keys.size) }
    invariant every k in key..key_count { starts[k + 1] == count_before(keys, k, keys.size) }

    starts[key + 1] += starts[key]
  }

  starts
}

pub spec fn are_starts(starts: [u32], keys: [u32]) -> Bool {
  starts.size > 0
    and starts[0] == 0
    and starts[starts.size - 1] == keys.size
    and (every key in keys { key < starts.size - 1 })
    and (every j in 0..starts.size {
      every i in 0..j { starts[i] <= starts[j] }
    })
    and every key in 0..starts.size - 1 {
      starts[key + 1] == starts[key] + count_before(keys, key, keys.size)
    }
}

// The positions before `end` that have this key, in rising order.
pub spec fn positions_of(keys: [u32], key: Int, end: Int) -> [u32] {
  require 0 <= end <= keys.size <= u32.max_value()
  claim result.size == count_before(keys, key, end)
  claim every rank, position in result {
    position < end and keys[position] == key and count_before(keys, key, position) == rank
  }

  claim every position in 0..end {
    if keys[position] == key { result[count_before(keys, key, position)] == position }
  }

  claim every j in 0..result.size {
    every i in 0..j { result[i] < result[j] }
  }

  if end == 0 { return [] }
  earlier = positions_of(keys, key, end - 1)
  if keys[end - 1] == key { earlier + [u32(end - 1)] } else { earlier }
}

pub spec fn count_before(keys: [u32], key: Int, end: Int) -> Int {
  require 0 <= end <= keys.size
  claim 0 <= result <= end

  if end == 0 { 0 } else { count_before(keys, key, end - 1) + Int(keys[end - 1] == key) }
}

spec fn count_below(keys: [u32], key: Int, end: Int) -> Int {
  require 0 <= end <= keys.size

  if end == 0 { 0 } else { count_below(keys, key, end - 1) + Int(keys[end - 1] < key) }
}

pub proof fn counts_grow(keys: [u32], key: Int, early: Int, late: Int) {
  require 0 <= early <= late <= keys.size
  claim count_before(keys, key, early) <= count_before(keys, key, late)
}

test "each bucket has the positions of its key" (keys: List<u8>, key: u8) {
  buckets = Buckets.new(keys.map(byte => u32(byte % 4)), 4)
  positions = List.filled_by(keys.size, at => u32(at))
  expect buckets.members(key % 4) == positions.filter(at => keys[at] % 4 == key % 4)
}
