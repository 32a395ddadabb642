// Groups the positions of a list by the small number that's at each, with a counting sort.

// Those of key k are positions[starts[k]..starts[k + 1]], in rising order.
pub data Groups { starts: List<u32>, positions: List<u32> }

pub fn Groups.new(keys: [u32], key_count: Size) -> Groups {
  starts = group_starts(keys, key_count)
  var next = copy starts, positions = List.filled(keys.size, u32(0))
  for position, key in keys {
    positions[next[key]] = u32(position)
    next[key] += 1
  }

  Groups { starts, positions }
}

pub fn Groups.members(self, key: Int) -> [u32] { @positions[@starts[key]..@starts[key + 1]] }

// Returns just the `starts`, for a caller that places something other than positions.
pub fn group_starts(keys: [u32], key_count: Size) -> List<u32> {
  var starts = List.filled(key_count + 1, u32(0))
  for key in keys { starts[Int(key) + 1] += 1 }
  for key in 0..key_count { starts[key + 1] += starts[key] }
  starts
}

test "each group has the positions of its key" (keys: List<u8>, key: u8) {
  groups = Groups.new(keys.map(byte => u32(byte % 4)), 4)
  positions = List.filled_by(keys.size, at => u32(at))
  expect groups.members(key % 4) == positions.filter(at => keys[at] % 4 == key % 4)
}
