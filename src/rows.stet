// Gives each distinct row of numbers an id, counting from 0.
//
// Types, copies and sets of facts are all rows, so comparing two of them is comparing two ids. The
// rows lie end to end in one list, where a Set of Lists would allocate for each.

// A slot has the top half of its row's hash, so most mismatches never touch the row itself.
type Slot { tag: u32, id: u32 }

const no_row = u32.max_value()
const free = Slot { tag: 0, id: no_row }

pub type Rows {
  numbers: List<Int> = [],
  starts: List<Int> = [0],  // Row i is numbers[starts[i]..starts[i + 1]].
  slots: List<Slot>,  // The size is a power of two, and at least half are free.
  pub readonly all: ProofOnly<List<List<Int>>> = proof_only([]),  // the rows, by id
}
  // No row has two ids.
  claim every i in 0..@all.size {
    every j in 0..@all.size {
      if @all[i] == @all[j] { i == j }
    }
  }
  claim @all.size <= no_row, @starts.size == @all.size + 1, @starts[@all.size] == @numbers.size
  claim every id in 0..@all.size {
    0 <= @starts[id] <= @starts[id + 1] <= @numbers.size
      and @all[id] == @numbers[@starts[id]..@starts[id + 1]]
  }
  // Each row has a slot, where a search will find it.
  claim is_searchable(@slots)
  claim every slot in @slots { slot.id == no_row or slot.id < @all.size }
  claim every id in 0..@all.size { @slots.has(Slot { tag: hash(@all[id]), id: u32(id) }) }

pub fn Rows.new() -> Rows {
  claim result.all.size == 0

  Rows { slots: List.filled(16, free) }
}

pub fn Rows.count(self) -> Int {
  claim result == @all.size

  @starts.size - 1
}

pub fn Rows.row(self, id: Int) -> [Int] {
  claim 0 <= id < @all.size and result == @all[id]

  @numbers[@starts[id]..@starts[id + 1]]
}

pub fn Rows.find(self, row: [Int]) -> u32? {
  claim if result is some(id) { id < @all.size and @all[id] == row } else { not @all.has(row) }

  id = @slots[@position(row, hash(row))].id
  if id == no_row { none } else { id }
}

// Returns the row's id, which is the old `count()` if the row is new.
pub fn Rows.add(edit self, row: [Int]) -> u32 {
  claim result < @all.size and @all[result] == row
  claim @all == if result < old @all.size { old @all } else { old @all + [row] }

  tag = hash(row)
  at = @position(row, tag)
  if @slots[at].id != no_row { return @slots[at].id }

  if @count() >= no_row { panic("there are too many rows for a 32-bit id") }
  id = u32(@count())
  @slots[at] = Slot { tag, id }
  @numbers.extend(row)
  @starts.push(@numbers.size)
  @all = proof_only(@all + [row])
  if @count() > @slots.size / 2 { @slots = doubled(@slots) }
  id
}

// Returns the position of the row's slot, or else of the free one where it belongs.
fn Rows.position(self, row: [Int], tag: u32) -> Int {
  proved require tag == hash(row)
  claim 0 <= result < @slots.size and is_clear_to(@slots, tag, result)
  claim if @slots[result].id == no_row { not @all.has(row) } else { @all[@slots[result].id] == row }

  var at = home(tag, @slots.size)
  loop {
    invariant every earlier, other in @slots {
      if is_between(home(tag, @slots.size), earlier, at) and other.tag == tag {
        @all[other.id] != row
      }
    }

    slot = @slots[at]
    if slot.id == no_row or (slot.tag == tag and @row(slot.id) == row) { return at }
    at = next(at, @slots.size)
  }
}

fn doubled(slots: [Slot]) -> List<Slot> {
  proved require slots.size > 0
  claim is_searchable(result)
  claim every slot in slots { slot.id == no_row or result.has(slot) }
  claim every slot in result { slot.id == no_row or slots.has(slot) }

  var larger = List.filled(2 * slots.size, free)
  for slot in slots {
    if slot.id == no_row { continue }
    var at = home(slot.tag, larger.size)
    while larger[at].id != no_row { at = next(at, larger.size) }

    larger[at] = slot
  }

  larger
}

// A search begins at a tag's home, and goes round the slots until it meets a free one.
fn home(tag: u32, slot_count: Size) -> Int {
  claim if slot_count > 0 { 0 <= result < slot_count }

  Int(tag) & (slot_count - 1)
}

fn next(at: Int, slot_count: Size) -> Int {
  if at + 1 == slot_count { 0 } else { at + 1 }
}

spec fn is_between(start: Int, at: Int, end: Int) -> Bool {
  if start <= end { start <= at < end } else { at >= start or at < end }
}

spec fn is_clear_to(slots: [Slot], tag: u32, end: Int) -> Bool {
  every at, slot in slots {
    if is_between(home(tag, slots.size), at, end) { slot.id != no_row }
  }
}

spec fn is_searchable(slots: [Slot]) -> Bool {
  slots.size > 0
    and every at, slot in slots { slot.id == no_row or is_clear_to(slots, slot.tag, at) }
}

// The factor is 2^64 over the golden ratio.
fn hash(row: [Int]) -> u32 {
  factor = u64(0x9e37_79b9_7f4a_7c15)
  var state = factor
  for number in row {
    mixed = state ^ u64.wrap(number)
    state = (mixed *% factor) ^ mixed.mul_high(factor)
  }

  u32((state *% factor) >> 32)
}
