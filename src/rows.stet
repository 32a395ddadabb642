// Gives each distinct row of numbers an id, counting from 0.
//
// Types, copies and sets of facts are all rows, so comparing two of them is comparing two ids. The
// rows lie end to end in one list, where a Set of Lists would allocate for each.

// A slot has the top half of its row's hash, so most mismatches never touch the row itself.
type Slot { tag: u32, id: u32 }

const no_row = u32.max_value()
const free = Slot { tag: 0, id: no_row }

pub type Rows {
  numbers: List<Int> = [],
  starts: List<Int> = [0],  // Row i is numbers[starts[i]..starts[i + 1]].
  slots: List<Slot>,        // The size is a power of two, and at least half are free.
}

pub fn Rows.new() -> Rows { Rows { slots: List.filled(16, free) } }

pub fn Rows.count(self) -> Int { @starts.size - 1 }

pub fn Rows.row(self, id: Int) -> [Int] { @numbers[@starts[id]..@starts[id + 1]] }

pub fn Rows.find(self, row: [Int]) -> u32? {
  id = @slots[@position(row, hash(row))].id
  if id == no_row { none } else { id }
}

// Returns the row's id, which is the old `count()` if the row is new.
pub fn Rows.add(edit self, row: [Int]) -> u32 {
  tag = hash(row)
  at = @position(row, tag)
  if @slots[at].id != no_row { return @slots[at].id }

  if @count() >= no_row { panic("there are too many rows for a 32-bit id") }
  id = u32(@count())
  @slots[at] = Slot { tag, id }
  @numbers.extend(row)
  @starts.push(@numbers.size)
  if @count() > @slots.size / 2 { @grow() }
  id
}

// Returns the position of the row's slot, or else of the free one where it belongs.
fn Rows.position(self, row: [Int], tag: u32) -> Int {
  mask = @slots.size - 1
  var at = Int(tag) & mask
  loop {
    slot = @slots[at]
    if slot.id == no_row or (slot.tag == tag and @row(slot.id) == row) { return at }
    at = (at + 1) & mask
  }
}

fn Rows.grow(edit self) {
  var larger = List.filled(2 * @slots.size, free)
  mask = larger.size - 1
  for slot in @slots {
    if slot.id == no_row { continue }
    var at = Int(slot.tag) & mask
    while larger[at].id != no_row { at = (at + 1) & mask }
    larger[at] = slot
  }

  @slots = larger
}

// The factor is 2^64 over the golden ratio.
fn hash(row: [Int]) -> u32 {
  factor = u64(0x9e37_79b9_7f4a_7c15)
  var state = factor
  for number in row {
    mixed = state ^ u64.wrap(number)
    state = (mixed *% factor) ^ mixed.mul_high(factor)
  }

  u32((state *% factor) >> 32)
}
