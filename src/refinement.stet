// Splits the nodes of a graph into the fewest blocks in which all have the same label, and their
// first edges lead to one block, and so do their second edges, and so on.
//
// This is Hopcroft's algorithm for minimizing an automaton. It begins by supposing that nodes with
// the same label are alike, and only splits them for a reason, so cycles need no special care. The
// smaller part of each split becomes the new block and only new blocks cause more splits, so it
// takes O(edges * log nodes).
//
// It works in rounds, so that round r splits exactly the nodes whose nearest difference is r edges
// away.
import graph { Graph }
import ./arrivals { Arrivals, is_finished }
import ./groups { Groups }

// A block's members are members[start..end], and the first `marked` of those are about to be split
// from the rest. It was split from `parent` in `round`, unless that's 0.
type Block { start: u32, end: u32, marked: u32 = 0, parent: u32 = 0, round: u32 = 0 }

type Seat { block: u32, position: u32 }

pub type Partition { blocks: List<Block>, members: List<u32>, seats: List<Seat> }

// The labels have to count up from 0 with no gaps, and nodes with the same label need the same
// number of edges.
pub fn Partition.new(labels: [u32], edges: Graph) -> Partition {
  require labels.size == edges.node_count
  proved require is_finished(edges)

  var partition = Partition.by_label(labels)
  partition.refine(edges)
  partition
}

// Returns, for each node, the lowest node in its block.
pub fn Partition.first_members(self) -> List<u32> {
  var firsts = List.filled(@blocks.size, u32(0))
  for node, seat in reverse @seats { firsts[seat.block] = u32(node) }
  @seats.map(seat => firsts[seat.block])
}

// Returns how many edges two nodes have to follow in step before their labels can differ, or none
// if they never do. A block is at most half the size of its parent, so this takes O(log nodes).
pub fn Partition.distance_to_difference(self, a: Int, b: Int) -> Int? {
  var older = @seats[a].block, newer = @seats[b].block
  if older == newer { return none }
  loop {
    if newer < older { swap(edit newer, edit older) }
    block = @blocks[newer]
    if block.round == 0 or block.parent == older { return Int(block.round) }
    newer = block.parent
  }
}

fn Partition.by_label(labels: [u32]) -> Partition {
  label_count = labels.max().map(last => Int(last) + 1) else 0
  Groups { starts, positions: members } = Groups.new(labels, label_count)
  var seats = labels.map(label => Seat { block: label, position: 0 })
  for position, node in members { seats[node].position = u32(position) }
  blocks = List.filled_by(label_count, i => Block { start: starts[i], end: starts[i + 1] })
  Partition { blocks, members, seats }
}

fn Partition.refine(edit self, edges: Graph) {
  proved require is_finished(edges)

  arrivals = Arrivals.new(edges)
  var sources_by_slot = List<List<u32>>(), used_slots = List<u32>(), touched = List<u32>()
  var first_new = 0, round = u32(0)
  while first_new < @blocks.size {
    round += 1

    // These blocks may be split during the round, but each range keeps the same members.
    splitters = @blocks[first_new..].map(block => (block.start, block.end))
    first_new = @blocks.size
    for (start, end) in splitters {
      for node in @members[start..end] {
        for arrival in arrivals.at(node) {
          sources_by_slot.grow_to(Int(arrival.slot) + 1, [])
          edit sources = sources_by_slot[arrival.slot]
          if sources.is_empty() { used_slots.push(arrival.slot) }
          sources.push(arrival.source)
        }
      }

      for slot in used_slots {
        for source in sources_by_slot[slot] { @mark(source, edit touched) }
        for block in touched { @split(block, round) }
        touched.clear()
        sources_by_slot[slot].clear()
      }

      used_slots.clear()
    }
  }
}

// Moves an unmarked node to the marked part of its block.
fn Partition.mark(edit self, node: u32, edit touched: List<u32>) {
  seat = @seats[node]
  edit block = @blocks[seat.block]
  if block.end - block.start == 1 { return }
  if block.marked == 0 { touched.push(seat.block) }

  position = block.start + block.marked
  block.marked += 1
  displaced = @members[position]
  @members.swap(position, seat.position)
  @seats[displaced].position = seat.position
  @seats[node].position = position
}

fn Partition.split(edit self, parent: u32, round: u32) {
  edit block = @blocks[parent]
  middle = block.start + replace(edit block.marked, 0)
  if middle == block.end { return }

  smaller = if middle - block.start <= block.end - middle {
    Block { start: replace(edit block.start, middle), end: middle, parent, round }
  } else {
    Block { start: middle, end: replace(edit block.end, middle), parent, round }
  }

  for node in @members[smaller.start..smaller.end] { @seats[node].block = u32(@blocks.size) }
  @blocks.push(smaller)
}
