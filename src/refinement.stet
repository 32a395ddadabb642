// Splits the nodes of a graph into the fewest blocks in which all have the same label, and their
// first edges lead to one block, and so do their second edges, and so on.
//
// This is Hopcroft's algorithm for minimizing an automaton. It begins by supposing that nodes with
// the same label are alike, and only splits them for a reason, so cycles need no special care. The
// smaller part of each split becomes the new block and only new blocks cause more splits, so it
// takes O(edges * log nodes).
//
// It works in rounds, so that round r splits exactly the nodes whose nearest difference is r edges
// away.
part proofs/refinement

import graph { Graph }
import ./arrivals { Arrivals, follow, is_finished }
import ./buckets { Buckets, is_arrangement }

// A block's members are members[start..end], and the first `marked` of those are about to be split
// from the rest.
type Block { start: u32, end: u32, marked: u32 = 0 }

// A block was split from `parent` in `round`, unless that's 0.
type Origin { parent: u32 = 0, round: u32 = 0 }

// A node's block, and its position in `members`.
type Location { block: u32, position: u32 }

pub type Partition {
  blocks: List<Block>,
  origins: List<Origin>,  // for each block
  members: List<u32>,
  locations: List<Location>,  // for each node
}
  claim @members.size == @locations.size <= u32.max_value(), @origins.size == @blocks.size
  claim every node, location in @locations {
    location.position < @members.size
      and @members[location.position] == node
      and location.block < @blocks.size
      and @blocks[location.block].start <= location.position < @blocks[location.block].end
  }
  claim every position, node in @members {
    node < @locations.size and @locations[node].position == position
  }
  claim every id, block in @blocks {
    block.start + block.marked <= block.end <= @members.size
      and every position in block.start..block.end { @locations[@members[position]].block == id }
  }
  claim every id, origin in @origins { origin.round == 0 or origin.parent < id }

// The labels have to count up from 0 with no gaps.
pub fn Partition.new(labels: [u32], edges: Graph) -> Partition {
  require labels.size == edges.node_count
  proved require is_finished(edges) and labels_fix_degrees(labels, edges)

  // Nodes are only split for a reason.
  claim result.has_reasons(labels, edges)

  var partition = Partition.by_label(labels)
  partition.refine(labels, edges)
  partition
}

// Returns, for each node, the lowest node in its block.
pub fn Partition.first_members(self) -> List<u32> {
  claim result.size == @node_count()
  claim every node, first in result { first <= node and result[first] == first }
  claim every a in 0..result.size {
    every b in 0..result.size { (result[a] == result[b]) == not @are_apart(a, b) }
  }

  var firsts = List.filled(@blocks.size, u32(0))
  for node, location in reverse @locations {
    invariant every done in node..@locations.size {
      firsts[@locations[done].block] <= done
        and @locations[firsts[@locations[done].block]].block == @locations[done].block
    }

    firsts[location.block] = u32(node)
  }

  @locations.map(location => firsts[location.block])
}

// Returns how many edges two nodes have to follow in step before their labels can differ, or none
// if they never do. A block is at most half the size of its parent, so this takes O(log nodes).
pub fn Partition.distance_to_difference(self, a: Size, b: Size) -> Int? {
  proved require a < @node_count(), b < @node_count()
  claim never panics
  claim terminates
  claim if result is some(distance) {
    @are_apart(a, b) and distance == @round_apart(a, b)
  } else {
    not @are_apart(a, b)
  }

  var older = @locations[a].block, newer = @locations[b].block
  if older == newer { return none }
  loop {
    invariant older != newer and older < @origins.size and newer < @origins.size

    // A block is as far from any other as its parent is, but for the parent itself.
    invariant round_between(@origins, older, newer) == @round_apart(a, b)
    decreases Int(older) + Int(newer)

    if newer < older { swap(edit newer, edit older) }
    origin = @origins[newer]
    if origin.round == 0 or origin.parent == older { return Int(origin.round) }
    newer = origin.parent
  }
}

fn Partition.by_label(labels: [u32]) -> Partition {
  claim result.locations.size == labels.size and result.is_unmarked()
  claim every node, location in result.locations { location.block == labels[node] }
  claim every origin in result.origins { origin.round == 0 }

  label_count = labels.max().map(last => Int(last) + 1) else 0
  buckets = Buckets.new(labels, label_count)
  proof is_arrangement(buckets, labels)
  Buckets { starts, positions: members } = take buckets
  var locations = labels.map(label => Location { block: label, position: 0 })
  for position, node in members {
    invariant every done in 0..position { locations[members[done]].position == done }

    locations[node].position = u32(position)
  }

  blocks = List.filled_by(label_count, i => Block { start: starts[i], end: starts[i + 1] })
  Partition { blocks, origins: List.filled(label_count, Origin {}), members, locations }
}

fn Partition.refine(edit self, labels: [u32], edges: Graph) {
  proved require is_finished(edges) and labels_fix_degrees(labels, edges)
  proved require @is_unmarked() and @has_reasons(labels, edges) and @has_rounds_up_to(0)
  claim @has_reasons(labels, edges)

  arrivals = Arrivals.new(edges)
  var sources = Sources {}, touched = List<u32>()
  var first_new = 0, round = u32(0)
  while first_new < @blocks.size {
    invariant @is_unmarked()
      and @has_reasons(labels, edges)
      and @has_rounds_up_to(round)
      and sources.is_empty()

    round += 1

    // These blocks may be split during the round, but each range keeps the same members.
    splitters = @blocks[first_new..].map(block => (block.start, block.end))
    spec before = self
    spec first_splitter = first_new
    first_new = @blocks.size
    for rank, (start, end) in splitters {
      spec targets = @members[start..end]
      proof range_keeps_members(before, self, first_splitter + rank)

      // So if just one of two nodes has an edge to the splitter, that's a reason to part them.
      prove @parted_before(targets, round)
      sources.gather(@members[start..end], arrivals, proof_only(edges))
      for done, slot in sources.slots {
        invariant @is_unmarked() and @has_reasons(labels, edges) and @has_rounds_up_to(round)
        invariant every each, nodes in sources.by_slot {
          nodes.size == 0
            or (sources.slots[done..].has(u32(each)) and are_sources(nodes, edges, each, targets))
        }

        spec earlier = self
        @split_off(sources.by_slot[slot], round, edit touched)
        proof split_has_reasons(
          earlier,
          self,
          labels,
          edges,
          targets,
          slot,
          sources.by_slot[slot],
          round,
        )
        sources.by_slot[slot].clear()
      }

      sources.slots.clear()
    }
  }
}

// The nodes that have an edge to a splitter, by which of their edges it is. `slots` lists the lists
// that aren't empty.
type Sources { by_slot: List<List<u32>> = [], slots: List<u32> = [] }

fn Sources.gather(edit self, targets: [u32], arrivals: Arrivals, edges: ProofOnly<Graph>) {
  proved require @is_empty() and arrivals.are_of(edges)
  claim @by_slot.size <= 1 << 32
  claim every slot, nodes in @by_slot {
    nodes.size == 0 or (@slots.has(u32(slot)) and are_sources(nodes, edges, slot, targets))
  }

  for done, target in targets {
    for count, arrival in arrivals.at(target) {
      invariant @are_real(edges, targets) and @has_all(edges, targets[..done])
      invariant every each in arrivals.at(target)[..count] { @has(each.source, each.slot) }

      @by_slot.grow_to(Int(arrival.slot) + 1, [])
      edit nodes = @by_slot[arrival.slot]
      if nodes.is_empty() { @slots.push(arrival.slot) }
      nodes.push(arrival.source)
    }
  }
}

// Splits each block into the members that are among these nodes, and those that aren't.
fn Partition.split_off(edit self, nodes: [u32], round: u32, edit touched: List<u32>) {
  proved require @is_unmarked() and round > 0
  claim @is_unmarked() and @refines(old self) and @only_parted(old self, nodes, round)

  touched.clear()
  for done, node in nodes {
    invariant @has_blocks_of(old self) and @has_marked(nodes[..done])

    @mark(node, edit touched)
  }

  for done, parent in touched {
    invariant every id, block in @blocks { block.marked == 0 or touched[done..].has(u32(id)) }
    invariant every node, location in @locations {
      @blocks[location.block].marked == 0 or @is_marked(node) == nodes.has(u32(node))
    }

    @split(parent, round)
  }
}

// Moves a node to the marked part of its block.
fn Partition.mark(edit self, node: u32, edit touched: List<u32>) {
  claim node < @locations.size and @has_blocks_of(old self)
  claim every each in 0..@locations.size {
    @is_marked(each) == ((old self).is_marked(each) or (each == node and not @is_alone(node)))
  }

  claim every id in old touched { touched.has(id) }
  claim every id, block in @blocks {
    block.marked == 0 or (old @blocks)[id].marked > 0 or touched.has(u32(id))
  }

  location = @locations[node]
  edit block = @blocks[location.block]
  position = block.start + block.marked
  if block.end - block.start == 1 or location.position < position { return }
  if block.marked == 0 { touched.push(location.block) }

  block.marked += 1
  displaced = @members[position]
  @members.swap(position, location.position)
  @locations[displaced].position = location.position
  @locations[node].position = position
}

fn Partition.split(edit self, parent: u32, round: u32) {
  proved require round > 0
  claim @refines(old self)
  claim every id, block in @blocks {
    if id == parent or id >= old @blocks.size {
      block.marked == 0
    } else {
      block == (old @blocks)[id]
    }
  }

  claim every node, location in old @locations {
    if location.block == parent {
      @locations[node].block == parent or @locations[node].block >= old @blocks.size
    } else {
      @locations[node] == location
    }
  }

  claim every a in 0..@locations.size {
    every b in 0..@locations.size {
      if @are_apart(a, b) and not (old self).are_apart(a, b) {
        @round_apart(a, b) == round and (old self).is_marked(a) != (old self).is_marked(b)
      }
    }
  }

  edit block = @blocks[parent]
  middle = block.start + replace(edit block.marked, 0)
  if middle == block.end { return }

  smaller = if middle - block.start <= block.end - middle {
    Block { start: replace(edit block.start, middle), end: middle }
  } else {
    Block { start: middle, end: replace(edit block.end, middle) }
  }

  for done, node in @members[smaller.start..smaller.end] {
    invariant @locations.size == old @locations.size and every each, location in old @locations {
      @locations[each].position == location.position
        and @locations[each].block
          == if smaller.start <= location.position < smaller.start + done {
            @blocks.size
          } else {
            Int(location.block)
          }
    }

    @locations[node].block = u32(@blocks.size)
  }

  @blocks.push(smaller)
  @origins.push(Origin { parent, round })
  prove every x in 0..old @origins.size {
    every y in 0..old @origins.size {
      round_between(@origins, x, y) == round_between(old @origins, x, y)
    }
  } by {
    rounds_stay(old @origins, @origins, x, y)
  }
}

pub spec fn Partition.node_count(self) -> Int { @locations.size }

// Nodes with the same label have the same number of edges.
pub spec fn labels_fix_degrees(labels: [u32], edges: Graph) -> Bool {
  labels.size == edges.node_count and every a in 0..labels.size {
    every b in 0..labels.size {
      if labels[a] == labels[b] {
        edges.first_edge(a + 1) - edges.first_edge(a)
          == edges.first_edge(b + 1) - edges.first_edge(b)
      }
    }
  }
}

pub spec fn Partition.are_apart(self, a: Int, b: Int) -> Bool {
  0 <= a < @locations.size
    and 0 <= b < @locations.size
    and @locations[a].block != @locations[b].block
}

// The round in which two nodes were put in different blocks.
pub spec fn Partition.round_apart(self, a: Int, b: Int) -> Int {
  if @are_apart(a, b) {
    round_between(@origins, @locations[a].block, @locations[b].block)
  } else {
    0
  }
}

spec fn round_between(origins: [Origin], x: Int, y: Int) -> Int {
  decreases max(x, 0) + max(y, 0)
  claim 0 <= result <= u32.max_value()

  (older, newer) = (min(x, y), max(x, y))
  if not 0 <= older < newer < origins.size { return 0 }
  origin = origins[newer]
  if origin.round == 0 or origin.parent == older or origin.parent >= newer { return origin.round }
  round_between(origins, older, origin.parent)
}

// Two nodes that are apart have different labels, or one of their edges leads to two that were
// apart sooner.
pub spec fn Partition.has_reasons(self, labels: [u32], edges: Graph) -> Bool {
  labels.size == @locations.size and every a in 0..labels.size {
    every b in 0..labels.size {
      if labels[a] != labels[b] {
        @are_apart(a, b)
      } else if @are_apart(a, b) {
        any slot: u32 { @is_reason(edges, a, b, slot) }
      } else {
        true
      }
    }
  }
}

pub spec fn Partition.is_reason(self, edges: Graph, a: Int, b: Int, slot: Int) -> Bool {
  follow(edges, a, slot) is some(x)
    and follow(edges, b, slot) is some(y)
    and @are_apart(x, y)
    and @round_apart(x, y) < @round_apart(a, b)
}
