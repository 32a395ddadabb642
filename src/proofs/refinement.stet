// What the steps of the refinement promise each other, and the lemmas that they need.
part of refinement

proof fn rounds_stay(origins: [Origin], longer: [Origin], x: Int, y: Int) {
  require origins.is_prefix_of(longer), x < origins.size, y < origins.size
  claim round_between(longer, x, y) == round_between(origins, x, y)
}

proof fn rounds_commute(origins: [Origin], x: Int, y: Int) {
  about round_between(origins, x, y)
  claim round_between(origins, x, y) == round_between(origins, y, x)
}

spec fn Partition.has_rounds_up_to(self, round: Int) -> Bool {
  every a in 0..@locations.size {
    every b in 0..@locations.size { @round_apart(a, b) <= round }
  }
}

// These nodes were apart from all the others before this round began.
spec fn Partition.parted_before(self, nodes: [u32], round: Int) -> Bool {
  every a in 0..@locations.size {
    every b in 0..@locations.size {
      if nodes.has(u32(a)) != nodes.has(u32(b)) { @are_apart(a, b) and @round_apart(a, b) < round }
    }
  }
}

spec fn Partition.is_unmarked(self) -> Bool {
  every block in @blocks { block.marked == 0 }
}

spec fn Partition.is_marked(self, node: Int) -> Bool {
  require 0 <= node < @locations.size

  block = @blocks[@locations[node].block]
  @locations[node].position < block.start + block.marked
}

spec fn Partition.is_alone(self, node: Int) -> Bool {
  require 0 <= node < @locations.size

  block = @blocks[@locations[node].block]
  block.end - block.start == 1
}

spec fn Partition.has_marked(self, nodes: [u32]) -> Bool {
  every node in 0..@locations.size {
    @is_marked(node) == (nodes.has(u32(node)) and not @is_alone(node))
  }
}

// Only the marks and the order within each block have changed.
spec fn Partition.has_blocks_of(self, earlier: Partition) -> Bool {
  @origins == earlier.origins
    and @locations.size == earlier.locations.size
    and @blocks.size == earlier.blocks.size
    and (every node, location in @locations { location.block == earlier.locations[node].block })
    and every id, block in @blocks {
      block.start == earlier.blocks[id].start and block.end == earlier.blocks[id].end
    }
}

// Each block is inside an earlier one, and nodes that were apart still are, since the same round.
spec fn Partition.refines(self, earlier: Partition) -> Bool {
  @locations.size == earlier.locations.size
    and (every node, location in @locations {
      earlier.blocks[earlier.locations[node].block].start <= @blocks[location.block].start
        and @blocks[location.block].end <= earlier.blocks[earlier.locations[node].block].end
    })
    and every a in 0..@locations.size {
      every b in 0..@locations.size {
        if earlier.are_apart(a, b) {
          @are_apart(a, b) and @round_apart(a, b) == earlier.round_apart(a, b)
        }
      }
    }
}

// If two nodes are newly apart, that's since this round, and just one of them is among `nodes`.
spec fn Partition.only_parted(self, earlier: Partition, nodes: [u32], round: Int) -> Bool {
  every a in 0..@locations.size {
    every b in 0..@locations.size {
      if @are_apart(a, b) and not earlier.are_apart(a, b) {
        @round_apart(a, b) == round and nodes.has(u32(a)) != nodes.has(u32(b))
      }
    }
  }
}

spec fn leads_into(edges: Graph, node: Int, slot: Int, targets: [u32]) -> Bool {
  follow(edges, node, slot) is some(target) and targets.has(u32(target))
}

spec fn are_sources(nodes: [u32], edges: Graph, slot: Int, targets: [u32]) -> Bool {
  every node: u32 { nodes.has(node) == leads_into(edges, node, slot, targets) }
}

spec fn Sources.is_empty(self) -> Bool {
  @by_slot.size <= 1 << 32 and every nodes in @by_slot { nodes.size == 0 }
}

spec fn Sources.has(self, node: u32, slot: u32) -> Bool {
  slot < @by_slot.size and @by_slot[slot].has(node)
}

spec fn Sources.are_real(self, edges: Graph, targets: [u32]) -> Bool {
  @by_slot.size <= 1 << 32 and every slot, nodes in @by_slot {
    (nodes.size == 0 or @slots.has(u32(slot)))
      and every node in nodes { leads_into(edges, node, slot, targets) }
  }
}

spec fn Sources.has_all(self, edges: Graph, targets: [u32]) -> Bool {
  every node: u32 {
    every slot: u32 {
      if leads_into(edges, node, slot, targets) { @has(node, slot) }
    }
  }
}

proof fn range_keeps_members(earlier: Partition, later: Partition, id: Int) {
  require later.refines(earlier), 0 <= id < earlier.blocks.size

  spec block = earlier.blocks[id]
  claim every node, location in earlier.locations {
    later.members[block.start..block.end].has(u32(node)) == (location.block == id)
  }
}

proof fn split_has_reasons(
  earlier: Partition,
  later: Partition,
  labels: [u32],
  edges: Graph,
  targets: [u32],
  slot: u32,
  nodes: [u32],
  round: Int,
) {
  require is_finished(edges), labels_fix_degrees(labels, edges)
  require earlier.has_reasons(labels, edges), earlier.parted_before(targets, round)
  require later.refines(earlier), later.only_parted(earlier, nodes, round)
  require nodes.size == 0 or are_sources(nodes, edges, slot, targets)
  claim later.has_reasons(labels, edges)

  prove every a in 0..labels.size {
    every b in 0..labels.size {
      if later.are_apart(a, b) and not earlier.are_apart(a, b) {
        later.is_reason(edges, a, b, slot)
      }
    }
  }

  prove every a in 0..labels.size {
    every b in 0..labels.size {
      every other: u32 {
        if earlier.is_reason(edges, a, b, other) { later.is_reason(edges, a, b, other) }
      }
    }
  }
}
