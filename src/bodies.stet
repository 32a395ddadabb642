// Decides which copies share a body. The refinement proposes, and a small proved check decides.
import graph { Graph }
import ./copies { Copies, labels_are_facts }
import ./refinement { Partition }

// A body goes by its leader, which is the first of its copies.
pub type Bodies {
  pub readonly copies: Copies,
  pub readonly partition: Partition,
  pub readonly leaders: List<u32>,  // for each copy
}
  claim all_match_leaders(@copies.labels, @copies.calls, @leaders)
  claim @partition.has_reasons(@copies.labels, @copies.calls)
  claim every id, leader in @leaders { leader <= id and @leaders[leader] == leader }
  claim every a in 0..@leaders.size {
    every b in 0..@leaders.size { (@leaders[a] != @leaders[b]) == @partition.are_apart(a, b) }
  }

pub fn Bodies.new(take copies: Copies) -> Bodies {
  claim identical(result.copies, copies)

  partition = Partition.new(copies.labels, copies.calls)
  leaders = partition.first_members()
  if not can_share(copies.labels, copies.calls, leaders) {
    panic("the refinement merged copies that differ")
  }

  Bodies { copies, partition, leaders }
}

// Each of these copies has a body of its own.
pub spec fn Bodies.are_distinct(self, ids: [u32]) -> Bool {
  (every id in ids { id < @leaders.size and @leaders[id] == id }) and every j in 0..ids.size {
    every i in 0..j { ids[i] < ids[j] }
  }
}

fn can_share(labels: [u32], calls: Graph, leaders: [u32]) -> Bool {
  claim if result { all_match_leaders(labels, calls, leaders) }

  if leaders.size != labels.size or calls.node_count != labels.size { return false }
  for id, leader in leaders {
    if leader >= labels.size or labels[id] != labels[leader] { return false }
    if not call_same_classes(calls.successors(id), calls.successors(leader), leaders) {
      return false
    }
  }

  true
}

// Returns whether two copies' calls lead to the same classes, call for call. A class is the copies
// that have one number in `classes`, such as a body, a family or a plan's group.
pub fn call_same_classes(callees: [u32], others: [u32], classes: [u32]) -> Bool {
  claim result == same_classes(callees, others, classes)

  if callees.size != others.size { return false }
  for slot, callee in callees {
    other = others[slot]
    if callee >= classes.size or other >= classes.size { return false }
    if classes[callee] != classes[other] { return false }
  }

  true
}

spec fn all_match_leaders(labels: [u32], calls: Graph, leaders: [u32]) -> Bool {
  leaders.size == labels.size
    and calls.node_count == labels.size
    and every id in 0..labels.size { matches_leader(labels, calls, leaders, id) }
}

spec fn matches_leader(labels: [u32], calls: Graph, leaders: [u32], id: Int) -> Bool {
  0 <= id < labels.size
    and leaders.size == labels.size
    and calls.node_count == labels.size
    and leaders[id] < labels.size
    and labels[id] == labels[leaders[id]]
    and same_classes(calls.successors(id), calls.successors(leaders[id]), leaders)
}

pub spec fn same_classes(callees: [u32], others: [u32], classes: [u32]) -> Bool {
  callees.size == others.size and every slot in 0..callees.size {
    callees[slot] < classes.size
      and others[slot] < classes.size
      and classes[callees[slot]] == classes[others[slot]]
  }
}

pub proof fn one_body_agrees(bodies: Bodies, a: Int, b: Int) {
  spec copies = bodies.copies

  require 0 <= a < bodies.leaders.size,
    0 <= b < bodies.leaders.size,
    bodies.leaders[a] == bodies.leaders[b]

  claim copies.own_facts_agree(a, b)
  claim every slot in 0..copies.call_count(a) {
    bodies.leaders[copies.callee(a, slot)] == bodies.leaders[copies.callee(b, slot)]
  }

  labels_are_facts(copies, a, b)
}

// The copy that's running after `start` makes its call number path[0], and that callee makes its
// call number path[1], and so on. It's none if there are no such calls.
pub spec fn reached(calls: Graph, start: Int, path: [Int]) -> Int? {
  slot = path.last() else return if 0 <= start < calls.node_count { start } else { none }
  caller = try reached(calls, start, path[..path.size - 1])
  if not 0 <= caller < calls.node_count { return none }
  callees = calls.successors(caller)
  if 0 <= slot < callees.size and callees[slot] < calls.node_count { callees[slot] } else { none }
}

// Half of rule 1. If two copies share a body, then whatever chain of calls one can make, so can the
// other, and the two copies that they reach are of one routine, and have the same values for its
// facts.
pub proof fn merged_copies_agree(bodies: Bodies, a: Size, b: Size, path: [Int]) {
  require a < bodies.leaders.size, b < bodies.leaders.size, bodies.leaders[a] == bodies.leaders[b]
  claim if reached(bodies.copies.calls, a, path) is some(x) {
    reached(bodies.copies.calls, b, path) is some(y)
      and 0 <= x < bodies.leaders.size
      and 0 <= y < bodies.leaders.size
      and bodies.leaders[x] == bodies.leaders[y]
      and bodies.copies.own_facts_agree(x, y)
  }

  if path.size > 0 { merged_copies_agree(bodies, a, b, path[..path.size - 1]) }
  if reached(bodies.copies.calls, a, path) is some(x)
      and reached(bodies.copies.calls, b, path) is some(y) {
    labels_are_facts(bodies.copies, x, y)
  }
}

// The same chain of calls leads from these copies to two whose own facts differ.
pub spec fn differ_after(copies: Copies, a: Int, b: Int, path: [Int]) -> Bool {
  reached(copies.calls, a, path) is some(x)
    and reached(copies.calls, b, path) is some(y)
    and not copies.own_facts_agree(x, y)
}

// The other half of rule 1. If no chain of calls shows two copies to differ in a fact that's used,
// they share a body.
pub proof fn copies_that_agree_are_merged(bodies: Bodies, a: Size, b: Size) {
  require a < bodies.leaders.size, b < bodies.leaders.size
  require every path: List<Int> { not differ_after(bodies.copies, a, b, path) }
  claim bodies.leaders[a] == bodies.leaders[b]

  if bodies.leaders[a] != bodies.leaders[b] { follow_reasons(bodies, a, b, [], a, b) }
}

proof fn follow_reasons(bodies: Bodies, a: Int, b: Int, path: [Int], x: Int, y: Int) {
  require reached(bodies.copies.calls, a, path) == x, reached(bodies.copies.calls, b, path) == y
  require bodies.partition.are_apart(x, y),
    path.size + bodies.partition.round_apart(x, y) <= u32.max_value()
  require every slot in path { 0 <= slot <= u32.max_value() }
  decreases bodies.partition.round_apart(x, y)
  claim any longer: List<Int> { differ_after(bodies.copies, a, b, longer) }

  calls = bodies.copies.calls
  labels_are_facts(bodies.copies, x, y)
  if not bodies.copies.own_facts_agree(x, y) { return }

  prove every slot: u32 {
    if bodies.partition.is_reason(calls, x, y, slot) {
      any longer: List<Int> { differ_after(bodies.copies, a, b, longer) }
    }
  } by {
    follow_reasons(
      bodies,
      a,
      b,
      path + [Int(slot)],
      calls.successors(x)[slot],
      calls.successors(y)[slot],
    )
  }
}
