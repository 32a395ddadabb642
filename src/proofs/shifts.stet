// The lemmas about what a shift unites.
part of shifts

// A shift that unites two copies unites each pair of their callees.
pub proof fn callees_are_united(copies: Copies, a: Int, b: Int, shift: Shift) {
  require unites(copies, a, b, shift)
  claim explains_own_facts(copies, a, b, shift)
  claim every slot in 0..copies.call_count(a) {
    unites(copies, copies.callee(a, slot), copies.callee(b, slot), shift)
  }

  at_depth(copies, a, b, shift, Depth { calls: 0 })
  prove every slot in 0..copies.call_count(a) {
    every depth: Depth {
      unites_down_to(copies, copies.callee(a, slot), copies.callee(b, slot), shift, depth.calls)
    }
  } by {
    at_depth(copies, a, b, shift, Depth { calls: max(depth.calls, 0) + 1 })
  }
}

pub proof fn at_depth(copies: Copies, a: Int, b: Int, shift: Shift, depth: Depth) {
  require unites(copies, a, b, shift)
  claim unites_down_to(copies, a, b, shift, depth.calls)
}

// The refinement never parts two united copies, if its labels ignore what the shift explains.
pub proof fn united_stay_together(
  copies: Copies,
  partition: Partition,
  labels: [u32],
  a: Int,
  b: Int,
  shift: Shift,
) {
  require labels.size == copies.labels.size, partition.has_reasons(labels, copies.calls)
  require every x in 0..labels.size {
    every y in 0..labels.size {
      if explains_own_facts(copies, x, y, shift) { labels[x] == labels[y] }
    }
  }

  require unites(copies, a, b, shift)
  decreases partition.round_apart(a, b)
  claim not partition.are_apart(a, b)

  callees_are_united(copies, a, b, shift)
  prove every slot: u32 { not partition.is_reason(copies.calls, a, b, slot) } by {
    if partition.is_reason(copies.calls, a, b, slot) {
      united_stay_together(
        copies,
        partition,
        labels,
        copies.callee(a, slot),
        copies.callee(b, slot),
        shift,
      )
    }
  }
}

// Copies that share a body can stand in for each other.
proof fn same_down_to(bodies: Bodies, a: Int, b: Int, x: Int, y: Int, shift: Shift, depth: Int) {
  spec count = bodies.leaders.size

  require 0 <= a < count, 0 <= b < count, 0 <= x < count, 0 <= y < count
  require bodies.leaders[a] == bodies.leaders[x], bodies.leaders[b] == bodies.leaders[y]
  require unites_down_to(bodies.copies, a, b, shift, depth)
  decreases max(depth, 0)

  claim unites_down_to(bodies.copies, x, y, shift, depth)

  copies = bodies.copies
  one_body_agrees(bodies, a, x)
  one_body_agrees(bodies, b, y)
  prove explains_own_facts(copies, x, y, shift)
  if depth > 0 {
    prove every slot in 0..copies.call_count(x) {
      unites_down_to(copies, copies.callee(x, slot), copies.callee(y, slot), shift, depth - 1)
    } by {
      same_down_to(
        bodies,
        copies.callee(a, slot),
        copies.callee(b, slot),
        copies.callee(x, slot),
        copies.callee(y, slot),
        shift,
        depth - 1,
      )
    }
  }
}

pub proof fn one_body_down_to(bodies: Bodies, a: Int, b: Int, shift: Shift, depth: Int) {
  require 0 <= a < bodies.leaders.size,
    0 <= b < bodies.leaders.size,
    bodies.leaders[a] == bodies.leaders[b]
  decreases max(depth, 0)
  claim unites_down_to(bodies.copies, a, b, shift, depth)

  copies = bodies.copies
  one_body_agrees(bodies, a, b)
  if depth > 0 {
    prove every slot in 0..copies.call_count(a) {
      unites_down_to(copies, copies.callee(a, slot), copies.callee(b, slot), shift, depth - 1)
    } by {
      one_body_down_to(bodies, copies.callee(a, slot), copies.callee(b, slot), shift, depth - 1)
    }
  }
}

pub proof fn leaders_down_to(bodies: Bodies, a: Int, b: Int, shift: Shift, depth: Int) {
  require 0 <= a < bodies.leaders.size, 0 <= b < bodies.leaders.size
  claim unites_down_to(bodies.copies, a, b, shift, depth)
    == unites_down_to(bodies.copies, bodies.leaders[a], bodies.leaders[b], shift, depth)

  (x, y) = (Int(bodies.leaders[a]), Int(bodies.leaders[b]))
  if unites_down_to(bodies.copies, a, b, shift, depth) {
    same_down_to(bodies, a, b, x, y, shift, depth)
  }

  if unites_down_to(bodies.copies, x, y, shift, depth) {
    same_down_to(bodies, x, y, a, b, shift, depth)
  }
}

pub proof fn leaders_stand_for_copies(bodies: Bodies, a: Int, b: Int) {
  require 0 <= a < bodies.leaders.size, 0 <= b < bodies.leaders.size
  claim every shift: Shift {
    unites(bodies.copies, a, b, shift)
      == unites(bodies.copies, bodies.leaders[a], bodies.leaders[b], shift)
  } by {
    prove every depth: Depth {
      unites_down_to(bodies.copies, a, b, shift, depth.calls)
        == unites_down_to(bodies.copies, bodies.leaders[a], bodies.leaders[b], shift, depth.calls)
    } by {
      leaders_down_to(bodies, a, b, shift, depth.calls)
    }
  }
}

pub proof fn only_one_body_needs_no_shift(bodies: Bodies, a: Int, b: Int) {
  require 0 <= a < bodies.leaders.size, 0 <= b < bodies.leaders.size
  claim if unites(bodies.copies, a, b, Shift { amount: 0, only: none }) {
    bodies.leaders[a] == bodies.leaders[b]
  } by {
    copies = bodies.copies
    shift = Shift { amount: 0, only: none }
    prove every x in 0..copies.labels.size {
      every y in 0..copies.labels.size {
        if explains_own_facts(copies, x, y, shift) { copies.labels[x] == copies.labels[y] }
      }
    } by {
      labels_are_facts(copies, x, y)
    }

    united_stay_together(copies, bodies.partition, copies.labels, a, b, shift)
  }

  claim every shift: Shift {
    if bodies.leaders[a] == bodies.leaders[b] { unites(bodies.copies, a, b, shift) }
  } by {
    prove every depth: Depth { unites_down_to(bodies.copies, a, b, shift, depth.calls) } by {
      one_body_down_to(bodies, a, b, shift, depth.calls)
    }
  }
}
