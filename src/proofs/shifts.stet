// The lemmas about near matches, and what holds partway through a search for one.
part of shifts

spec fn are_shapes(copies: Copies, shapes: [u32]) -> Bool {
  shapes.size == copies.labels.size and every a in 0..shapes.size {
    every b in 0..shapes.size {
      (shapes[a] == shapes[b]) == differ_only_in_offsets(copies, a, b)
    }
  }
}

spec fn is_row_without_offsets(copies: Copies, id: Int, row: [Int]) -> Bool {
  0 <= id < copies.labels.size
    and row.size == copies.fact_count(id) + 1
    and row[0] == copies.routine_of(id)
    and every fact in 0..copies.fact_count(id) {
      row[fact + 1] == if copies.is_offset(id, fact) { 0 } else { copies.value(id, fact) }
    }
}

proof fn rows_show_differences(copies: Copies, a: Int, b: Int, left: [Int], right: [Int]) {
  require is_row_without_offsets(copies, a, left), is_row_without_offsets(copies, b, right)
  claim (left == right) == differ_only_in_offsets(copies, a, b)

  if differ_only_in_offsets(copies, a, b) {
    prove every at in 1..left.size {
      left[at] == if copies.is_offset(a, at - 1) { 0 } else { copies.value(b, at - 1) }
    }
  }
}

// A shift that unites two copies unites each pair of their callees.
pub proof fn callees_are_united(copies: Copies, a: Int, b: Int, shift: Shift) {
  require unites(copies, a, b, shift)
  claim explains_own_facts(copies, a, b, shift)
  claim every slot in 0..copies.call_count(a) {
    unites(copies, copies.callee(a, slot), copies.callee(b, slot), shift)
  }

  at_depth(copies, a, b, shift, Depth { calls: 0 })
  prove every slot in 0..copies.call_count(a) {
    every depth: Depth {
      unites_down_to(copies, copies.callee(a, slot), copies.callee(b, slot), shift, depth.calls)
    }
  } by {
    at_depth(copies, a, b, shift, Depth { calls: max(depth.calls, 0) + 1 })
  }
}

proof fn at_depth(copies: Copies, a: Int, b: Int, shift: Shift, depth: Depth) {
  require unites(copies, a, b, shift)
  claim unites_down_to(copies, a, b, shift, depth.calls)
}

// The refinement never parts two united copies, if its labels ignore what the shift explains.
proof fn united_stay_together(
  copies: Copies,
  partition: Partition,
  labels: [u32],
  a: Int,
  b: Int,
  shift: Shift,
) {
  require labels.size == copies.labels.size, partition.has_reasons(labels, copies.calls)
  require every x in 0..labels.size {
    every y in 0..labels.size {
      if explains_own_facts(copies, x, y, shift) { labels[x] == labels[y] }
    }
  }

  require unites(copies, a, b, shift)
  decreases partition.round_apart(a, b)
  claim not partition.are_apart(a, b)

  callees_are_united(copies, a, b, shift)
  prove every slot: u32 { not partition.is_reason(copies.calls, a, b, slot) } by {
    if partition.is_reason(copies.calls, a, b, slot) {
      united_stay_together(
        copies,
        partition,
        labels,
        copies.callee(a, slot),
        copies.callee(b, slot),
        shift,
      )
    }
  }
}
