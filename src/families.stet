// Finds the copies that differ in nothing but offsets, since only those can be a near match.
//
// Two copies have the same shape if that's so of their own facts. They're in the same family if
// it's so at any depth of calls.
import ./copies { Copies }
import ./refinement { Partition }
import ./rows { Rows }
import ./shifts { Shift, differ_only_in_offsets, united_stay_together, unites }

// Returns a number for each copy's shape.
pub fn find_shapes(copies: Copies) -> List<u32> {
  claim are_shapes(copies, result)

  var rows = Rows.new(), row = List<Int>(), labels = List<u32>()
  for id in 0..copies.count() {
    invariant labels.size == id and every done, label in labels {
      label < rows.all.size and is_row_without_offsets(copies, done, rows.all[label])
    }

    row.clear()
    row.push(copies.routine_id(id))
    for at, value in copies.fact_values(id) {
      invariant row.size == at + 1 and row[0] == copies.routine_of(id)
      invariant every fact in 0..at {
        row[fact + 1] == if copies.is_offset(id, fact) { 0 } else { copies.value(id, fact) }
      }

      row.push(if copies.routine(id).facts.key_at(at).kind is :offset { 0 } else { value })
    }

    labels.push(rows.add(row))
  }

  prove every a in 0..labels.size {
    every b in 0..labels.size {
      (rows.all[labels[a]] == rows.all[labels[b]]) == differ_only_in_offsets(copies, a, b)
    }
  } by {
    rows_show_differences(copies, a, b, rows.all[labels[a]], rows.all[labels[b]])
  }

  labels
}

// Returns the first copy of each copy's family.
pub fn find_families(copies: Copies, shapes: [u32]) -> List<u32> {
  proved require are_shapes(copies, shapes)
  claim result.size == shapes.size
  claim every a in 0..result.size {
    every b in 0..result.size {
      if result[a] == result[b] { shapes[a] == shapes[b] }
    }
  }

  claim every a in 0..result.size {
    every b in 0..result.size {
      every shift: Shift {
        if unites(copies, a, b, shift) { result[a] == result[b] }
      }
    }
  }

  partition = Partition.new(shapes, copies.calls)
  prove every a in 0..shapes.size {
    every b in 0..shapes.size {
      every shift: Shift {
        if unites(copies, a, b, shift) { not partition.are_apart(a, b) }
      }
    }
  } by {
    united_stay_together(copies, partition, shapes, a, b, shift)
  }

  partition.first_members()
}

pub spec fn are_shapes(copies: Copies, shapes: [u32]) -> Bool {
  shapes.size == copies.labels.size and every a in 0..shapes.size {
    every b in 0..shapes.size {
      (shapes[a] == shapes[b]) == differ_only_in_offsets(copies, a, b)
    }
  }
}

spec fn is_row_without_offsets(copies: Copies, id: Int, row: [Int]) -> Bool {
  0 <= id < copies.labels.size
    and row.size == copies.fact_count(id) + 1
    and row[0] == copies.routine_of(id)
    and every fact in 0..copies.fact_count(id) {
      row[fact + 1] == if copies.is_offset(id, fact) { 0 } else { copies.value(id, fact) }
    }
}

proof fn rows_show_differences(copies: Copies, a: Int, b: Int, left: [Int], right: [Int]) {
  require is_row_without_offsets(copies, a, left), is_row_without_offsets(copies, b, right)
  claim (left == right) == differ_only_in_offsets(copies, a, b)
}
