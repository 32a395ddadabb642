// Finds the bodies that hot routines keep apart.
//
// A hot routine's bodies are never joined. Each call in shared code has one target, so nor are two
// bodies from which the same calls lead to two of those.
import ./bodies { Bodies }
import ./refinement { Partition, labels_fix_degrees }

// Returns a number for each copy. Two copies of a routine have different ones exactly if they're
// different bodies of a hot routine, or reach those by the same calls.
pub fn classes(bodies: Bodies) -> List<u32> {
  copies = bodies.copies
  if not copies.program.routines.any(routine => routine.is_hot) {
    return List.filled(copies.count(), u32(0))
  }

  Partition.new(label_hot_bodies(bodies), copies.calls).first_members()
}

// Gives a label to each body of a hot routine, and one to all the copies of any other routine.
fn label_hot_bodies(bodies: Bodies) -> List<u32> {
  claim labels_fix_degrees(result, bodies.copies.calls)

  var seen = Set<(Int, u32)>(), labels = List<u32>()
  for id, leader in bodies.leaders {
    invariant labels.size == id and every done, label in labels {
      label < seen.size and seen.key_at(label).0 == bodies.copies.routine_of(done)
    }

    body = if bodies.copies.routine(id).is_hot { leader } else { 0 }
    key = (bodies.copies.routine_id(id), body)
    seen.add(key)
    labels.push(u32(seen.position(key) else never))
  }

  labels
}
