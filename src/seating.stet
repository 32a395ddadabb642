// Puts the bodies that have the same label in a class, and finds each copy's seat in those. For
// columns.stet a class is a family, and for sharing.stet it's a plan's group.
import ./bodies { Bodies, call_same_classes, same_classes }

// A copy's body is number `rank` in its class.
pub data Seat { class: u32, rank: u32 }

// Returns the leaders of each class, and each copy's seat.
pub fn arrange(bodies: Bodies, labels: [u32]) -> (List<List<u32>>, List<Seat>) {
  claim are_seated(bodies, result.0, result.1, bodies.leaders.size)
  claim have_labels(bodies, labels, result.1)

  var members = List<List<u32>>(), seats = List<Seat>(), seen = Set<u32>()
  for id, leader in bodies.leaders {
    invariant are_seated(bodies, members, seats, id) and seen.size == members.size
    invariant every done, seat in seats {
      labels.get(bodies.leaders[done]) == seen.key_at(seat.class)
    }

    if leader != id {
      seats.push(seats[leader])
      continue
    }

    seen.add(labels[id])
    class = seen.position(labels[id]) else never
    if class == members.size { members.push([]) }
    seats.push(Seat { class: u32(class), rank: u32(members[class].size) })
    members[class].push(leader)
  }

  (members, seats)
}

pub fn calls_have_one_target(bodies: Bodies, members: [List<u32>], seats: [Seat]) -> Bool {
  claim if result {
    have_one_target(bodies, members, seats.map(seat => seat.class))
  }

  calls = bodies.copies.calls
  classes = seats.map(seat => seat.class)
  for id, class in classes {
    if not call_same_classes(calls.successors(id), calls.successors(members[class][0]), classes) {
      return false
    }
  }

  true
}

// Each copy before `end` has a seat that holds its body, and no body is in any other seat.
pub spec fn are_seated(bodies: Bodies, members: [List<u32>], seats: [Seat], end: Int) -> Bool {
  seats.size == end
    and end <= bodies.leaders.size
    and (every id, seat in seats {
      seat.class < members.size
        and seat.rank < members[seat.class].size
        and members[seat.class][seat.rank] == bodies.leaders[id]
    })
    and every class, leaders in members {
      leaders.size > 0 and bodies.are_distinct(leaders) and every rank, leader in leaders {
        leader < end and seats[leader].class == class and seats[leader].rank == rank
      }
    }
}

// Each copy calls the same classes as the first copy of its own class does.
pub spec fn have_one_target(bodies: Bodies, members: [List<u32>], classes: [u32]) -> Bool {
  calls = bodies.copies.calls
  every id, class in classes {
    id < calls.node_count
      and class < members.size
      and members[class].size > 0
      and members[class][0] < calls.node_count
      and same_classes(calls.successors(id), calls.successors(members[class][0]), classes)
  }
}

// Two copies are in one class exactly if their leaders have the same label.
spec fn have_labels(bodies: Bodies, labels: [u32], seats: [Seat]) -> Bool {
  seats.size == bodies.leaders.size and every a in 0..seats.size {
    every b in 0..seats.size {
      (seats[a].class == seats[b].class)
        == (labels.get(bodies.leaders[a]) == labels.get(bodies.leaders[b]))
    }
  }
}
