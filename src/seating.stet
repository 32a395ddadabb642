// Puts bodies in groups by their labels, and finds each copy's place in those.
import ./bodies { Bodies, call_same_bodies, same_bodies }

// A copy's body is number `rank` in its group.
pub data Seat { group: u32, rank: u32 }

// Returns the leaders of each group, and each copy's seat.
pub fn arrange(bodies: Bodies, labels: [u32]) -> (List<List<u32>>, List<Seat>) {
  claim are_seated(bodies, result.0, result.1, bodies.leaders.size)
  claim have_labels(bodies, labels, result.1)

  var members = List<List<u32>>(), seats = List<Seat>(), seen = Set<u32>()
  for id, leader in bodies.leaders {
    invariant are_seated(bodies, members, seats, id) and seen.size == members.size
    invariant every done, seat in seats {
      labels.get(bodies.leaders[done]) == seen.key_at(seat.group)
    }

    if leader != id {
      seats.push(seats[leader])
      continue
    }

    seen.add(labels[id])
    group = seen.position(labels[id]) else never
    if group == members.size { members.push([]) }
    seats.push(Seat { group: u32(group), rank: u32(members[group].size) })
    members[group].push(leader)
  }

  (members, seats)
}

pub fn calls_have_one_target(bodies: Bodies, members: [List<u32>], seats: [Seat]) -> Bool {
  claim if result {
    have_one_target(bodies, members, seats.map(seat => seat.group))
  }

  calls = bodies.copies.calls
  groups = seats.map(seat => seat.group)
  for id, group in groups {
    if not call_same_bodies(calls.successors(id), calls.successors(members[group][0]), groups) {
      return false
    }
  }

  true
}

// Each copy before `end` has a seat that holds its body, and no body is in any other seat.
pub spec fn are_seated(bodies: Bodies, members: [List<u32>], seats: [Seat], end: Int) -> Bool {
  seats.size == end
    and end <= bodies.leaders.size
    and (every id, seat in seats {
      seat.group < members.size
        and seat.rank < members[seat.group].size
        and members[seat.group][seat.rank] == bodies.leaders[id]
    })
    and every group, leaders in members {
      leaders.size > 0 and bodies.are_distinct(leaders) and every rank, leader in leaders {
        leader < end and seats[leader].group == group and seats[leader].rank == rank
      }
    }
}

// Each copy calls the same groups as the first copy of its own group does.
pub spec fn have_one_target(bodies: Bodies, members: [List<u32>], groups: [u32]) -> Bool {
  calls = bodies.copies.calls
  every id, group in groups {
    id < calls.node_count
      and group < members.size
      and members[group].size > 0
      and members[group][0] < calls.node_count
      and same_bodies(calls.successors(id), calls.successors(members[group][0]), groups)
  }
}

// Two copies are in one group exactly if their leaders have the same label.
spec fn have_labels(bodies: Bodies, labels: [u32], seats: [Seat]) -> Bool {
  seats.size == bodies.leaders.size and every a in 0..seats.size {
    every b in 0..seats.size {
      (seats[a].group == seats[b].group)
        == (labels.get(bodies.leaders[a]) == labels.get(bodies.leaders[b]))
    }
  }
}
