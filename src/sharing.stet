// A plan for sharing code: its groups of bodies, each body's offset, and the bytes that it takes.
//
// joins.stet proposes the groups, and this checks them before anything is printed.
import ./bodies { Bodies, call_same_bodies }
import ./differences { Difference }
import ./near { NearMatch }
import ./savings { Savings }
import ./shifts { Finder }

// Bodies that keep one copy of their routine's code. A body that's alone has no argument.
pub data Group { leaders: List<u32>, argument: Argument? }

// The offset that's passed is the fact of `difference`, and `offsets` has its value for each body.
pub data Argument { found: NearMatch, difference: Difference, offsets: List<Int> }

// A copy's body is number `rank` in its group.
pub data Seat { group: u32, rank: u32 }

pub type Plan {
  pub readonly bodies: read Bodies,
  pub readonly stub_bytes: Int,
  pub readonly groups: List<Group>,        // in order of their first bodies
  pub readonly seats: List<Seat>,          // for each copy
  pub readonly routine_bytes: List<i128>,  // for each routine, its groups' code and stubs
  pub readonly bytes_before: i128,
  pub readonly bytes_after: i128,
}

// Two leaders have the same label if their bodies are in one group. Returns none if that plan can't
// be built, or would make the program larger.
pub fn Plan.check(
  edit finder: Finder,
  bodies: Bodies,
  savings: Savings,
  labels: [u32],
  stub_bytes: Int,
) -> Plan? {
  from bodies

  (members, seats) = arrange(bodies, labels)
  var groups = List<Group>()
  for leaders in members { groups.push(try unite(edit finder, bodies, leaders)) }
  if not calls_have_one_target(bodies, members, seats) { return none }

  var routine_bytes = List.filled(bodies.copies.program.routines.size, i128(0))
  var bytes_after = i128(0)
  for group in groups {
    stub_count = if group.leaders.size > 1 { group.leaders.size } else { 0 }
    bytes = bodies.copies.routine(group.leaders[0]).bytes + i128(stub_bytes) * stub_count
    routine_bytes[bodies.copies.routine_id(group.leaders[0])] += bytes
    bytes_after += bytes
  }

  bytes_before = savings.bytes_before - savings.bytes_saved
  if bytes_after > bytes_before { return none }
  Plan { bodies, stub_bytes, groups, seats, routine_bytes, bytes_before, bytes_after }
}

// Returns the leaders of each group, and each copy's seat.
fn arrange(bodies: Bodies, labels: [u32]) -> (List<List<u32>>, List<Seat>) {
  var members = List<List<u32>>(), seats = List<Seat>(), seen = Set<u32>()
  for id, leader in bodies.leaders {
    if leader != id {
      seats.push(seats[leader])
      continue
    }

    seen.add(labels[id])
    group = seen.position(labels[id]) else never
    if group == members.size { members.push([]) }
    seats.push(Seat { group: u32(group), rank: u32(members[group].size) })
    members[group].push(leader)
  }

  (members, seats)
}

// Returns none if there are several bodies and no one offset unites them.
fn unite(edit finder: Finder, bodies: Bodies, leaders: [u32]) -> Group? {
  if leaders.size == 1 { return Group { leaders: copy leaders, argument: none } }

  matches = near.find_matches(edit finder, leaders)
  found = try matches.first()
  if found.members != List.filled_by(leaders.size, rank => rank) { return none }

  var path = List<Int>()
  (difference, offsets) = found.argument(bodies, leaders, edit path)
  Group { leaders: copy leaders, argument: Argument { found, difference, offsets } }
}

fn calls_have_one_target(bodies: Bodies, members: [List<u32>], seats: [Seat]) -> Bool {
  calls = bodies.copies.calls
  groups = seats.map(seat => seat.group)
  for id, group in groups {
    if not call_same_bodies(calls.successors(id), calls.successors(members[group][0]), groups) {
      return false
    }
  }

  true
}

pub fn Plan.group_of(self, id: Int) -> read Group { @groups[@seats[id].group] }

// Returns the offset that the copy's stub passes, or none if its body is alone.
pub fn Plan.offset_of(self, id: Int) -> Int? {
  argument = try @group_of(id).argument
  argument.offsets[@seats[id].rank]
}
