// A plan for sharing code: its groups of bodies, each body's offset, and the bytes that it takes.
//
// joins.stet proposes the groups, and this checks them before anything is printed.
import ./bodies { Bodies, merged_copies_agree, reached }
import ./differences { Difference }
import ./finder { Finder }
import ./near { NearMatch, one_offset_unites }
import ./savings { Savings }
import ./seating { Seat, are_seated, arrange, calls_have_one_target, have_one_target }

// Bodies that keep one copy of their routine's code. A body that's alone has no argument.
pub data Group { leaders: List<u32>, argument: Argument? }

// The offset that's passed is the fact of `difference`, which the calls in `path` lead to.
pub data Argument {
  found: NearMatch,
  difference: Difference,
  path: ProofOnly<List<Int>>,
  offsets: List<Int>,  // for each body
}

pub type Plan {
  pub readonly bodies: read Bodies,
  pub readonly stub_bytes: Int,
  pub readonly groups: List<Group>,        // in order of their first bodies
  pub readonly seats: List<Seat>,          // for each copy
  pub readonly routine_bytes: List<i128>,  // for each routine, its groups' code and stubs
  pub readonly bytes_before: i128,
  pub readonly bytes_after: i128,
}
  // Rule 6. One offset unites each group, and each of its calls has one target.
  claim every group in @groups { group.is_united(@bodies) }
  claim have_one_target(
    @bodies,
    @groups.map(group => group.leaders),
    @seats.map(seat => seat.class),
  )
  // Rule 6. Each copy is in exactly one group, with its body.
  claim are_seated(@bodies, @groups.map(group => group.leaders), @seats, @bodies.leaders.size)
  // Rule 7. The bytes are exact, and the program is no larger.
  claim @bytes_after == @groups.sum(group => group.exact_bytes(@bodies, @stub_bytes))
  claim are_routine_bytes(@bodies, @groups, @stub_bytes, @routine_bytes)
  claim @bytes_after <= @bytes_before
  // Rule 8. A hot routine's body is alone, so it has no argument and no stub.
  claim every id, seat in @seats {
    if @bodies.copies.program.routines[@bodies.copies.routine_of(id)].is_hot {
      @groups[seat.class].leaders.size == 1 and @groups[seat.class].argument is none
    }
  }

// Two leaders have the same label if their bodies are in one group. Returns none if that plan can't
// be built, would give a hot routine an argument, or would make the program larger.
pub fn Plan.check(
  edit finder: Finder,
  bodies: Bodies,
  savings: Savings,
  labels: [u32],
  stub_bytes: Int,
) -> Plan? {
  from bodies
  proved require identical(finder.bodies(), bodies)
  claim if result is some(plan) {
    identical(plan.bodies, bodies)
      and plan.stub_bytes == stub_bytes
      and plan.bytes_before == savings.bytes_before - savings.bytes_saved
  }

  (members, seats) = arrange(bodies, labels)
  var groups = List<Group>()
  for done, leaders in members {
    invariant identical(finder.bodies(), bodies) and groups.size == done

    groups.push(try unite(edit finder, bodies, leaders))
  }

  prove groups.map(group => group.leaders) == members
  if not calls_have_one_target(bodies, members, seats) { return none }
  for id, seat in seats {
    if bodies.copies.routine(id).is_hot and members[seat.class].size > 1 { return none }
  }

  var routine_bytes = List.filled(bodies.copies.program.routines.size, i128(0))
  var bytes_after = i128(0)
  for done, group in groups {
    invariant bytes_after == groups[..done].sum(each => each.exact_bytes(bodies, stub_bytes))
    invariant are_routine_bytes(bodies, groups[..done], stub_bytes, routine_bytes)

    stub_count = if group.leaders.size > 1 { group.leaders.size } else { 0 }
    bytes = bodies.copies.routine(group.leaders[0]).bytes + i128(stub_bytes) * stub_count
    routine_bytes[bodies.copies.routine_id(group.leaders[0])] += bytes
    bytes_after += bytes
  }

  bytes_before = savings.bytes_before - savings.bytes_saved
  if bytes_after > bytes_before { return none }
  Plan { bodies, stub_bytes, groups, seats, routine_bytes, bytes_before, bytes_after }
}

// Returns none if there are several bodies and no one offset unites them.
fn unite(edit finder: Finder, bodies: Bodies, leaders: [u32]) -> Group? {
  proved require identical(finder.bodies(), bodies) and bodies.are_distinct(leaders)
  claim identical(finder.bodies(), bodies)
  claim if result is some(group) { group.leaders == leaders and group.is_united(bodies) }

  if leaders.size == 1 { return Group { leaders: copy leaders, argument: none } }

  matches = near.find_matches(edit finder, leaders)
  found = try matches.first()
  if found.members != List.filled_by(leaders.size, rank => rank) { return none }

  var path = List<Int>()
  (difference, offsets) = found.argument(bodies, leaders, edit path)
  Group {
    leaders: copy leaders,
    argument: Argument { found, difference, path: proof_only(path), offsets },
  }
}

pub fn Plan.group_of(self, id: Int) -> read Group { @groups[@seats[id].class] }

// Returns the offset that the copy's stub passes, or none if its body is alone.
pub fn Plan.offset_of(self, id: Int) -> Int? {
  claim (result is none) == (@group_of(id).leaders.size == 1)

  // Rule 8. A copy of a hot routine passes nothing.
  claim if @bodies.copies.program.routines[@bodies.copies.routine_of(id)].is_hot { result is none }

  // Rule 6. It's the value that this very copy's types give to the offset that's passed.
  claim if result is some(offset) {
    @group_of(id).argument is some(passed)
      and reached(@bodies.copies.calls, id, passed.path) is some(own)
      and 0 <= own < @bodies.leaders.size
      and @bodies.copies.routine_of(own) == @bodies.copies.routine_of(passed.difference.left)
      and @bodies.copies.value(own, passed.difference.fact) == offset
  }

  argument = try @group_of(id).argument
  proof merged_copies_agree(@bodies, @bodies.leaders[id], id, argument.path)
  argument.offsets[@seats[id].rank]
}

// The group is one body, or else a near match in which each body has its own value of one offset.
pub spec fn Group.is_united(self, bodies: Bodies) -> Bool {
  copies = bodies.copies
  if not bodies.are_distinct(@leaders) { return false }
  argument = @argument else return @leaders.size == 1
  (found, difference, offsets) = (argument.found, argument.difference, argument.offsets)
  found.is_real(copies, @leaders)
    and found.members.size == @leaders.size
    and offsets.size == @leaders.size
    and difference.is_real(copies)
    and copies.is_offset(difference.left, difference.fact)
    and (every at, shift in found.shifts { offsets[at + 1] == offsets[0] + shift.amount })
    and every rank, leader in @leaders {
      found.members[rank] == rank
        and reached(copies.calls, leader, argument.path) is some(id)
        and 0 <= id < copies.labels.size
        and copies.routine_of(id) == copies.routine_of(difference.left)
        and copies.value(id, difference.fact) == offsets[rank]
    }
}

spec fn Group.routine(self, bodies: Bodies) -> Int? {
  first = try @leaders.first()
  if first < bodies.leaders.size { bodies.copies.routine_of(first) } else { none }
}

// A group keeps one copy of its routine's code, and if it has several bodies, a stub for each.
spec fn Group.exact_bytes(self, bodies: Bodies, stub_bytes: Int) -> Int {
  routine = @routine(bodies) else return 0
  code = bodies.copies.program.routines[routine].bytes
  if @leaders.size == 1 { code } else { code + @leaders.size * stub_bytes }
}

spec fn are_routine_bytes(
  bodies: Bodies,
  groups: [Group],
  stub_bytes: Int,
  totals: [i128],
) -> Bool {
  totals.size == bodies.copies.program.routines.size and every routine, total in totals {
    total == groups.sum(group => if group.routine(bodies) == routine {
      group.exact_bytes(bodies, stub_bytes)
    } else {
      0
    })
  }
}

// Rule 6, for one copy. Wherever its calls lead, the shared code finds the right value for
// each fact. A fact on which the group's first two bodies agree is built in, and any other is an
// offset at a fixed distance from the one that the copy passes.
pub proof fn shared_code_finds_each_fact(plan: Plan, id: Size, path: [Int]) {
  spec copies = plan.bodies.copies

  require id < plan.seats.size

  spec group = plan.groups[plan.seats[id].class]
  claim if group.argument is some(argument)
      and reached(copies.calls, group.leaders[0], path) is some(first) {
    reached(copies.calls, id, path) is some(own)
      and reached(copies.calls, group.leaders[1], path) is some(second)
      and 0 <= own < copies.labels.size
      and 0 <= first < copies.labels.size
      and 0 <= second < copies.labels.size
      and copies.routine_of(own) == copies.routine_of(first)
      and copies.routine_of(second) == copies.routine_of(first)
      and every fact in 0..copies.fact_count(first) {
        if copies.value(second, fact) == copies.value(first, fact) {
          copies.value(own, fact) == copies.value(first, fact)
        } else {
          copies.is_offset(first, fact)
            and copies.value(own, fact) - argument.offsets[plan.seats[id].rank]
              == copies.value(first, fact) - argument.offsets[0]
        }
      }
  }

  merged_copies_agree(plan.bodies, plan.bodies.leaders[id], id, path)
  if group.argument is some(argument) {
    one_offset_unites(
      copies,
      group.leaders,
      argument.found,
      max(Int(plan.seats[id].rank) - 1, 0),
      path,
    )
  }
}
