// Finds the bodies that passing one offset as an argument would unite.
//
// That works when nothing but offsets differs, in the bodies or in anything they call, and every
// offset that differs does so by the same amount. The united body takes one of them as an argument,
// hands it on to its callees, and finds the others at a fixed distance from it.
import ./bodies { Bodies }
import ./copies { Copies }
import ./refinement { Partition }
import ./rows { Rows }

// Each offset that differs is `amount` larger in the second copy. In the first, they range from
// `lowest` to `highest`.
pub data Shift { amount: Int, lowest: Int, highest: Int }

// Returns the words that follow "pass the offset", if it isn't the only one that differs.
pub fn Shift.caveat(self) -> Str {
  if @lowest == @highest { "" } else { " and find the others from it" }
}

// Returns none if no one argument can stand for both.
fn combine(so_far: Shift?, next: Shift) -> Shift? {
  some(known) = so_far else return next
  if known.amount != next.amount { return none }
  Shift {
    amount: known.amount,
    lowest: min(known.lowest, next.lowest),
    highest: max(known.highest, next.highest),
  }
}

// Bodies that one argument unites, as positions in a list of leaders. `shifts` has the shift from
// the first of them to each of the others.
pub data NearMatch { members: List<Int>, shifts: List<Shift> }

pub type Finder {
  bodies: read Bodies,
  families: List<u32>,     // It's the same for copies that differ in nothing but offsets.
  pairs: Set<(u32, u32)>,  // Scratch space for `shift`.
}

pub fn Finder.new(bodies: Bodies) -> Finder {
  partition = Partition.new(labels_without_offsets(bodies.copies), bodies.copies.calls)
  Finder { bodies, families: partition.first_members(), pairs: Set() }
}

fn labels_without_offsets(copies: Copies) -> List<u32> {
  var rows = Rows.new(), row = List<Int>()
  List.filled_by(copies.count(), id => {
    row.clear()
    row.push(copies.routine_id(id))
    for at, value in copies.fact_values(id) {
      if copies.routine(id).facts.key_at(at).kind is not :offset { row.push(value) }
    }

    rows.add(row)
  })
}

// Returns how two copies differ, if they don't share a body and one offset would unite them.
pub fn Finder.shift(edit self, a: Int, b: Int) -> Shift? {
  if @families[a] != @families[b] { return none }
  copies = @bodies.copies
  leaders = @bodies.leaders

  // Both copies make the same calls in step. The set is also the queue of pairs to visit.
  var shift: Shift? = none, visited = 0
  @pairs.clear()
  @pairs.add((leaders[a], leaders[b]))
  while visited < @pairs.size {
    (left, right) = @pairs.key_at(visited)
    visited += 1

    // Within a family, a fact that differs is an offset.
    right_values = copies.fact_values(right)
    for at, value in copies.fact_values(left) {
      amount = right_values[at] - value
      if amount != 0 {
        shift = try combine(shift, Shift { amount, lowest: value, highest: value })
      }
    }

    right_callees = copies.calls.successors(right)
    for slot, callee in copies.calls.successors(left) {
      next = (leaders[callee], leaders[right_callees[slot]])
      if next.0 != next.1 { @pairs.add(next) }
    }
  }

  shift
}

// Returns every largest set of these bodies that one argument unites, in order of their members.
// Two sets can have one body in common, but no more.
pub fn Finder.near_matches(edit self, leaders: [u32]) -> List<NearMatch> {
  var matches = List<NearMatch>()
  if leaders.size < 2 { return matches }

  var unions = List.filled(leaders.size, List<Int>())  // for each body, its places in `matches`
  var united_with = List.filled(leaders.size, -1)
  positions = List.filled_by(leaders.size, at => at)
  for _, family in positions.group_by(at => @families[leaders[at]]) {
    for rank, first in family {
      for earlier in unions[first] {
        for member in matches[earlier].members { united_with[member] = first }
      }

      first_new = matches.size
      for other in family[rank + 1..] {
        if united_with[other] == first { continue }
        shift = @shift(leaders[first], leaders[other]) else continue
        home = matches[first_new..].find_where(each => @can_join(each, leaders, other, shift))
        if home is none { matches.push(NearMatch { members: [first], shifts: [] }) }

        at = if home is some(known) { first_new + known } else { matches.size - 1 }
        matches[at].members.push(other)
        matches[at].shifts.push(shift)
        unions[other].push(at)
      }
    }
  }

  matches.sort_by(each => (each.members[0], each.members[1]))
  matches
}

// The newcomer is `shift` away from the match's first member. It has moved the same offsets as the
// second member exactly when the shift between those two makes up the difference.
fn Finder.can_join(
  edit self,
  near: NearMatch,
  leaders: [u32],
  newcomer: Int,
  shift: Shift,
) -> Bool {
  between = @shift(leaders[near.members[1]], leaders[newcomer]) else return false
  i128(near.shifts[0].amount) + between.amount == shift.amount
}
