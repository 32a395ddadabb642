// Gathers a routine's bodies into the sets that passing one offset would unite.
import ./shifts { Finder, Shift }

// Bodies that one argument unites, as positions in a list of leaders. `shifts` has the shift from
// the first of them to each of the others.
pub data NearMatch { members: List<Int>, shifts: List<Shift> }

// Returns every largest set of these bodies that one argument unites, in order of their members.
// Two sets can have one body in common, but no more.
pub fn find_matches(edit finder: Finder, leaders: [u32]) -> List<NearMatch> {
  var matches = List<NearMatch>()
  if leaders.size < 2 { return matches }

  var unions = List.filled(leaders.size, List<Int>())  // for each body, its places in `matches`
  var united_with = List.filled(leaders.size, -1)
  positions = List.filled_by(leaders.size, at => at)
  for _, family in positions.group_by(at => finder.families[leaders[at]]) {
    for rank, first in family {
      for earlier in unions[first] {
        for member in matches[earlier].members { united_with[member] = first }
      }

      first_new = matches.size
      for other in family[rank + 1..] {
        if united_with[other] == first { continue }
        shift = finder.shift(leaders[first], leaders[other]) else continue
        home = matches[first_new..].find_where(
          each => can_join(edit finder, each, leaders, other, shift)
        )
        if home is none { matches.push(NearMatch { members: [first], shifts: [] }) }

        at = if home is some(known) { first_new + known } else { matches.size - 1 }
        matches[at].members.push(other)
        matches[at].shifts.push(shift)
        unions[other].push(at)
      }

      // If one argument unites the whole family, there's no other pair to try.
      if matches.size > first_new and matches[first_new].members.size == family.size { break }
    }
  }

  matches.sort_by(each => (each.members[0], each.members[1]))
  matches
}

// The newcomer is `shift` away from the match's first member. It has moved the same offsets as the
// second member exactly when the shift between those two makes up the difference.
fn can_join(
  edit finder: Finder,
  near: NearMatch,
  leaders: [u32],
  newcomer: Int,
  shift: Shift,
) -> Bool {
  between = finder.shift(leaders[near.members[1]], leaders[newcomer]) else return false
  i128(near.shifts[0].amount) + between.amount == shift.amount
}
