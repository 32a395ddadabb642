// Gathers a routine's bodies into near matches, each of which passing one offset would unite.
part proofs/near

import ./bodies { Bodies, reached }
import ./copies { Copies }
import ./differences { Difference }
import ./candidates { Sieve, Step, are_among, share_a_list }
import ./finder { Finder, columns_explain }
import ./shifts { Shift, callees_are_united, explains_own_facts, unites }
import ./types { is_rising }

// Splitting a family takes several passes for each column. So if it has no more than this many
// bodies for each, they're quicker to try in pairs.
const bodies_per_column = 4

// Bodies that one argument unites, as positions in a list of leaders. `shifts` has the shift from
// the first of them to each of the others.
pub data NearMatch { members: List<Int>, shifts: List<Shift> }

type Gathering {
  matches: List<NearMatch> = [],
  match_ids: List<List<Int>>,  // for each body, its places in `matches` from its latest candidate
  united_with: List<Int>,      // for each body, one that it's in a match with, or -1
}
  claim every body, places in @match_ids {
    every at in places { 0 <= at < @matches.size and @matches[at].members.has(body) }
  }
  claim every body, other in @united_with { other == -1 or are_together(@matches, other, body) }

// Returns every near match among these bodies, in order of their members. Each is as large as it
// can be, so two can have one body in common, but no more.
pub fn find_matches(edit finder: Finder, leaders: [u32]) -> List<NearMatch> {
  spec bodies = old finder.bodies()
  proved require bodies.are_distinct(leaders)
  claim identical(finder.bodies(), bodies)

  // Rule 3. Each match is real, and any two bodies that one offset unites are in a match together.
  claim every found in result { found.is_real(bodies.copies, leaders) }
  claim every later in 0..leaders.size {
    every earlier in 0..later { is_covered(bodies.copies, leaders, result, earlier, later) }
  }

  if leaders.size < 2 { return [] }

  var gathering = Gathering {
    match_ids: List.filled(leaders.size, List<Int>()),
    united_with: List.filled(leaders.size, -1),
  }

  positions = List.filled_by(leaders.size, at => at)
  families = positions.group_by(at => finder.families[leaders[at]])
  for done in 0..families.size {
    invariant identical(finder.bodies(), bodies) and finder.families == old finder.families
    invariant every found in gathering.matches { found.is_real(bodies.copies, leaders) }

    // No pair is missed in the families that are done.
    invariant every each in 0..done {
      covers(bodies.copies, leaders, gathering.matches, families.value_at(each))
    }

    gathering.add_family(edit finder, leaders, families.value_at(done))
  }

  var matches = take gathering.matches
  prove every later in 0..leaders.size {
    every earlier in 0..later { is_covered(bodies.copies, leaders, matches, earlier, later) }
  } by {
    if finder.families[leaders[earlier]] == finder.families[leaders[later]] {
      family = families[finder.families[leaders[earlier]]]
      prove positions[earlier] == earlier and positions[later] == later
      prove family.has(earlier) and family.has(later)
      prove covers(bodies.copies, leaders, matches, family)
    }
  }

  matches.sort_by(each => (each.members[0], each.members[1]))
  matches
}

fn Gathering.add_family(edit self, edit finder: Finder, leaders: [u32], family: [Int]) {
  spec bodies = old finder.bodies()
  proved require bodies.are_distinct(leaders) and is_rising(family) and every body in family {
    0 <= body < leaders.size
      and finder.families[leaders[body]] == finder.families[leaders[family[0]]]
  }

  proved require every found in @matches { found.is_real(bodies.copies, leaders) }
  claim identical(finder.bodies(), bodies) and finder.families == old finder.families
  claim every found in @matches { found.is_real(bodies.copies, leaders) }
  claim keeps_members(old @matches, @matches)
  claim covers(bodies.copies, leaders, @matches, family)

  candidates = find_candidates(finder, leaders, family)
  for done, candidate in candidates {
    invariant every each in candidates[..done] { covers(bodies.copies, leaders, @matches, each) }

    @add_matches_in(edit finder, leaders, candidate)
  }
}

// Returns lists of the family's bodies. Each near match is within just one of them.
fn find_candidates(finder: Finder, leaders: [u32], family: [Int]) -> List<List<Int>> {
  spec copies = finder.bodies().copies
  proved require finder.bodies().are_distinct(leaders) and is_rising(family)
  proved require every body in family {
    0 <= body < leaders.size
      and finder.families[leaders[body]] == finder.families[leaders[family[0]]]
  }

  claim are_among(result, family)
  claim every a in family {
    every b in family {
      every shift: Shift {
        if a != b and unites(copies, leaders[a], leaders[b], shift) { share_a_list(result, a, b) }
      }
    }
  }

  columns = finder.table.columns_of(leaders[family[0]]) else return [copy family]
  if family.size <= bodies_per_column * columns.size { return [copy family] }

  sieve = Sieve { leaders, seats: finder.table.seats }
  candidates = sieve.candidates(columns, family)
  prove every a in family {
    every b in family {
      every shift: Shift {
        if a != b and unites(copies, leaders[a], leaders[b], shift) {
          share_a_list(candidates, a, b)
        }
      }
    }
  } by {
    columns_explain(finder, leaders[family[0]], leaders[a], leaders[b], shift)
    if unites(copies, leaders[a], leaders[b], shift) {
      prove sieve.moves_by(columns, a, b, Step { amount: shift.amount }.amount)
    }
  }

  candidates
}

// Tries the pairs of a candidate's bodies.
fn Gathering.add_matches_in(edit self, edit finder: Finder, leaders: [u32], candidate: [Int]) {
  spec bodies = old finder.bodies()
  proved require bodies.are_distinct(leaders)
    and is_rising(candidate)
    and every body in candidate { 0 <= body < leaders.size }
  proved require every found in @matches { found.is_real(bodies.copies, leaders) }
  claim identical(finder.bodies(), bodies) and finder.families == old finder.families
  claim every found in @matches { found.is_real(bodies.copies, leaders) }
  claim keeps_members(old @matches, @matches)
  claim covers(bodies.copies, leaders, @matches, candidate)

  // A match in another candidate has no two of these bodies, so it can't spare any pair a try.
  for body in candidate { @match_ids[body].clear() }

  for rank in 0..candidate.size {
    invariant identical(finder.bodies(), bodies) and finder.families == old finder.families
    invariant every done in candidate[..rank] {
      every later in candidate {
        later <= done or is_covered(bodies.copies, leaders, @matches, done, later)
      }
    }

    first_new = @matches.size
    @add_matches_of(edit finder, leaders, candidate[rank], candidate[rank + 1..])

    // If one argument unites the whole candidate, there's no other pair to try.
    if @matches.size > first_new and @matches[first_new].members.size == candidate.size {
      prove every body in candidate { @matches[first_new].members.has(body) }
      return
    }
  }
}

// Adds the matches that begin with `first`.
fn Gathering.add_matches_of(
  edit self,
  edit finder: Finder,
  leaders: [u32],
  first: Int,
  others: [Int],
) {
  spec bodies = old finder.bodies()
  spec count = old @matches.size
  proved require bodies.are_distinct(leaders) and 0 <= first < leaders.size and is_rising(others)
  proved require every other in others { first < other < leaders.size }
  proved require every found in @matches { found.is_real(bodies.copies, leaders) }
  claim identical(finder.bodies(), bodies) and finder.families == old finder.families
  claim every found in @matches { found.is_real(bodies.copies, leaders) }
  claim keeps_members(old @matches, @matches)
  claim every other in others { is_covered(bodies.copies, leaders, @matches, first, other) }
  claim every found in @matches[count..] { found.is_among(first, others) }

  for earlier in @match_ids[first] {
    invariant every body, other in @united_with {
      other == -1 or are_together(@matches, other, body)
    }

    for member in @matches[earlier].members { @united_with[member] = first }
  }

  first_new = @matches.size
  for done, other in others {
    invariant identical(finder.bodies(), bodies) and finder.families == old finder.families
    invariant every found in @matches { found.is_real(bodies.copies, leaders) }
    invariant every each in others[..done] {
      is_covered(bodies.copies, leaders, @matches, first, each)
    }

    invariant every found in @matches[first_new..] { found.is_among(first, others[..done]) }

    if @united_with[other] == first { continue }
    shift = finder.shift(leaders[first], leaders[other]) else continue
    var at = first_new
    while at < @matches.size {
      invariant first_new <= at
        and identical(finder.bodies(), bodies)
        and finder.families == old finder.families

      if belongs_in(edit finder, @matches[at], leaders, other, shift) { break }
      at += 1
    }

    @add_member(at, first, other, shift)
  }
}

// Adds a body to a match, which is a new one with just `first` if `at` is past the end.
fn Gathering.add_member(edit self, at: Size, first: Int, other: Int, shift: Shift) {
  spec before = old @matches
  claim at <= before.size and @matches.size == max(before.size, at + 1)
  claim every each, found in before { each == at or @matches[each] == found }
  claim @matches[at].members
    == (if at < before.size { before[at].members } else { [first] }) + [other]
  claim @matches[at].shifts == if at < before.size { before[at].shifts + [shift] } else { [shift] }
  claim keeps_members(before, @matches)

  if at == @matches.size { @matches.push(NearMatch { members: [first], shifts: [] }) }
  @matches[at].members.push(other)
  @matches[at].shifts.push(shift)
  @match_ids[other].push(at)
}

// Returns whether the newcomer, which is `shift` away from the match's first member, belongs in the
// match. It has moved the same offsets as the second member exactly when the shift between those
// two makes up the difference.
fn belongs_in(
  edit finder: Finder,
  near: NearMatch,
  leaders: [u32],
  newcomer: Int,
  shift: Shift,
) -> Bool {
  claim identical(finder.bodies(), old finder.bodies()) and finder.families == old finder.families
  claim if result {
    are_apart_by(
      finder.bodies().copies,
      leaders[near.members[1]],
      leaders[newcomer],
      shift.amount - near.shifts[0].amount,
    )
  }

  // No shift is 0, so this needs no search.
  if shift.amount == near.shifts[0].amount { return false }

  between = finder.shift(leaders[near.members[1]], leaders[newcomer]) else return false
  i128(near.shifts[0].amount) + between.amount == shift.amount
}

// The bytes that one body for all of the members would save, if the argument cost nothing.
pub fn NearMatch.most_saved(self, body_bytes: Int) -> i128 {
  i128(body_bytes) * (@members.size - 1)
}

// Returns the offset to pass, which is where the first two members differ first, and its value in
// each member. `path` gets the calls that lead to it.
pub fn NearMatch.argument(
  self,
  bodies: Bodies,
  leaders: [u32],
  edit path: List<Int>,
) -> (Difference, List<Int>) {
  spec copies = bodies.copies
  proved require bodies.are_distinct(leaders) and @is_real(copies, leaders)
  claim result.0.is_real(copies) and copies.is_offset(result.0.left, result.0.fact)
  claim result.1.size == @members.size
  claim every at, shift in @shifts { result.1[at + 1] == result.1[0] + shift.amount }
  claim every at, member in @members {
    reached(copies.calls, leaders[member], path) is some(id)
      and 0 <= id < copies.labels.size
      and copies.routine_of(id) == copies.routine_of(result.0.left)
      and copies.value(id, result.0.fact) == result.1[at]
  }

  (first, second) = (leaders[@members[0]], leaders[@members[1]])
  proof callees_are_united(copies, first, second, @shifts[0])
  difference = differences.find(bodies, first, second, edit path)
  offset = bodies.copies.fact_values(difference.left)[difference.fact]
  proof one_offset_unites(copies, leaders, self, 0, path)
  prove every at, shift in @shifts {
    reached(copies.calls, leaders[@members[at + 1]], path) is some(id)
      and 0 <= id < copies.labels.size
      and copies.routine_of(id) == copies.routine_of(difference.left)
      and copies.value(id, difference.fact) == offset + shift.amount
  } by {
    one_offset_unites(copies, leaders, self, at, path)
  }

  (difference, [offset] + @shifts.map(shift => offset + shift.amount))
}

// `one_offset_unites` says what this comes to.
pub spec fn NearMatch.is_real(self, copies: Copies, leaders: [u32]) -> Bool {
  @shifts.size > 0
    and @members.size == @shifts.size + 1
    and is_rising(@members)
    and (every member in @members { 0 <= member < leaders.size })
    and every at, shift in @shifts {
      shift.amount != 0
        and unites(copies, leaders[@members[0]], leaders[@members[at + 1]], shift)
        and (at == 0
          or are_apart_by(
            copies,
            leaders[@members[1]],
            leaders[@members[at + 1]],
            shift.amount - @shifts[0].amount,
          ))
    }
}

spec fn are_apart_by(copies: Copies, a: Int, b: Int, amount: Int) -> Bool {
  any shift: Shift { shift.amount == amount and unites(copies, a, b, shift) }
}

spec fn are_together(matches: [NearMatch], a: Int, b: Int) -> Bool {
  any found in matches { found.members.has(a) and found.members.has(b) }
}

// If one offset unites these two bodies, some match has them both.
pub spec fn is_covered(
  copies: Copies,
  leaders: [u32],
  matches: [NearMatch],
  a: Int,
  b: Int,
) -> Bool {
  0 <= a < leaders.size
    and 0 <= b < leaders.size
    and (are_together(matches, a, b)
      or every shift: Shift { not unites(copies, leaders[a], leaders[b], shift) })
}

// Rule 3, for a whole match. Wherever the same calls lead its members, a fact is either the same in
// them all, or it's an offset that each member has moved by its own shift. So a body that's passed
// that shift can stand in for them all.
pub proof fn one_offset_unites(
  copies: Copies,
  leaders: [u32],
  found: NearMatch,
  at: Size,
  path: [Int],
) {
  require found.is_real(copies, leaders), at < found.shifts.size
  claim if reached(copies.calls, leaders[found.members[0]], path) is some(first) {
    reached(copies.calls, leaders[found.members[1]], path) is some(second)
      and reached(copies.calls, leaders[found.members[at + 1]], path) is some(other)
      and 0 <= first < copies.labels.size
      and 0 <= second < copies.labels.size
      and 0 <= other < copies.labels.size
      and copies.routine_of(second) == copies.routine_of(first)
      and copies.routine_of(other) == copies.routine_of(first)
      and every fact in 0..copies.fact_count(first) {
        if copies.value(second, fact) == copies.value(first, fact) {
          copies.value(other, fact) == copies.value(first, fact)
        } else {
          copies.is_offset(first, fact)
            and copies.value(other, fact) == copies.value(first, fact) + found.shifts[at].amount
        }
      }
  }

  (a, b, c) = (leaders[found.members[0]], leaders[found.members[1]], leaders[found.members[at + 1]])
  united_along(copies, a, b, found.shifts[0], path)
  united_along(copies, a, c, found.shifts[at], path)
  prove every shift: Shift {
    if unites(copies, b, c, shift)
        and reached(copies.calls, b, path) is some(x)
        and reached(copies.calls, c, path) is some(y) {
      explains_own_facts(copies, x, y, shift)
    }
  }
}
