// The near matches that a plan may use, and where their calls lead.
//
// Every pair of a match's bodies differs in the same places. So a call leads them all to one body,
// or else to different bodies of one other match, and two matches have at most one body in common.
import graph { Graph }
import ./bodies { Bodies }
import ./buckets { Buckets }

// A body, as one of a match's. It may be in several.
pub data Member { body: u32, match_id: u32 }

pub type Matches {
  pub readonly members: List<Member>,       // each match's in turn
  pub readonly calls: Graph = Graph.new(),  // between members, but for calls that lead to one body
  starts: List<Int>,                        // for each match, and then the end of the last
  by_body: Buckets,
}

// Any match that one of these calls has to be among them too.
pub fn Matches.new(bodies: Bodies, leaders_by_match: [List<u32>]) -> Matches {
  var members = List<Member>(), starts: List<Int> = [0]
  for id, leaders in leaders_by_match {
    for body in leaders { members.push(Member { body, match_id: u32(id) }) }
    starts.push(members.size)
  }

  by_body = Buckets.new(members.map(member => member.body), bodies.leaders.size)
  var matches = Matches { members, starts, by_body }
  matches.calls = matches.follow_calls(bodies, leaders_by_match)
  matches
}

pub fn Matches.count(self) -> Int { @starts.size - 1 }

// A match's members are those from its own start to the next match's.
pub fn Matches.start(self, id: Int) -> Int { @starts[id] }

// Returns the members that this body is, in rising order.
pub fn Matches.members_for(self, body: u32) -> [u32] { @by_body.members(body) }

fn Matches.follow_calls(self, bodies: Bodies, leaders_by_match: [List<u32>]) -> Graph {
  // A body can be in thousands of matches, so their ids are put side by side to be scanned.
  ids = @by_body.positions.map(member => @members[member].match_id)
  starts = @by_body.starts
  var calls = Graph.new(), called = List<(Int, u32)>()
  for leaders in leaders_by_match {
    called.clear()
    for slot in 0..bodies.copies.calls.successors(leaders[0]).size {
      (first, second) = (callee(bodies, leaders[0], slot), callee(bodies, leaders[1], slot))
      if first == second { continue }
      id = common_match(
        ids[starts[first]..starts[first + 1]],
        ids[starts[second]..starts[second + 1]],
      )
      called.push((slot, id))
    }

    for body in leaders {
      for (slot, id) in called {
        own = @members_for(callee(bodies, body, slot))
        calls.add(own[own.partition_point(member => member < @starts[id])])
      }

      calls.end_node()
    }
  }

  calls
}

// Returns the body that this one reaches by its call number `slot`.
fn callee(bodies: Bodies, body: u32, slot: Int) -> u32 {
  bodies.leaders[bodies.copies.calls.successors(body)[slot]]
}

// Returns the one match that's in both of these rising lists.
fn common_match(left: [u32], right: [u32]) -> u32 {
  var i = 0, j = 0
  while i < left.size and j < right.size {
    if left[i] == right[j] { return left[i] }
    if left[i] < right[j] { i += 1 } else { j += 1 }
  }

  panic("the callees of a near match are in no match together")
}
