// Chooses which bodies to join into groups, by trying each near match once.
//
// A join that's refused or doesn't pay is undone. Trying it can take the time for a whole program,
// so joins that are sure to be refused or undone are skipped.
import graph { Graph }
import ./bodies { Bodies }
import ./finder { Finder }
import ./grouping { Grouping }
import ./hot
import ./matches { Matches }
import ./near
import ./prospects { Parts }
import ./savings { Section }

type Joins {
  bodies: read Bodies,
  matches: read Matches,
  stub_bytes: Int,
  grouping: Grouping,
  bytes_saved: i128 = 0,
  // A member is blocked if it is, or its calls lead to, a body that's in a group of another match.
  // Every join of it would be refused, and perhaps only after a long chain of calls.
  is_blocked: List<Bool>,
  callers: Graph,  // between members
  // Whether each match might pay. Keeping any joins makes this out of date, and so none.
  prospects: List<Bool>? = none,
  undone_before: Int = 0,  // how many merges had been undone when the prospects were last found
}

type Checkpoint { merge_count: Size, bytes_saved: i128 }

// Returns a number for each copy. Two leaders have the same one if their bodies are in one group.
pub fn choose(
  edit finder: Finder,
  bodies: Bodies,
  sections: [Section],
  stub_bytes: Int,
) -> List<u32> {
  spec searched = old finder.bodies()
  proved require every section in sections { searched.are_distinct(section.leaders) }
  claim identical(finder.bodies(), searched)

  matches = usable_matches(edit finder, bodies, sections)
  var joins = Joins.new(bodies, matches, stub_bytes)
  for id in 0..matches.count() {
    if joins.could_pay(id) { joins.try_match(id) }
  }

  List.filled_by(bodies.leaders.size, id => joins.grouping.root(u32(id)))
}

// Returns the matches that no hot routine rules out, in the order in which to try them.
fn usable_matches(edit finder: Finder, bodies: Bodies, sections: [Section]) -> Matches {
  spec searched = old finder.bodies()
  proved require every section in sections { searched.are_distinct(section.leaders) }
  claim identical(finder.bodies(), searched)

  classes = hot.classes(bodies)
  var usable = List<(i128, List<u32>)>()
  for section in sections {
    if bodies.copies.program.routines[section.routine].is_hot { continue }
    for found in near.find_matches(edit finder, section.leaders) {
      // Each pair of a near match differs in the same callees, so if a hot routine keeps the first
      // two apart, it keeps them all apart.
      leaders = found.members.map(member => section.leaders[member])
      if classes[leaders[0]] == classes[leaders[1]] {
        usable.push((found.most_saved(section.body_bytes), leaders))
      }
    }
  }

  // The sort is stable, so ties stay in the report's order.
  usable.sort_by(((most_saved, _)) => -most_saved)
  Matches.new(bodies, usable.map(((_, leaders)) => copy leaders))
}

fn Joins.new(bodies: Bodies, matches: Matches, stub_bytes: Int) -> Joins {
  grouping = Grouping.new(bodies.leaders.size)
  is_blocked = List.filled(matches.members.size, false)
  Joins { bodies, matches, stub_bytes, grouping, is_blocked, callers: matches.calls.reversed() }
}

// Finding the prospects takes a pass over all the matches, so it waits until undone merges have
// wasted about as much time as that.
fn Joins.could_pay(edit self, id: Int) -> Bool {
  wasted = @grouping.undone_count - @undone_before
  if @prospects is none and wasted > @matches.members.size + @matches.calls.targets.size {
    @prospects = @find_prospects()
    @undone_before = @grouping.undone_count
  }

  @prospects is not some(known) or known[id]
}

fn Joins.find_prospects(self) -> List<Bool> {
  var parts = List.filled_by(@matches.count(), id => Parts {
    body_bytes: @bodies.copies.routine(@matches.members[@matches.start(id)].body).bytes,
  })

  for at, member in @matches.members {
    if @is_blocked[at] or not @grouping.is_root(member.body) { continue }
    edit own = parts[member.match_id]
    if @grouping.is_alone(member.body) { own.alone += 1 } else { own.groups += 1 }
  }

  prospects.find(@matches, parts, @stub_bytes)
}

fn Joins.try_match(edit self, id: Int) {
  start = @checkpoint()

  // Each earlier member is in a group with one of these. A join that's refused stays refused as the
  // groups grow, so the first body of each group is the only one to try.
  var firsts = List<u32>()
  for member in @matches.start(id)..@matches.start(id + 1) {
    if @is_blocked[member] { continue }
    var is_joined = false
    for first in firsts {
      is_joined = @try_join(first, u32(member))
      if is_joined { break }
    }

    if not is_joined { firsts.push(u32(member)) }
  }

  if @bytes_saved > start.bytes_saved { @keep(start) } else { @roll_back(start) }
}

// The merges since the checkpoint are for good, so their bodies are lost to their other matches.
fn Joins.keep(edit self, checkpoint: Checkpoint) {
  var lost = List<Int>()
  for merge in @grouping.merges[checkpoint.merge_count..] {
    root = @grouping.root(merge.parent)
    for body in [merge.child, merge.parent] {
      for member in @matches.members_for(body) {
        match_id = @matches.members[member].match_id
        if not @grouping.is_within(root, match_id) and not @is_blocked[member] { lost.push(member) }
      }
    }
  }

  // allow(slow-guard): It loops over `lost`, as the call itself does.
  _ = @callers.mark_reached(edit @is_blocked, lost, (_, _) => true)
  @prospects = none
}

// Joins two members of a near match and all that they reach by the same calls, or else returns
// false and changes nothing.
fn Joins.try_join(edit self, first: u32, second: u32) -> Bool {
  start = @checkpoint()
  matches = @matches
  var pairs: List<(u32, u32)> = [(first, second)], done = 0
  while pairs.get(done) is some((left, right)) {
    done += 1
    match_id = matches.members[left].match_id
    left_root = @grouping.root(matches.members[left].body)
    right_root = @grouping.root(matches.members[right].body)

    // The callees of a group are already joined.
    if left_root == right_root { continue }

    // One offset unites a group only if all of its bodies are in one near match.
    if not @grouping.is_within(left_root, match_id)
        or not @grouping.is_within(right_root, match_id) {
      @roll_back(start)
      return false
    }

    @merge(left_root, right_root, match_id)
    others = matches.calls.successors(right)
    for at, callee in matches.calls.successors(left) { pairs.push((callee, others[at])) }
  }

  true
}

// One copy of the code goes, and a body that was alone now needs a stub.
fn Joins.merge(edit self, left: u32, right: u32, match_id: u32) {
  new_stubs = Int(@grouping.is_alone(left)) + Int(@grouping.is_alone(right))
  @bytes_saved += @bodies.copies.routine(left).bytes - i128(@stub_bytes) * new_stubs
  @grouping.merge(left, right, match_id)
}

fn Joins.checkpoint(self) -> Checkpoint {
  Checkpoint { merge_count: @grouping.merges.size, bytes_saved: @bytes_saved }
}

fn Joins.roll_back(edit self, checkpoint: Checkpoint) {
  @grouping.roll_back(checkpoint.merge_count)
  @bytes_saved = checkpoint.bytes_saved
}
