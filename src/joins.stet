// Chooses which bodies to join into groups, by trying each near match once.
//
// The groups are a union-find whose merges can be undone, so a join that's refused or doesn't pay
// costs only the time that it took to try. That can still be the time for a whole program, so joins
// that are sure to be refused or undone are skipped.
import graph { Graph }
import ./bodies { Bodies }
import ./finder { Finder }
import ./hot
import ./matches { Matches }
import ./near
import ./prospects { Parts }
import ./savings { Section }

// A body's place in its group's tree. `size` and `match_id` only matter in a root.
type Node {
  parent: u32,
  size: u32 = 1,
  match_id: u32 = 0,  // the near match that has the whole group, unless that's just one body
}

type Joins {
  bodies: read Bodies,
  matches: read Matches,
  stub_bytes: Int,
  nodes: List<Node>,       // for each copy, though only leaders are joined
  merged: List<u32> = [],  // the roots that were put below another, in order
  bytes_saved: i128 = 0,
  // A member is blocked if it is, or its calls lead to, a body that's in a group of another match.
  // Every join of it would be refused, and perhaps only after a long chain of calls.
  is_blocked: List<Bool>,
  callers: Graph,  // between members
  // Whether each match might pay. Keeping any joins makes this out of date, and so none.
  prospects: List<Bool>? = none,
  undone_count: Int = 0,  // the merges undone since the prospects were last found
}

type Checkpoint { merge_count: Size, bytes_saved: i128 }

// Returns a number for each copy. Two leaders have the same one if their bodies are in one group.
pub fn choose(
  edit finder: Finder,
  bodies: Bodies,
  sections: [Section],
  stub_bytes: Int,
) -> List<u32> {
  spec searched = old finder.bodies()
  proved require every section in sections { searched.are_distinct(section.leaders) }
  claim identical(finder.bodies(), searched)

  matches = usable_matches(edit finder, bodies, sections)
  var joins = Joins.new(bodies, matches, stub_bytes)
  for id in 0..matches.count() {
    if joins.could_pay(id) { joins.try_match(id) }
  }

  List.filled_by(bodies.leaders.size, id => joins.root(u32(id)))
}

// Returns the matches that no hot routine rules out, in the order in which to try them.
fn usable_matches(edit finder: Finder, bodies: Bodies, sections: [Section]) -> Matches {
  spec searched = old finder.bodies()
  proved require every section in sections { searched.are_distinct(section.leaders) }
  claim identical(finder.bodies(), searched)

  classes = hot.classes(bodies)
  var usable = List<(i128, List<u32>)>()
  for section in sections {
    if bodies.copies.program.routines[section.routine].is_hot { continue }
    for found in near.find_matches(edit finder, section.leaders) {
      // Each pair of a near match differs in the same callees, so if a hot routine keeps the first
      // two apart, it keeps them all apart.
      leaders = found.members.map(member => section.leaders[member])
      if classes[leaders[0]] == classes[leaders[1]] {
        usable.push((found.most_saved(section.body_bytes), leaders))
      }
    }
  }

  // The sort is stable, so ties stay in the report's order.
  usable.sort_by(((most_saved, _)) => -most_saved)
  Matches.new(bodies, usable.map(((_, leaders)) => copy leaders))
}

fn Joins.new(bodies: Bodies, matches: Matches, stub_bytes: Int) -> Joins {
  nodes = List.filled_by(bodies.leaders.size, id => Node { parent: u32(id) })
  is_blocked = List.filled(matches.members.size, false)
  Joins { bodies, matches, stub_bytes, nodes, is_blocked, callers: matches.calls.reversed() }
}

// Finding the prospects takes a pass over all the matches, so it waits until undone merges have
// wasted about as much time as that.
fn Joins.could_pay(edit self, id: Int) -> Bool {
  if @prospects is none and @undone_count > @matches.members.size + @matches.calls.targets.size {
    @prospects = @find_prospects()
    @undone_count = 0
  }

  @prospects is not some(known) or known[id]
}

fn Joins.find_prospects(self) -> List<Bool> {
  var parts = List.filled_by(@matches.count(), id => Parts {
    body_bytes: @bodies.copies.routine(@matches.members[@matches.start(id)].body).bytes,
  })

  for at, member in @matches.members {
    node = @nodes[member.body]
    if @is_blocked[at] or node.parent != member.body { continue }
    edit own = parts[member.match_id]
    if node.size == 1 { own.alone += 1 } else { own.groups += 1 }
  }

  prospects.find(@matches, parts, @stub_bytes)
}

fn Joins.try_match(edit self, id: Int) {
  start = @checkpoint()

  // Each earlier member is in a group with one of these. A join that's refused stays refused as the
  // groups grow, so the first body of each group is the only one to try.
  var firsts = List<u32>()
  for member in @matches.start(id)..@matches.start(id + 1) {
    if @is_blocked[member] { continue }
    var is_joined = false
    for first in firsts {
      is_joined = @try_join(first, u32(member))
      if is_joined { break }
    }

    if not is_joined { firsts.push(u32(member)) }
  }

  if @bytes_saved > start.bytes_saved { @keep(start) } else { @roll_back(start) }
}

// The merges since the checkpoint are for good, so their bodies are lost to their other matches.
fn Joins.keep(edit self, checkpoint: Checkpoint) {
  var lost = List<Int>()
  for child in @merged[checkpoint.merge_count..] {
    match_id = @nodes[@root(child)].match_id
    for body in [child, @nodes[child].parent] {
      for member in @matches.members_for(body) {
        if @matches.members[member].match_id != match_id and not @is_blocked[member] {
          lost.push(member)
        }
      }
    }
  }

  // allow(slow-guard): It loops over `lost`, as the call itself does.
  _ = @callers.mark_reached(edit @is_blocked, lost, (_, _) => true)
  @prospects = none
}

// Joins two members of a near match and all that they reach by the same calls, or else returns
// false and changes nothing.
fn Joins.try_join(edit self, first: u32, second: u32) -> Bool {
  start = @checkpoint()
  matches = @matches
  var pairs: List<(u32, u32)> = [(first, second)], done = 0
  while pairs.get(done) is some((left, right)) {
    done += 1
    match_id = matches.members[left].match_id
    left_root = @root(matches.members[left].body)
    right_root = @root(matches.members[right].body)

    // The callees of a group are already joined.
    if left_root == right_root { continue }
    if not @is_within(left_root, match_id) or not @is_within(right_root, match_id) {
      @roll_back(start)
      return false
    }

    @merge(left_root, right_root, match_id)
    others = matches.calls.successors(right)
    for at, callee in matches.calls.successors(left) { pairs.push((callee, others[at])) }
  }

  true
}

// One offset unites a group only if all of its bodies are in one near match.
fn Joins.is_within(self, root: u32, match_id: u32) -> Bool {
  @nodes[root].size == 1 or @nodes[root].match_id == match_id
}

fn Joins.root(self, body: u32) -> u32 {
  var at = body
  while @nodes[at].parent != at { at = @nodes[at].parent }
  at
}

// Puts the smaller tree below the larger.
fn Joins.merge(edit self, left: u32, right: u32, match_id: u32) {
  (root, child) = if @nodes[left].size < @nodes[right].size { (right, left) } else { (left, right) }

  // One copy of the code goes, and a body that was alone now needs a stub.
  new_stubs = Int(@nodes[root].size == 1) + Int(@nodes[child].size == 1)
  @bytes_saved += @bodies.copies.routine(root).bytes - i128(@stub_bytes) * new_stubs

  @nodes[child].parent = root
  @nodes[root].match_id = match_id
  @nodes[root].size += @nodes[child].size
  @merged.push(child)
}

fn Joins.checkpoint(self) -> Checkpoint {
  Checkpoint { merge_count: @merged.size, bytes_saved: @bytes_saved }
}

fn Joins.roll_back(edit self, checkpoint: Checkpoint) {
  for child in reverse @merged[checkpoint.merge_count..] {
    root = replace(edit @nodes[child].parent, child)
    @nodes[root].size -= @nodes[child].size
  }

  @undone_count += @merged.size - checkpoint.merge_count
  @merged.truncate(checkpoint.merge_count)
  @bytes_saved = checkpoint.bytes_saved
}
