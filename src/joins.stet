// Chooses which bodies to join into groups, by trying each near match once.
//
// The groups are a union-find whose merges can be undone, so a join that's refused or doesn't pay
// costs only the time that it took to try.
import ./bodies { Bodies }
import ./hot
import ./near { NearMatch }
import ./pair_set { Pair }
import ./savings { Section }
import ./shifts { Finder }

// A body's place in its group's tree. `size` and `partner` only matter in a root.
type Node {
  parent: u32,
  shift: i128 = 0,  // its offset less its parent's
  size: u32 = 1,
  partner: u32,  // another body of the group, if there is one
}

type Joins {
  bodies: read Bodies,
  stub_bytes: Int,
  nodes: List<Node>,       // for each copy, though only leaders are joined
  merged: List<u32> = [],  // the roots that were put below another, in order
  bytes_saved: i128 = 0,
}

type Checkpoint { merge_count: Size, bytes_saved: i128 }

// Returns a number for each copy. Two leaders have the same one if their bodies are in one group.
pub fn choose(
  edit finder: Finder,
  bodies: Bodies,
  sections: [Section],
  stub_bytes: Int,
) -> List<u32> {
  spec searched = old finder.bodies()
  proved require every section in sections { searched.are_distinct(section.leaders) }
  claim identical(finder.bodies(), searched)

  classes = hot.classes(bodies)
  var matches = List<(Int, NearMatch)>()
  for at, section in sections {
    if bodies.copies.program.routines[section.routine].is_hot { continue }
    for found in take near.find_matches(edit finder, section.leaders) {
      // Each pair of a near match differs in the same callees, so if a hot routine keeps the first
      // two apart, it keeps them all apart.
      (first, second) = (section.leaders[found.members[0]], section.leaders[found.members[1]])
      if classes[first] == classes[second] { matches.push((at, found)) }
    }
  }

  // The sort is stable, so ties stay in the report's order.
  matches.sort_by(((at, found)) => -found.most_saved(sections[at].body_bytes))

  nodes = List.filled_by(bodies.leaders.size, id => Node { parent: u32(id), partner: u32(id) })
  var joins = Joins { bodies, stub_bytes, nodes }
  for (at, found) in matches { joins.try_match(sections[at].leaders, found) }
  List.filled_by(bodies.leaders.size, id => joins.find(u32(id)).0)
}

fn Joins.try_match(edit self, leaders: [u32], found: NearMatch) {
  start = @checkpoint()

  // Each earlier member is in a group with one of these. A join that's refused stays refused as the
  // groups grow, so the first body of each group is the only one to try.
  var firsts = List<(u32, i128)>()
  for at, member in found.members {
    body = leaders[member]
    shift = if at == 0 { i128(0) } else { i128(found.shifts[at - 1].amount) }
    var is_joined = false
    for (first, first_shift) in firsts {
      is_joined = @try_join((first, body), shift - first_shift)
      if is_joined { break }
    }

    if not is_joined { firsts.push((body, shift)) }
  }

  if @bytes_saved <= start.bytes_saved { @roll_back(start) }
}

// Joins two bodies of a near match and all that they reach by the same calls, or else returns false
// and changes nothing. Each offset that differs is `shift` larger in the second.
fn Joins.try_join(edit self, pair: Pair, shift: i128) -> Bool {
  start = @checkpoint()
  var pairs: List<Pair> = [pair], done = 0
  while pairs.get(done) is some((left, right)) {
    done += 1
    (left_root, left_shift) = @find(left)
    (right_root, right_shift) = @find(right)
    root_shift = shift + left_shift - right_shift

    // The callees of a group are already joined.
    if left_root == right_root and root_shift == 0 { continue }
    if left_root == right_root
        or not @can_add(left_root, (left, right))
        or not @can_add(right_root, (left, right)) {
      @roll_back(start)
      return false
    }

    @merge(left_root, right_root, root_shift)
    for slot in 0..@bodies.copies.calls.successors(left).size {
      callees = callees_at(@bodies, (left, right), slot)
      if callees.0 != callees.1 { pairs.push(callees) }
    }
  }

  true
}

// One offset unites a group only if each pair of its bodies differs in the same facts and calls.
fn Joins.can_add(self, root: u32, pair: Pair) -> Bool {
  node = @nodes[root]
  node.size == 1 or differ_in_same_places(@bodies, (root, node.partner), pair)
}

fn differ_in_same_places(bodies: Bodies, a: Pair, b: Pair) -> Bool {
  copies = bodies.copies
  (a_left, a_right) = (copies.fact_values(a.0), copies.fact_values(a.1))
  (b_left, b_right) = (copies.fact_values(b.0), copies.fact_values(b.1))
  for fact, value in a_left {
    if (value == a_right[fact]) != (b_left[fact] == b_right[fact]) { return false }
  }

  for slot in 0..copies.calls.successors(a.0).size {
    (a_callees, b_callees) = (callees_at(bodies, a, slot), callees_at(bodies, b, slot))
    if (a_callees.0 == a_callees.1) != (b_callees.0 == b_callees.1) { return false }
  }

  true
}

// Returns the bodies that these two reach by their call number `slot`.
fn callees_at(bodies: Bodies, pair: Pair, slot: Int) -> Pair {
  calls = bodies.copies.calls
  (bodies.leaders[calls.successors(pair.0)[slot]], bodies.leaders[calls.successors(pair.1)[slot]])
}

// Returns the root of the body's group, and the body's offset less the root's.
fn Joins.find(self, body: u32) -> (u32, i128) {
  var at = body, shift = i128(0)
  while @nodes[at].parent != at {
    shift += @nodes[at].shift
    at = @nodes[at].parent
  }

  (at, shift)
}

// Puts the smaller tree below the larger. `shift` is the right root's offset less the left one's.
fn Joins.merge(edit self, left: u32, right: u32, shift: i128) {
  (root, child, child_shift) = if @nodes[left].size < @nodes[right].size {
    (right, left, -shift)
  } else {
    (left, right, shift)
  }

  // One copy of the code goes, and a body that was alone now needs a stub.
  new_stubs = Int(@nodes[root].size == 1) + Int(@nodes[child].size == 1)
  @bytes_saved += @bodies.copies.routine(root).bytes - i128(@stub_bytes) * new_stubs

  @nodes[child].parent = root
  @nodes[child].shift = child_shift
  if @nodes[root].size == 1 { @nodes[root].partner = child }
  @nodes[root].size += @nodes[child].size
  @merged.push(child)
}

fn Joins.checkpoint(self) -> Checkpoint {
  Checkpoint { merge_count: @merged.size, bytes_saved: @bytes_saved }
}

fn Joins.roll_back(edit self, checkpoint: Checkpoint) {
  for child in reverse @merged[checkpoint.merge_count..] {
    root = replace(edit @nodes[child].parent, child)
    @nodes[root].size -= @nodes[child].size
  }

  @merged.truncate(checkpoint.merge_count)
  @bytes_saved = checkpoint.bytes_saved
}
