// The groups of a plan while it's being chosen, as a union-find whose merges can be undone.
//
// Each group is a tree of bodies, and goes by its root.

// A body's place in its group's tree. `size` and `match_id` only matter in a root.
type Node {
  parent: u32,
  size: u32 = 1,
  match_id: u32 = 0,  // the near match that has the whole group, unless that's just one body
}

// Two roots, of which `child` was put below `parent`.
pub data Merge { child: u32, parent: u32 }

pub type Grouping {
  nodes: List<Node>,                      // for each copy, though only leaders are merged
  pub readonly merges: List<Merge> = [],  // those that haven't been undone, in order
  pub readonly undone_count: Int = 0,     // how many others there have been
}

// Each body begins alone.
pub fn Grouping.new(copy_count: Size) -> Grouping {
  Grouping { nodes: List.filled_by(copy_count, id => Node { parent: u32(id) }) }
}

pub fn Grouping.root(self, body: u32) -> u32 {
  var at = body
  while not @is_root(at) { at = @nodes[at].parent }
  at
}

pub fn Grouping.is_root(self, body: u32) -> Bool { @nodes[body].parent == body }

pub fn Grouping.is_alone(self, root: u32) -> Bool { @nodes[root].size == 1 }

// Returns whether the group could take in more bodies of this near match, and still be within one.
pub fn Grouping.is_within(self, root: u32, match_id: u32) -> Bool {
  @is_alone(root) or @nodes[root].match_id == match_id
}

// Takes the roots of two groups that are within the match. The smaller tree goes below the larger.
pub fn Grouping.merge(edit self, left: u32, right: u32, match_id: u32) {
  (root, child) = if @nodes[left].size < @nodes[right].size { (right, left) } else { (left, right) }
  @nodes[child].parent = root
  @nodes[root].match_id = match_id
  @nodes[root].size += @nodes[child].size
  @merges.push(Merge { child, parent: root })
}

// Undoes all but the first `merge_count` merges.
pub fn Grouping.roll_back(edit self, merge_count: Size) {
  for merge in reverse @merges[merge_count..] {
    @nodes[merge.child].parent = merge.child
    @nodes[merge.parent].size -= @nodes[merge.child].size
  }

  @undone_count += @merges.size - merge_count
  @merges.truncate(merge_count)
}

test "rolling back restores the groups, and frees the bodies that are alone again" {
  var grouping = Grouping.new(4)
  grouping.merge(0, 1, 7)
  grouping.merge(2, 3, 7)
  grouping.merge(0, 2, 7)
  expect List.filled_by(4, body => grouping.root(u32(body))) == [0, 0, 0, 0]

  grouping.roll_back(1)
  expect List.filled_by(4, body => grouping.root(u32(body))) == [0, 0, 2, 3]
  expect grouping.is_within(0, 7) and not grouping.is_within(0, 8) and grouping.is_within(2, 8)
  expect grouping.merges.size == 1 and grouping.undone_count == 2
}
