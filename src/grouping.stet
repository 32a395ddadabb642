// The groups of a plan while it's being chosen, as a union-find whose links can be undone.
//
// Each group is a tree of bodies, and goes by its root.

// A body's place in its group's tree. `size` and `match_id` only matter in a root.
type Node {
  parent: u32,
  size: u32 = 1,
  match_id: u32 = 0,  // the near match that has the whole group, unless that's just one body
}

// Two roots, of which `child` was put below `parent`, and how many of them had been alone.
pub data Link { child: u32, parent: u32, alone_count: u8 }

pub type Grouping {
  nodes: List<Node>,                    // for each copy, though only leaders are linked
  pub readonly links: List<Link> = [],  // those that haven't been undone, in order
  pub readonly undone_count: Int = 0,   // how many others there have been
}

// Each body begins alone.
pub fn Grouping.new(copy_count: Size) -> Grouping {
  Grouping { nodes: List.filled_by(copy_count, id => Node { parent: u32(id) }) }
}

pub fn Grouping.root(self, body: u32) -> u32 {
  var at = body
  while not @is_root(at) { at = @nodes[at].parent }
  at
}

pub fn Grouping.is_root(self, body: u32) -> Bool { @nodes[body].parent == body }

pub fn Grouping.is_alone(self, root: u32) -> Bool { @nodes[root].size == 1 }

// Returns whether the group could take in more bodies of this near match, and still be within one.
pub fn Grouping.is_within(self, root: u32, match_id: u32) -> Bool {
  @is_alone(root) or @nodes[root].match_id == match_id
}

// Takes the roots of two groups that are within the match. The smaller tree goes below the larger.
pub fn Grouping.link(edit self, left: u32, right: u32, match_id: u32) {
  (root, child) = if @nodes[left].size < @nodes[right].size { (right, left) } else { (left, right) }
  alone_count = u8(Int(@is_alone(root)) + Int(@is_alone(child)))
  @nodes[child].parent = root
  @nodes[root].match_id = match_id
  @nodes[root].size += @nodes[child].size
  @links.push(Link { child, parent: root, alone_count })
}

// Undoes all but the first `link_count` links.
pub fn Grouping.roll_back(edit self, link_count: Size) {
  for link in reverse @links[link_count..] {
    @nodes[link.child].parent = link.child
    @nodes[link.parent].size -= @nodes[link.child].size
  }

  @undone_count += @links.size - link_count
  @links.truncate(link_count)
}

test "rolling back restores the groups, and frees the bodies that are alone again" {
  var grouping = Grouping.new(4)
  grouping.link(0, 1, 7)
  grouping.link(2, 3, 7)
  grouping.link(0, 2, 7)
  expect List.filled_by(4, body => grouping.root(u32(body))) == [0, 0, 0, 0]

  grouping.roll_back(1)
  expect List.filled_by(4, body => grouping.root(u32(body))) == [0, 0, 2, 3]
  expect grouping.is_within(0, 7) and not grouping.is_within(0, 8) and grouping.is_within(2, 8)
  expect grouping.links.size == 1 and grouping.undone_count == 2
}
