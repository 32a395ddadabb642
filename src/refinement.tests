import random

// The plain version follows both nodes' edges in step, breadth first, until their labels differ.
fn plain_distance(labels: [u32], edges: Graph, a: Int, b: Int) -> Int? {
  var distances = Map.of_pairs([((a, b), 0)]), at = 0
  while at < distances.size {
    (x, y) = distances.key_at(at)
    distance = distances.value_at(at)
    if labels[x] != labels[y] { return distance }
    for slot, next in edges.successors(x) {
      _ = distances.get_or_insert((Int(next), Int(edges.successors(y)[slot])), distance + 1)
    }

    at += 1
  }

  none
}

test "every pair is as far from a difference as the plain version says" (seed: u32) {
  var rng = random.new(seed)
  degrees = List.filled_by(1 + rng.below(3), _ => rng.below(4))
  count = degrees.size + rng.below(20)

  // Most nodes have label 0, so that differences are often several edges away.
  labels = List.filled_by(count, node => {
    u32(if node < degrees.size { node } else if rng.chance(0.8) { 0 } else { node % degrees.size })
  })

  edges = Graph.of_lists(labels.map(label => List.filled_by(degrees[label], _ => rng.below(count))))

  partition = Partition.new(labels, edges)
  for a in 0..count {
    for b in 0..count {
      expect partition.distance_to_difference(a, b) == plain_distance(labels, edges, a, b)
    }
  }
}

test "cycles of different lengths are alike" {
  partition = Partition.new([0, 0, 0, 0, 0], Graph.of_lists([[1], [0], [3], [4], [2]]))
  expect partition.first_members() == [0, 0, 0, 0, 0]
}

test "a difference at the end of a long chain splits all of it" {
  count = 50_000
  labels = List.filled_by(count, node => u32(Int(node == count - 1)))
  edges = Graph.of_lists(List.filled_by(count, node => [min(node + 1, count - 1)]))
  partition = Partition.new(labels, edges)
  expect partition.first_members() == List.filled_by(count, node => u32(node))
  expect partition.distance_to_difference(0, 1) == count - 2
}

expect Partition.new([], Graph.new()).first_members().is_empty()
