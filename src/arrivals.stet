// A graph's edges, listed by the node that they lead to.
import graph { Graph }
import ./buckets { count_before, counts_grow, bucket_starts }

// An edge, seen from its target: it's the source's edge number `slot`.
pub data Arrival { source: u32, slot: u32 }

// The edges that lead to node n are edges[starts[n]..starts[n + 1]].
pub type Arrivals { starts: List<u32>, edges: List<Arrival> }

// Every edge belongs to a node, and leads to one.
pub spec fn is_finished(graph: Graph) -> Bool {
  graph.first_edge(0) == 0
    and graph.first_edge(graph.node_count) == graph.targets.size
    and (every node in 0..graph.node_count { graph.first_edge(node) <= graph.first_edge(node + 1) })
    and every target in graph.targets { target < graph.node_count }
}

// Where a node's edge number `slot` leads, or none if there's no such edge.
pub spec fn follow(graph: Graph, node: Int, slot: Int) -> Int? {
  if not 0 <= node < graph.node_count or slot < 0 { return none }
  edge = graph.first_edge(node) + slot
  if edge < graph.first_edge(node + 1) { Int(try graph.targets.get(edge)) } else { none }
}

pub spec fn Arrivals.are_of(self, graph: Graph) -> Bool {
  @starts.size == graph.node_count + 1
    and (every target in 0..graph.node_count {
      @starts[target] <= @starts[target + 1] <= @edges.size
    })
    and lists_edges(@edges, @starts, @starts[1..], graph, graph.targets.size)
}

// For each target, edges[starts[target]..ends[target]] has those of the graph's first `count` edges
// that lead to it.
spec fn lists_edges(
  edges: [Arrival],
  starts: [u32],
  ends: [u32],
  graph: Graph,
  count: Int,
) -> Bool {
  starts.size >= graph.node_count
    and ends.size >= graph.node_count
    and (every target in 0..graph.node_count {
      starts[target] <= ends[target] <= edges.size and every at in starts[target]..ends[target] {
        follow(graph, edges[at].source, edges[at].slot) == Int(target)
      }
    })
    and every source in 0..graph.node_count {
      every edge in graph.first_edge(source)..min(graph.first_edge(source + 1), count) {
        graph.targets.get(edge) is some(target)
          and target < graph.node_count
          and any at in starts[target]..ends[target] {
            edges[at].source == source and edges[at].slot == edge - graph.first_edge(source)
          }
      }
    }
}

pub fn Arrivals.new(graph: Graph) -> Arrivals {
  proved require is_finished(graph)
  claim result.are_of(graph)

  starts = bucket_starts(graph.targets, graph.node_count)
  var next = copy starts, edges = List.filled(graph.targets.size, Arrival { source: 0, slot: 0 })
  for source in 0..graph.node_count {
    for slot, target in graph.successors(source) {
      spec edge = graph.first_edge(source) + slot

      invariant every k in 0..graph.node_count {
        next[k] == starts[k] + count_before(graph.targets, k, edge)
      }

      invariant lists_edges(edges, starts, next, graph, edge)

      prove every k in 0..graph.node_count { next[k] <= starts[k + 1] }

      proof counts_grow(graph.targets, target, edge + 1, graph.targets.size)
      edges[next[target]] = Arrival { source: u32(source), slot: u32(slot) }
      next[target] += 1
    }
  }

  Arrivals { starts, edges }
}

pub fn Arrivals.at(self, node: Int) -> [Arrival] { @edges[@starts[node]..@starts[node + 1]] }
