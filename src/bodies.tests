import ./helpers { bodies_of }

// Even and Odd alternate. Ring has only itself, and Skewed leads to a Ring with its key elsewhere.
const lists = """
  type u64 size 8
  type *Ring size 8 pointers 0
  type *Even size 8 pointers 0
  type *Odd size 8 pointers 0
  type *Late size 8 pointers 0
  type Ring size 16 pointers 0
    field next *Ring at 0
    field key u64 at 8
  type Even size 32 pointers 0 24
    field next *Odd at 0
    field key u64 at 8
    field unused *Ring at 24
  type Odd size 16 pointers 0
    field next *Even at 0
    field key u64 at 8
  type Skewed size 16 pointers 0
    field next *Late at 0
    field key u64 at 8
  type Late size 24 pointers 0
    field next *Late at 0
    field key u64 at 16
  use walk<Ring>
  use walk<Even>
  use walk<Odd>
  use walk<Skewed>
  use walk<Late>
  routine walk<T> bytes 1
  """

fn leaders_of_walks(summary: Str) -> List<u32> {
  copy bodies_of("{lists}\n{summary}\n").leaders[..5]
}

test "only the facts that a routine uses keep its copies apart" {
  expect leaders_of_walks("") == [0, 0, 0, 0, 0]
  expect leaders_of_walks("reads T.key") == [0, 0, 0, 0, 4]
  expect leaders_of_walks("scans T") == [0, 1, 0, 0, 0]
  expect leaders_of_walks("copies T") == [0, 1, 0, 0, 4]
}

test "a callee's facts count, through recursion too" {
  expect leaders_of_walks("calls get<T>\nroutine get<T> bytes 1\nreads T.key") == [0, 0, 0, 0, 4]
  expect leaders_of_walks("reads T.key\ncalls walk<T.next.*>") == [0, 0, 0, 3, 4]
  expect leaders_of_walks(
    "calls step<T.next.*>\nroutine step<T> bytes 1\nmeasures T\ncalls walk<T>"
  ) == [0, 1, 2, 3, 3]
}

test "the check rejects a wrong merge" {
  calls = Graph.of_lists([[2], [3], [], []])
  expect can_share([0, 0, 1, 1], calls, [0, 0, 2, 2])
  expect not can_share([0, 0, 1, 2], calls, [0, 0, 2, 2])
  expect not can_share([0, 0, 1, 2], calls, [0, 0, 2, 3])
  expect not can_share([0, 0, 0, 0], calls, [0, 0, 0, 0])
}
