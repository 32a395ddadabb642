import ./bodies { Bodies }
import ./copies { Copies }
import ./program { Program }

// Makes a type for each pair of offsets, with the fields x and y there, and uses f on each.
fn bodies_for(summary: Str, offsets: [(Int, Int)]) -> Bodies {
  var input = "type u8 size 1\nroutine f<T> bytes 1\n{summary}\n"
  for i, (x, y) in offsets {
    input.add("type S{i} size 9223372036854775807\nfield x u8 at {x}\nfield y u8 at {y}\n")
    input.add("use f<S{i}>\n")
  }

  Bodies.new(Copies.find_all(Program.parse(input)))
}

fn matches_of(summary: Str, offsets: [(Int, Int)]) -> List<List<Int>> {
  bodies = bodies_for(summary, offsets)
  var finder = Finder.new(bodies)
  find_matches(edit finder, bodies.leaders[..offsets.size]).map(found => copy found.members)
}

const both = "reads T.x\nreads T.y"
const split = "reads T.x\ncalls g<T>\nroutine g<T> bytes 1\nreads T.y"

test "one offset unites any number of bodies" {
  expect matches_of(each(both, split), [(0, 9), (4, 9), (2, 9)]) == [[0, 1, 2]]
  expect matches_of(each(both, split), [(0, 9), (0, 8), (0, 7)]) == [[0, 1, 2]]
}

test "offsets that move together need one argument, and others need two" {
  summary = each(both, split)
  expect matches_of(summary, [(0, 4), (8, 12)]) == [[0, 1]]
  expect matches_of(summary, [(0, 4), (4, 0)]).is_empty()
  expect matches_of(summary, [(0, 4), (8, 16)]).is_empty()
}

test "bodies that are near in different offsets aren't one match" {
  expect matches_of(each(both, split), [(0, 0), (1, 0), (1, 1)]) == [[0, 1], [0, 2], [1, 2]]
}

test "the largest offsets don't overflow" {
  top = Int.max_value() - 1
  expect matches_of(both, [(0, top), (top, top), (top, 0)]) == [[0, 1], [1, 2]]
  expect matches_of(both, [(0, 0), (top, 0), (top, top)]) == [[0, 1], [0, 2], [1, 2]]
}
