import ./helpers { bodies_of }
import ./shifts { Finder }

// Returns the columns of f<A>, f<B> and f<C>, whose types differ in x and y but not in z.
fn columns_for(summaries: Str, max_width: Int) -> List<Column>? {
  var input = "type u8 size 1\nroutine f<T> bytes 1\n{summaries.replace("; ", "\n")}\n"
  for (name, x, y) in [("A", 1, 5), ("B", 2, 5), ("C", 3, 7)] {
    input.add("type {name} size 9\nfield x u8 at {x}\nfield y u8 at {y}\nfield z u8 at 0\n")
    input.add("use f<{name}>\n")
  }

  bodies = bodies_of(input)
  table = Table.new(bodies, Finder.new(bodies).families, max_width)
  (try table.columns_of(0)).sorted()
}

const calls_both = "reads T.x; calls g<T>; routine g<T> bytes 1; reads T.y; reads T.z; calls f<T>"

test "a recursion has a column for each offset that differs, however often it's reached" {
  expect columns_for(calls_both, 2) == [[1, 2, 3], [5, 5, 7]]
}

test "a family is left out if it has too many columns, or its callee does" {
  expect columns_for(calls_both, 1) is none
  expect columns_for("calls g<T>; routine g<T> bytes 1; reads T.x; reads T.y", 1) is none
}

test "a callee that's left out doesn't matter if each call leads to one of its bodies" {
  summaries = "reads T.x; calls g<A>; calls g<C>; routine g<T> bytes 1; reads T.x; reads T.y"
  expect columns_for(summaries, 1) == [[1, 2, 3]]
}
