import ./finder { Finder }
import ./helpers { bodies_with_records, use_each }

// Returns the columns of f<A>, f<B> and f<C>, whose types differ in x and y but not in z.
fn columns_for(summaries: Str, max_width: Int) -> List<Column>? {
  statements = "routine f<T> bytes 1; {summaries}; {use_each("f", 3)}"
  bodies = bodies_with_records([(1, 5), (2, 5), (3, 7)], statements)
  table = Table.new(bodies, Finder.new(bodies).families, max_width)
  (try table.columns_of(0)).sorted()
}

const calls_both = "reads T.x; calls g<T>; routine g<T> bytes 1; reads T.y; reads T.z; calls f<T>"

test "a recursion has a column for each offset that differs, however often it's reached" {
  expect columns_for(calls_both, 2) == [[1, 2, 3], [5, 5, 7]]
}

test "a family is left out if it has too many columns, or its callee does" {
  expect columns_for(calls_both, 1) is none
  expect columns_for("calls g<T>; routine g<T> bytes 1; reads T.x; reads T.y", 1) is none
}

test "a callee that's left out doesn't matter if each call leads to one of its bodies" {
  summaries = "reads T.x; calls g<A>; calls g<C>; routine g<T> bytes 1; reads T.x; reads T.y"
  expect columns_for(summaries, 1) == [[1, 2, 3]]
}
