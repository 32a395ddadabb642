import ./helpers { bodies_of }

test "a member calls the members of the one match that has all of its match's callees" {
  var input = "type u8 size 1\nroutine f<T> bytes 1\ncalls g<A>\ncalls g<T>\n"
    + "routine g<T> bytes 1\nreads T.x\nreads T.y\n"
  for (name, x, y) in [("A", 0, 0), ("B", 1, 0), ("C", 0, 2)] {
    input.add("type {name} size 9\nfield x u8 at {x}\nfield y u8 at {y}\nuse f<{name}>\n")
  }

  // The bodies are f<A>, f<B>, f<C>, and then the same of g.
  bodies = bodies_of(input)
  matches = Matches.new(bodies, [[3, 5], [0, 1], [0, 2], [3, 4]])
  expect matches.calls.to_lists() == [[], [], [6], [7], [0], [1], [], []]
  expect matches.members_for(3) == [0, 6] and matches.start(3) == 6 and matches.count() == 4
}
