import ./helpers { bodies_with_records, use_each }

test "a member calls the members of the one match that has all of its match's callees" {
  statements = "{use_each("f", 3)}; routine f<T> bytes 1; calls g<A>; calls g<T>"
    + "; routine g<T> bytes 1; reads T.x; reads T.y"

  // The bodies are f<A>, f<B>, f<C>, and then the same of g.
  bodies = bodies_with_records([(0, 0), (1, 0), (0, 2)], statements)
  matches = Matches.new(bodies, [[3, 5], [0, 1], [0, 2], [3, 4]])
  expect matches.calls.to_lists() == [[], [], [6], [7], [0], [1], [], []]
  expect matches.members_for(3) == [0, 6] and matches.start(3) == 6 and matches.count() == 4
}
