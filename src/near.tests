import random
import ./bodies { Bodies }
import ./helpers { bodies_of, bodies_with_records, use_each }

// Returns the members of each near match of f, which has this summary and is used with each record.
fn matches_of(summary: Str, offsets: [(Int, Int)]) -> List<List<Int>> {
  uses = use_each("f", offsets.size)
  bodies = bodies_with_records(offsets, "routine f<T> bytes 1; {summary}; {uses}")
  var finder = Finder.new(bodies)
  find_matches(edit finder, bodies.leaders[..offsets.size]).map(found => copy found.members)
}

const both = "reads T.x; reads T.y"
const split = "reads T.x; calls g<T>; routine g<T> bytes 1; reads T.y"

test "one offset unites any number of bodies" {
  expect matches_of(each(both, split), [(0, 9), (4, 9), (2, 9)]) == [[0, 1, 2]]
  expect matches_of(each(both, split), [(0, 9), (0, 8), (0, 7)]) == [[0, 1, 2]]
}

test "offsets that move together need one argument, and others need two" {
  summary = each(both, split)
  expect matches_of(summary, [(0, 4), (8, 12)]) == [[0, 1]]
  expect matches_of(summary, [(0, 4), (4, 0)]).is_empty()
  expect matches_of(summary, [(0, 4), (8, 16)]).is_empty()
}

test "bodies that are near in different offsets aren't one match" {
  expect matches_of(each(both, split), [(0, 0), (1, 0), (1, 1)]) == [[0, 1], [0, 2], [1, 2]]
}

test "the largest offsets don't overflow" {
  top = Int.max_value() - 1
  expect matches_of(both, [(0, top), (top, top), (top, 0)]) == [[0, 1], [1, 2]]
  expect matches_of(both, [(0, 0), (top, 0), (top, top)]) == [[0, 1], [0, 2], [1, 2]]
}

// Makes up to 80 types with up to five fields, each in one of a few places. f reads some of the
// fields, and its callee reads the rest.
fn drawn_bodies(seed: Int) -> Bodies {
  var rng = random.new(seed), input = "type u8 size 1\nroutine f<T> bytes 1\ncalls g<T>\n"
  field_count = 1 + rng.below(5)
  first_in_callee = rng.below(field_count)
  for field in 0..field_count {
    if field == first_in_callee { input.add("routine g<T> bytes 1\ncalls f<T>\n") }
    input.add("reads T.x{field}\n")
  }

  step = [1, 8, Int.max_value() / 4][rng.below(3)]
  spread = 2 + rng.below(3)
  for i in 0..=rng.below(80) {
    input.add("use f<S{i}>\ntype S{i} size 9223372036854775807\n")
    for field in 0..field_count {
      input.add("field x{field} u8 at {step * rng.below(spread)}\n")
    }
  }

  bodies_of(input)
}

test "splitting a family into candidates finds just the matches that trying every pair does" {
  set_time_limit(120s)
  var split_count = 0
  for seed in 0..300 {
    bodies = drawn_bodies(seed)
    leaders = Set.of(bodies.leaders).keys().filter(id => bodies.copies.routine_id(id) == 0)
    var searching = Finder.new(bodies), tabulated = Finder.with_table(bodies)
    matches = find_matches(edit tabulated, leaders)
    expect matches == find_matches(edit searching, leaders)

    family = List.filled_by(leaders.size, at => at)
    candidates = find_candidates(tabulated, leaders, family)
    if candidates.size > 1 {
      split_count += 1

      // Any other candidate would only take up memory.
      expect candidates.sorted() == matches.map(found => copy found.members)
    }
  }

  expect split_count >= 100
}
