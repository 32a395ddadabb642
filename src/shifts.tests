import ./helpers { bodies_of }
import ./model
import ./worlds { World }

test "a recursion is near only if one offset serves every level" {
  var input = "routine walk<T> bytes 1\naddresses T.key\ncalls walk<T.next.*>\n"
  for (name, next, key) in [("Odd", "Even", 8), ("Even", "Odd", 16), ("B", "B", 0), ("C", "C", 8)] {
    input.add("type {name} size 32\nfield key *{name} at {key}\nfield next *{next} at 24\n")
    input.add("type *{name} size 8\nuse walk<{name}>\n")
  }

  bodies = bodies_of(input)
  var finder = Finder.new(bodies)
  (odd, even, b, c) = (0, 1, 2, 3)
  expect finder.shift(b, c) == Shift { amount: 8, only: 0 }
  expect finder.shift(c, odd) == Shift { amount: 8, only: 8 }
  expect finder.shift(b, odd) is none and finder.shift(odd, even) is none
}

// A World is too small for a long search or a full memory, so this lowers both limits.
test "verdicts are the plain version's, whether they're fresh, remembered or forgotten" {
  set_time_limit(120s)
  var times_forgotten = 0
  for seed in 0..1000 {
    world = World.from_seed(seed)
    bodies = bodies_of(world.input())
    instances = model.all_instances(world)
    var fresh = Finder.new(bodies), remembering = Finder.new(bodies)
    fresh.short_search = Int.max_value()
    remembering.short_search = seed % 4
    var forgetting = Finder.new(bodies)
    forgetting.short_search = seed % 2
    forgetting.max_remembered = seed % 7
    for a, left in instances.first_items(30) {
      for b, right in instances.first_items(30) {
        if left.routine != right.routine or bodies.leaders[a] == bodies.leaders[b] { continue }
        shift = remembering.shift(a, b)
        expect shift == fresh.shift(a, b)
        expect (shift is not none) == model.one_argument_unites(world, [left, right])

        remembered = forgetting.search.verdicts.size
        expect shift == forgetting.shift(a, b)
        if forgetting.search.verdicts.size < remembered { times_forgotten += 1 }
      }
    }
  }

  expect times_forgotten >= 100
}

test "a table of any width gives the plain version's verdicts, and needs no search for its own" {
  set_time_limit(120s)
  var listed_count = 0, searched_count = 0
  for seed in 0..1000 {
    world = if seed % 2 == 0 { World.with_near_matches(seed) } else { World.from_seed(seed) }
    bodies = bodies_of(world.input())
    instances = model.all_instances(world)
    var searching = Finder.new(bodies), tabulated = Finder.new(bodies)
    tabulated.tabulate([1, 2, 3, 5, max_columns][seed % 5])
    tabulated.short_search = 0
    for a, left in instances.first_items(20) {
      for b, right in instances.first_items(20) {
        if left.routine != right.routine or bodies.leaders[a] == bodies.leaders[b] { continue }
        remembered = tabulated.search.verdicts.size
        shift = tabulated.shift(a, b)
        expect shift == searching.shift(a, b)
        expect (shift is not none) == model.one_argument_unites(world, [left, right])
        if tabulated.table.columns_of(a) is none {
          searched_count += 1
        } else {
          listed_count += 1
          expect tabulated.search.verdicts.size == remembered
        }
      }
    }
  }

  expect listed_count >= 1000 and searched_count >= 1000
}

// Lists the pairs of copies that are of one routine, and that neither share a body nor nearly do.
fn far_pairs(world: World) -> List<(Int, Int)> {
  instances = model.all_instances(world)
  var pairs = List<(Int, Int)>()
  for a, left in instances.first_items(30) {
    for b, right in instances.first_items(30) {
      if left.routine == right.routine and not model.one_argument_unites(world, [left, right]) {
        pairs.push((a, b))
      }
    }
  }

  pairs
}

// Most pairs are far, so if they were searched again, each routine would repeat its callees' work.
test "however little is remembered, a far pair's calls are only followed once" {
  set_time_limit(120s)
  var search_count = 0
  for seed in 0..500 {
    world = World.from_seed(seed)
    bodies = bodies_of(world.input())
    var finder = Finder.new(bodies)
    finder.short_search = 0
    finder.max_remembered = seed % 7
    pairs = far_pairs(world)
    for is_repeat in [false, true] {
      for (a, b) in pairs {
        finder.search.callees.clear()
        expect finder.shift(a, b) is none
        if is_repeat { expect finder.search.callees.is_empty() }
        if not finder.search.callees.is_empty() { search_count += 1 }
      }
    }
  }

  expect search_count >= 100
}

// Makes two rings of types, each with one key out of place. Their lengths differ by one, so the
// same calls lead from walk<A0> and walk<B0> to every pair of an A and a B.
fn rings(length: Int) -> Bodies {
  var input = "routine walk<T> bytes 1\naddresses T.key\ncalls walk<T.next.*>\n"
  for (ring, count) in [("A", length), ("B", length + 1)] {
    input.add("use walk<{ring}0>\n")
    for i in 0..count {
      next = "*{ring}{(i + 1) % count}"
      input.add("type {next} size 8\ntype {ring}{i} size 32\nfield next {next} at 0\n")
      input.add("field key {next} at {if i == count - 1 { 16 } else { 8 }}\n")
    }
  }

  bodies_of(input)
}

test "one search doesn't fill memory after its answer is known" {
  bodies = rings(100)
  var finder = Finder.new(bodies)
  finder.max_remembered = 500
  expect finder.shift(0, 1) is none
  expect finder.search.verdicts.size <= 500 and finder.search.callees.size <= 500
}
