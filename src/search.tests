import ./families { find_families, find_shapes }
import ./finder { Finder }
import ./helpers { bodies_of }
import ./model
import ./worlds { World }

fn search_of(bodies: Bodies) -> Search {
  from bodies

  shapes = find_shapes(bodies.copies)
  Search.new(bodies, shapes, find_families(bodies.copies, shapes))
}

fn Search.compare_copies(edit self, a: Int, b: Int) -> Verdict {
  @compare((@bodies.leaders[a], @bodies.leaders[b]))
}

// A World is too small for a long search or a full memory, so this lowers both limits.
test "verdicts are the plain version's, whether they're fresh, remembered or forgotten" {
  set_time_limit(120s)
  var times_forgotten = 0
  for seed in 0..1000 {
    world = World.from_seed(seed)
    bodies = bodies_of(world.input())
    instances = model.all_instances(world)
    var fresh = search_of(bodies), remembering = search_of(bodies)
    fresh.short_search = Int.max_value()
    remembering.short_search = seed % 4
    var forgetting = search_of(bodies)
    forgetting.short_search = seed % 2
    forgetting.max_remembered = seed % 7
    var finder = Finder.new(bodies)
    for a, left in instances.first_items(30) {
      for b, right in instances.first_items(30) {
        if left.routine != right.routine or bodies.leaders[a] == bodies.leaders[b] { continue }
        verdict = remembering.compare_copies(a, b)
        expect verdict == fresh.compare_copies(a, b)
        expect (verdict is :near(_)) == model.one_argument_unites(world, [left, right])
        expect verdict == if finder.shift(a, b) is some(shift) { :near(shift) } else { :far }

        remembered = forgetting.verdicts.size
        expect verdict == forgetting.compare_copies(a, b)
        if forgetting.verdicts.size < remembered { times_forgotten += 1 }
      }
    }
  }

  expect times_forgotten >= 100
}

// Lists the pairs of copies that are of one routine, and that neither share a body nor nearly do.
fn far_pairs(world: World) -> List<(Int, Int)> {
  instances = model.all_instances(world)
  var pairs = List<(Int, Int)>()
  for a, left in instances.first_items(30) {
    for b, right in instances.first_items(30) {
      if left.routine == right.routine and not model.one_argument_unites(world, [left, right]) {
        pairs.push((a, b))
      }
    }
  }

  pairs
}

// Most pairs are far, so if they were searched again, each routine would repeat its callees' work.
test "however little is remembered, a far pair's calls are only followed once" {
  set_time_limit(120s)
  var search_count = 0
  for seed in 0..500 {
    world = World.from_seed(seed)
    bodies = bodies_of(world.input())
    var search = search_of(bodies)
    search.short_search = 0
    search.max_remembered = seed % 7
    pairs = far_pairs(world)
    for is_repeat in [false, true] {
      for (a, b) in pairs {
        search.callees.clear()
        expect search.compare_copies(a, b) is :far
        if is_repeat { expect search.callees.is_empty() }
        if not search.callees.is_empty() { search_count += 1 }
      }
    }
  }

  expect search_count >= 100
}

// Makes two rings of types, each with one key out of place. Their lengths differ by one, so the
// same calls lead from walk<A0> and walk<B0> to every pair of an A and a B.
fn rings(length: Int) -> Bodies {
  var input = "routine walk<T> bytes 1\naddresses T.key\ncalls walk<T.next.*>\n"
  for (ring, count) in [("A", length), ("B", length + 1)] {
    input.add("use walk<{ring}0>\n")
    for i in 0..count {
      next = "*{ring}{(i + 1) % count}"
      input.add("type {next} size 8\ntype {ring}{i} size 32\nfield next {next} at 0\n")
      input.add("field key {next} at {if i == count - 1 { 16 } else { 8 }}\n")
    }
  }

  bodies_of(input)
}

test "one search doesn't fill memory after its answer is known" {
  bodies = rings(100)
  var search = search_of(bodies)
  search.max_remembered = 500
  expect search.compare_copies(0, 1) is :far
  expect search.verdicts.size <= 500 and search.callees.size <= 500
}
