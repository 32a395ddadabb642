import ./helpers { bodies_of }
import ./model
import ./worlds { World }

test "a recursion is near only if one offset serves every level" {
  var input = "routine walk<T> bytes 1\naddresses T.key\ncalls walk<T.next.*>\n"
  for (name, next, key) in [("Odd", "Even", 8), ("Even", "Odd", 16), ("B", "B", 0), ("C", "C", 8)] {
    input.add("type {name} size 32\nfield key *{name} at {key}\nfield next *{next} at 24\n")
    input.add("type *{name} size 8\nuse walk<{name}>\n")
  }

  bodies = bodies_of(input)
  var finder = Finder.new(bodies)
  (odd, even, b, c) = (0, 1, 2, 3)
  expect finder.shift(b, c) == Shift { amount: 8, only: 0 }
  expect finder.shift(c, odd) == Shift { amount: 8, only: 8 }
  expect finder.shift(b, odd) is none and finder.shift(odd, even) is none
}

test "a table of any width gives the plain version's verdicts, and needs no search for its own" {
  set_time_limit(120s)
  var listed_count = 0, searched_count = 0
  for seed in 0..1000 {
    world = if seed % 2 == 0 { World.with_near_matches(seed) } else { World.from_seed(seed) }
    bodies = bodies_of(world.input())
    instances = model.all_instances(world)
    var searching = Finder.new(bodies), tabulated = Finder.new(bodies)
    tabulated.tabulate([1, 2, 3, 5, max_columns][seed % 5])
    tabulated.search.short_search = 0
    for a, left in instances.first_items(20) {
      for b, right in instances.first_items(20) {
        if left.routine != right.routine or bodies.leaders[a] == bodies.leaders[b] { continue }
        remembered = tabulated.search.verdicts.size
        shift = tabulated.shift(a, b)
        expect shift == searching.shift(a, b)
        expect (shift is not none) == model.one_argument_unites(world, [left, right])
        if tabulated.table.columns_of(a) is none {
          searched_count += 1
        } else {
          listed_count += 1
          expect tabulated.search.verdicts.size == remembered
        }
      }
    }
  }

  expect listed_count >= 1000 and searched_count >= 1000
}

// Returns the table's width for a routine that has `count` bodies, all in one family.
fn width_for(count: Int) -> Int? {
  var input = "type u8 size 1\nroutine f<T> bytes 1\nreads T.key\n"
  for i in 0..count {
    input.add("type S{i} size {count}\nfield key u8 at {i}\nuse f<S{i}>\n")
  }

  bodies = bodies_of(input)
  table_width(bodies, Finder.new(bodies).families)
}

test "a few bodies get no table, and more bodies get a wider one" {
  expect width_for(each(0, 1, 3)) is none
  expect width_for(4) == 4 and width_for(100) == 10 and width_for(each(1000, 2000)) == 64
}
