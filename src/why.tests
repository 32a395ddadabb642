import ./helpers { bodies_of, copies_of }
import ./model
import ./worlds { World }

// Compares the answers for several pairs of copies with the plain version's, and returns them.
fn check_answers(seed: Int) -> List<Text> { check_world(World.from_seed(seed)) }

fn check_world(world: World) -> List<Text> {
  bodies = bodies_of(world.input())
  instances = model.all_instances(world).filter(instance => instance.routine == "f0")
  var answers = List<Text>()
  for a in instances.first_items(6) {
    for b in instances.last_items(6) {
      left = bodies.copies.find(a.spelling()) else panic("{a.spelling()} is missing")
      right = bodies.copies.find(b.spelling().replace(", ", ",")) else panic("it's missing")
      answer = explain(bodies, left, right)
      expect answer == model.expected_explanation(world, a, b)
      answers.push(answer)
    }
  }

  answers
}

test "why answers as the plain version does, for any two copies of a routine" (seed: u32) {
  _ = check_answers(seed)
}

test "why ignores hot marks, as the plain version does" (seed: u32, marks: u32) {
  _ = check_world(World.with_near_matches(seed).marked(marks))
}

test "why answers as the plain version does for long chains of calls and every kind of near match" {
  set_time_limit(120s)
  answers = List.filled_by(1000, seed => seed).flat_map(seed => check_answers(seed))
  expect answers.count(answer => answer.count("\n  line ") >= 2) >= 10
  expect answers.count(answer => answer.contains("pass that offset to")) >= 10
  expect answers.count(answer => answer.contains("find the others")) >= 10
}

test "a copy is only found by the whole of its name" {
  copies = copies_of("routine f<T> bytes 1\ntype AB size 1\nuse f<AB>\n")
  expect copies.find("f< AB >") == 0
  expect copies.find(each("", "f", "f<A", "f<A>", "f<AB>x", "f<AB, AB>")) is none
}
