import ./helpers { report_of }
import ./model
import ./worlds { World }

test "the whole report is the plain version's" (seed: u32, all_pairs: Bool) {
  world = World.from_seed(seed)
  expect report_of(world.input(), all_pairs) == model.expected_report(world, all_pairs)
}

// Only about one World in a hundred has a near match of three bodies, so this tries many more.
test "the report is the plain version's for the first two thousand seeds" {
  set_time_limit(120s)
  for seed in 0..2000 {
    world = World.from_seed(seed)
    expect report_of(world.input()) == model.expected_report(world, false)
  }
}

test "the report is the plain version's for Worlds with many bodies" {
  set_time_limit(120s)
  for seed in 0..150 {
    world = World.with_many_bodies(seed)
    expect report_of(world.input()) == model.expected_report(world, false)
  }
}

// Rule 1. The report lists each body's copies.
test "hot marks don't change a report" (seed: u32, marks: u32, all_pairs: Bool) {
  world = if each(false, true) { World.with_near_matches(seed) } else { World.from_seed(seed) }
  expect report_of(world.marked(marks).input(), all_pairs) == report_of(world.input(), all_pairs)
}

// No summary in a World names these fields, or depends on the size of a Pair.
test "fields that no routine depends on don't change a report" (seed: u32, offsets: List<u8>) {
  world = World.from_seed(seed)
  var changed = copy world
  for i, offset in offsets {
    edit record = changed.shapes.get("R{i % 6}") else continue
    record.fields["extra{i}"] = worlds.Member { type_name: "u32", offset: Int(offset % 100) }
    changed.shapes["Pair{i % 6}"].size = 24 + Int(offset % 9)
  }

  expect report_of(changed.input()) == report_of(world.input())
}

// If an edit to the Worlds lost one of these, the tests above would still pass.
test "the Worlds have calls of every kind, and reports of every kind" {
  set_time_limit(120s)
  var counts = Map<Text, Int>()
  for seed in 0..2000 {
    world = World.from_seed(seed)
    var seen = Set<Text>()
    for instance in model.all_instances(world).filter(each => not world.roots.has(each)) {
      seen.add("{instance.arguments.size} types")
      for name in instance.arguments {
        if name.starts_with("*") { seen.add("pointer") }
        if name.starts_with("Vec<") { seen.add("built type") }
        if name == "u32" { seen.add("fixed type") }
        if world.shapes[name].size == 0 { seen.add("size 0") }
      }
    }

    report = report_of(world.input())
    for words in [
      " = ",
      "2 calls down",
      "has a pointer",
      "near match of 1, 2, ",
      "find the others",
    ] {
      if report.contains(words) { seen.add(words) }
    }

    for kind in seen { counts.increment(kind) }
  }

  expect counts.size == 13
  expect counts.filter((_, count) => count < 10).is_empty()
}
