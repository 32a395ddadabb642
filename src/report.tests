import ./copies { Copies }
import ./model
import ./program { Program }
import ./worlds { World }

fn report_of(input: Str, all_pairs: Bool = false) -> Text {
  var output = List<u8>()
  write(Bodies.new(Copies.find_all(Program.parse(input))), all_pairs, bytes => output.extend(bytes))
  output.utf8_lossy()
}

test "the whole report is the plain version's" (seed: u32, all_pairs: Bool) {
  world = World.from_seed(seed)
  expect report_of(world.input(), all_pairs) == model.expected_report(world, all_pairs)
}

// Only about one World in a hundred has a near match of three bodies, so this tries many more.
test "the report is the plain version's for the first two thousand seeds" {
  set_time_limit(120s)
  for seed in 0..2000 {
    world = World.from_seed(seed)
    expect report_of(world.input()) == model.expected_report(world, false)
  }
}

// No summary in a World names these fields, or depends on the size of a Pair.
test "fields that no routine depends on change nothing" (seed: u32, offsets: List<u8>) {
  world = World.from_seed(seed)
  var changed = copy world
  for i, offset in offsets {
    edit record = changed.shapes.get("R{i % 6}") else continue
    record.fields["extra{i}"] = worlds.Member { type_name: "u32", offset: Int(offset % 100) }
    changed.shapes["Pair{i % 6}"].size = 24 + Int(offset % 9)
  }

  expect report_of(changed.input()) == report_of(world.input())
}
