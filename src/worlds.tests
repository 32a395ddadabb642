// Makes small random programs, both as plain data for the model and as input for the real code.
import random

pub data Member { type_name: Text, offset: Int }
pub data Shape { size: Int, pointers: List<Int>, fields: Map<Text, Member> = Map() }

// The parameter T or U, inside `wrapper<…>` if there's one, and then a path.
pub data Operand { parameter: Int, wrapper: Text? = none, path: List<Text> = [] }
pub data Summary { bytes: Int, actions: List<(Text, Operand)>, calls: List<(Int, List<Operand>)> }

// A copy of the routine `f{routine}`. Each routine has two parameters.
pub data Instance { routine: Int, arguments: List<Text> }
pub data World { shapes: Map<Text, Shape>, summaries: List<Summary>, roots: List<Instance> }

const keywords: List<Text> = ["copies", "reads", "addresses", "addresses", "measures", "scans"]
const paths: List<Text> = ["", "key", "key", "tag", "pair.x", "pair.y", "next.*", "next.*.key"]

pub fn World.from_seed(seed: Int) -> World {
  var rng = random.new(seed)
  record_count = 1 + rng.below(6)
  routine_count = 1 + rng.below(4)

  // In most worlds the layouts seldom vary, so that copies merge or differ only far down.
  variety = [0.05, 0.15, 0.5][rng.below(3)]
  var shapes = Map<Text, Shape>()
  shapes["u32"] = Shape { size: 4, pointers: [] }
  shapes["u64"] = Shape { size: 8, pointers: [] }
  for i in 0..record_count { add_record(edit shapes, i, record_count, variety, edit rng) }

  summaries = List.filled_by(routine_count, _ => random_summary(routine_count, edit rng))
  roots = List.filled_by(2 + rng.below(10), _ => {
    arguments = List.filled_by(2, _ => "R{rng.below(record_count)}")
    Instance { routine: rng.below(min(2, routine_count)), arguments }
  })

  World { shapes, summaries, roots }
}

fn vary(usual: Int, variety: F64, edit rng: random.Rng) -> Int {
  if rng.chance(variety) { usual + 8 * (1 + rng.below(2)) } else { usual }
}

fn add_record(
  edit shapes: Map<Text, Shape>,
  i: Int,
  count: Int,
  variety: F64,
  edit rng: random.Rng,
) {
  shapes["*R{i}"] = Shape { size: 8, pointers: [0] }
  shapes["Pair{i}"] = Shape {
    size: 32,
    pointers: [],
    fields: Map.of_pairs([
      ("x", Member { type_name: "u32", offset: 0 }),
      ("y", Member { type_name: "u32", offset: vary(4, variety / 2.0, edit rng) }),
    ]),
  }

  next = Member { type_name: "*R{rng.below(count)}", offset: vary(0, variety / 2.0, edit rng) }
  tag_type = if rng.chance(variety / 2.0) { "u32" } else { "u64" }
  record = Shape {
    size: vary(128, variety, edit rng),
    pointers: if rng.chance(variety) { [next.offset, 120] } else { [next.offset] },
    fields: Map.of_pairs([
      ("next", next),
      ("key", Member { type_name: "u64", offset: vary(24, 2.0 * variety, edit rng) }),
      ("tag", Member { type_name: tag_type, offset: vary(48, variety, edit rng) }),
      ("pair", Member { type_name: "Pair{i}", offset: vary(72, 2.0 * variety, edit rng) }),
    ]),
  }

  offset = vary(0, variety, edit rng)
  shapes["Box<R{i}>"] = Shape {
    size: offset + record.size,
    pointers: record.pointers.map(position => offset + position),
    fields: Map.of_pairs([("value", Member { type_name: "R{i}", offset })]),
  }

  shapes["R{i}"] = record
}

fn random_summary(routine_count: Int, edit rng: random.Rng) -> Summary {
  actions = List.filled_by(rng.below(3), _ => {
    keyword = copy keywords[rng.below(keywords.size)]
    path = paths[rng.below(paths.size)]
    (keyword, random_operand(path, edit rng))
  })

  calls = List.filled_by(rng.below(3), _ => {
    callee = rng.below(routine_count)
    arguments = List.filled_by(2, _ => {
      path = if rng.chance(0.4) { "next.*" } else { "" }
      random_operand(path, edit rng)
    })

    (callee, arguments)
  })

  Summary { bytes: 10 * rng.below(4), actions, calls }
}

fn random_operand(path: Str, edit rng: random.Rng) -> Operand {
  steps: List<Text> = if path.is_empty() { [] } else { path.split('.').map(step => copy step) }
  parameter = rng.below(2)
  if not rng.chance(0.15) { return Operand { parameter, path: steps } }
  Operand { parameter, wrapper: "Box", path: ["value"] + steps }
}

// Spells the operand with only the first `step_count` steps of its path.
pub fn Operand.spelling(self, step_count: Int) -> Text {
  parameter = if @parameter == 0 { "T" } else { "U" }
  root = if @wrapper is some(name) { "{name}<{parameter}>" } else { "{parameter}" }
  root + @path[..step_count].map(step => ".{step}").join("")
}

pub fn Instance.spelling(self) -> Text { "f{@routine}<{@arguments.join(", ")}>" }

pub fn World.input(self) -> Text {
  var input = ""
  for root in @roots { input.add("use {root.spelling()}\n") }
  for id, summary in @summaries {
    input.add("routine f{id}<T, U> bytes {summary.bytes}\n")
    for (keyword, operand) in summary.actions {
      input.add("{keyword} {operand.spelling(operand.path.size)}\n")
    }

    for (callee, arguments) in summary.calls {
      input.add(
        "calls f{callee}<{arguments.map(each => each.spelling(each.path.size)).join(",")}>\n"
      )
    }
  }

  for name, shape in @shapes {
    pointers = shape.pointers.map(position => " {position}").join("")
    input.add("type {name} size {shape.size}{if pointers.is_empty() { "" } else { " pointers" }}")
    input.add("{pointers}\n")
    for field, member in shape.fields {
      input.add("field {field} {member.type_name} at {member.offset}\n")
    }
  }

  input
}
