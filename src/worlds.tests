// Makes small random programs, both as plain data for the model and as input for the real code.
import random

pub data Member { type_name: Text, offset: Int }
pub data Shape { size: Int, pointers: List<Int>, fields: Map<Text, Member> = Map() }

// A parameter or a type, and then a path. `*X` has the name `*`, and X as its argument.
pub data Operand { name: Text, arguments: List<Operand> = [], path: List<Text> = [] }

pub data Summary {
  parameters: List<Text>,
  bytes: Int,
  is_hot: Bool = false,
  actions: List<(Text, Operand)> = [],
  calls: List<(Text, List<Operand>)> = [],
}

// A copy of a routine.
pub data Instance { routine: Text, arguments: List<Text> }

pub data World {
  shapes: Map<Text, Shape> = Map(),
  summaries: Map<Text, Summary> = Map(),
  roots: List<Instance> = [],
}

// What a parameter stands for. A summary names no part of an `opaque` one, so that can be any type.
type Kind = record | pointer | vector | opaque

// The operands in a summary are drawn from its parameters, and from the records R0, R1 and so on.
type Scope { kinds: List<Kind>, record_count: Int }

const parameter_names: List<Text> = ["T", "U", "V"]
const keywords: List<Text> = ["copies", "reads", "addresses", "addresses", "measures", "scans"]

const paths: List<Text> = [
  "", "key", "key", "key", "tag", "marker", "pair.x", "pair.y", "next.*", "next.*.key",
]

pub fn World.from_seed(seed: Int) -> World {
  var rng = random.new(seed)
  record_count = 1 + rng.below(6)
  signatures = List.filled_by(1 + rng.below(4), _ => random_signature(edit rng))

  // In most worlds the layouts seldom vary, so that copies merge or differ only far down.
  variety = [0.05, 0.15, 0.5][rng.below(3)]
  var world = World {}
  for (name, size) in [("u32", 4), ("u64", 8), ("Unit", 0), ("Never", 0)] {
    world.shapes[name] = Shape { size, pointers: [] }
  }

  world.shapes["*void"] = Shape { size: 8, pointers: [0] }
  for i in 0..record_count {
    add_record(edit world.shapes, i, record_count, variety, edit rng)
  }

  for id, kinds in signatures {
    world.summaries["f{id}"] = random_summary(Scope { kinds, record_count }, signatures, edit rng)
  }

  world.roots = List.filled_by(2 + rng.below(10), _ => {
    id = rng.below(min(2, signatures.size))
    arguments = signatures[id].map(kind => random_type(kind, record_count, edit rng))
    Instance { routine: "f{id}", arguments }
  })

  world
}

// A World whose records differ only in a few offsets, so that its near matches are many and
// overlap.
pub fn World.with_near_matches(seed: Int) -> World {
  var rng = random.new(seed)
  record_count = 2 + rng.below(6)
  World.of_records(record_count, edit rng)
}

// The same, with f0 used on enough records that its bodies are split into candidates.
pub fn World.with_many_bodies(seed: Int) -> World {
  var rng = random.new(seed)
  record_count = 12 + rng.below(12)
  var world = World.of_records(record_count, edit rng)
  for i in 0..record_count {
    world.roots.push(Instance { routine: "f0", arguments: ["R{i}"] })
  }

  world
}

fn World.of_records(record_count: Int, edit rng: random.Rng) -> World {
  var world = World {}
  spread = 2 + rng.below(3)
  world.shapes["u64"] = Shape { size: 8, pointers: [] }
  for i in 0..record_count {
    next = Member { type_name: "*R{rng.below(record_count)}", offset: 0 }
    var record = Shape { size: 128, pointers: [0], fields: Map.of_pairs([("next", next)]) }
    for name in ["x", "y"] {
      record.fields[name] = Member { type_name: "u64", offset: 8 + 8 * rng.below(spread) }
    }

    world.shapes["R{i}"] = record
    world.shapes["*R{i}"] = Shape { size: 8, pointers: [0] }
  }

  routine_count = 1 + rng.below(4)
  parameter = Operand { name: "T" }
  arguments = [parameter, parameter, parameter.then("next.*"), Operand { name: "R0" }]
  for id in 0..routine_count {
    fields = ["x", "y"].filter(_ => rng.chance(0.5))
    actions = fields.map(name => (copy keywords[rng.below(3)], parameter.then(name)))
    calls: List<(Text, List<Operand>)> = List.filled_by(rng.below(3), _ => {
      ("f{rng.below(routine_count)}", [copy arguments[rng.below(arguments.size)]])
    })

    bytes = [0, 5, 10, 15, 20, 30, 60][rng.below(7)]
    world.summaries["f{id}"] = Summary { parameters: ["T"], bytes, actions, calls }
  }

  world.roots = List.filled_by(2 + rng.below(16), _ => {
    Instance { routine: "f{rng.below(routine_count)}", arguments: ["R{rng.below(record_count)}"] }
  })

  world
}

// Returns the same World with about a third of its routines marked as hot.
pub fn World.marked(self, seed: Int) -> World {
  var rng = random.new(seed), world = copy self
  for name in @summaries.keys() { world.summaries[name].is_hot = rng.chance(0.35) }
  world
}

fn random_signature(edit rng: random.Rng) -> List<Kind> {
  List.filled_by([0, 1, 1, 2, 2, 2, 2, 3][rng.below(8)], _ => {
    if rng.chance(0.5) { Kind.record } else { Kind.all[rng.below(Kind.all.size)] }
  })
}

fn random_type(kind: Kind, record_count: Int, edit rng: random.Rng) -> Text {
  record = "R{rng.below(record_count)}"
  match kind {
    :record => record
    :pointer => "*{record}"
    :vector => "Vec<{record}>"
    :opaque => {
      choices: List<Text> = [
        "u32",
        "u64",
        "Unit",
        "Never",
        "*void",
        "*{record}",
        "Box<{record}>",
        record,
      ]
      copy choices[rng.below(choices.size)]
    }
  }
}

fn vary(usual: Int, variety: F64, edit rng: random.Rng) -> Int {
  if rng.chance(variety) { usual + 8 * (1 + rng.below(2)) } else { usual }
}

fn add_record(
  edit shapes: Map<Text, Shape>,
  i: Int,
  count: Int,
  variety: F64,
  edit rng: random.Rng,
) {
  shapes["*R{i}"] = Shape { size: 8, pointers: [0] }
  shapes["Pair{i}"] = Shape {
    size: 32,
    pointers: [],
    fields: Map.of_pairs([
      ("x", Member { type_name: "u32", offset: 0 }),
      ("y", Member { type_name: "u32", offset: vary(4, variety / 2.0, edit rng) }),
    ]),
  }

  next = Member { type_name: "*R{rng.below(count)}", offset: vary(0, variety / 2.0, edit rng) }
  tag_type = if rng.chance(variety / 2.0) { "u32" } else { "u64" }
  marker_type = if rng.chance(variety / 2.0) { "u32" } else { ["Unit", "Never"][rng.below(2)] }
  record = Shape {
    size: vary(128, variety, edit rng),
    pointers: if rng.chance(variety) { [next.offset, 120] } else { [next.offset] },
    fields: Map.of_pairs([
      ("next", next),
      ("key", Member { type_name: "u64", offset: vary(24, 2.0 * variety, edit rng) }),
      ("tag", Member { type_name: tag_type, offset: vary(48, variety, edit rng) }),
      ("marker", Member { type_name: marker_type, offset: vary(104, variety, edit rng) }),
      ("pair", Member { type_name: "Pair{i}", offset: vary(72, 2.0 * variety, edit rng) }),
    ]),
  }

  offset = vary(0, variety, edit rng)
  shapes["Box<R{i}>"] = Shape {
    size: offset + record.size,
    pointers: record.pointers.map(position => offset + position),
    fields: Map.of_pairs([("value", Member { type_name: "R{i}", offset })]),
  }

  shapes["Entry<u64, R{i}>"] = copy shapes["Box<R{i}>"]
  shapes["Vec<R{i}>"] = Shape {
    size: 32,
    pointers: [0],
    fields: Map.of_pairs([
      ("items", Member { type_name: "*R{i}", offset: 0 }),
      ("length", Member { type_name: "u64", offset: vary(8, variety, edit rng) }),
    ]),
  }

  shapes["R{i}"] = record
}

fn random_summary(scope: Scope, signatures: [List<Kind>], edit rng: random.Rng) -> Summary {
  actions = List.filled_by(rng.below(3), _ => {
    keyword = copy keywords[rng.below(keywords.size)]
    operand = if rng.chance(0.75) { scope.part(edit rng) } else { scope.operand(:opaque, edit rng) }
    (keyword, operand)
  })

  calls = List.filled_by(rng.below(3), _ => {
    callee = rng.below(signatures.size)
    ("f{callee}", signatures[callee].map(kind => scope.operand(kind, edit rng)))
  })

  parameters = copy parameter_names[..scope.kinds.size]
  Summary { parameters, bytes: 10 * rng.below(4), actions, calls }
}

// Draws an operand whose type is of this kind in every copy.
fn Scope.operand(self, kind: Kind, edit rng: random.Rng) -> Operand {
  if @kinds.find(kind) is some(at) and kind is not :record and rng.chance(0.6) {
    return Operand { name: parameter_names[at] }
  }

  record = @record(edit rng)
  match kind {
    :record => record.then(if rng.chance(0.4) { "next.*" } else { "" })
    :pointer => if rng.chance(0.5) { record.then("next") } else { record.inside("*") }
    :vector => record.inside("Vec")
    :opaque => match rng.below(6) {
      0 => Operand { name: ["u32", "Unit"][rng.below(2)] }
      1 => Operand { name: "void" }.inside("*")
      2 => @operand(:vector, edit rng).then(["", "length"][rng.below(2)])
      3 => @operand(:pointer, edit rng)
      4 => record.then("marker")
      else => @part(edit rng)
    }
  }
}

// Draws a record, or something that's in one.
fn Scope.part(self, edit rng: random.Rng) -> Operand {
  @record(edit rng).then(paths[rng.below(paths.size)])
}

// Draws a record, which a parameter leads to if one can.
fn Scope.record(self, edit rng: random.Rng) -> Operand {
  var choices = List<Operand>()
  for at, kind in @kinds {
    parameter = Operand { name: parameter_names[at] }
    match kind {
      :record => choices.push(parameter)
      :pointer => choices.push(parameter.then("*"))
      :vector => choices.push(parameter.then("items.*"))
      :opaque => {}
    }
  }

  if choices.is_empty() or rng.chance(0.05) {
    return Operand { name: "R{rng.below(@record_count)}" }
  }

  record = copy choices[rng.below(choices.size)]
  match rng.below(20) {
    0..=2 => record.inside("Box").then("value")
    3 => Operand { name: "Entry", arguments: [Operand { name: "u64" }, record], path: ["value"] }
    else => record
  }
}

fn Operand.inside(self, name: Str) -> Operand { Operand { name, arguments: [self] } }

fn Operand.then(self, path: Str) -> Operand {
  if path.is_empty() { return self }
  Operand { ..self, path: @path + path.split('.').map(step => copy step) }
}

pub fn applied(name: Str, arguments: [Text]) -> Text {
  if name == "*" { return "*{arguments[0]}" }
  if arguments.is_empty() { name } else { "{name}<{arguments.join(", ")}>" }
}

// Spells the operand with only the first `step_count` steps of its path.
pub fn Operand.spelling(self, step_count: Int) -> Text {
  applied(@name, @arguments.map(argument => argument.spelling(argument.path.size)))
    + @path[..step_count].map(step => ".{step}").join("")
}

pub fn Instance.spelling(self) -> Text { applied(@routine, @arguments) }

pub fn World.input(self) -> Text {
  var input = ""
  for root in @roots { input.add("use {root.spelling()}\n") }
  for name, summary in @summaries {
    mark = if summary.is_hot { " hot" } else { "" }
    input.add("routine {applied(name, summary.parameters)} bytes {summary.bytes}{mark}\n")
    for (keyword, operand) in summary.actions {
      input.add("{keyword} {operand.spelling(operand.path.size)}\n")
    }

    for (callee, arguments) in summary.calls {
      call = Operand { name: callee, arguments }
      input.add("calls {call.spelling(0).replace(" ", "")}\n")
    }
  }

  for name, shape in @shapes {
    pointers = shape.pointers.map(position => " {position}").join("")
    input.add("type {name} size {shape.size}{if pointers.is_empty() { "" } else { " pointers" }}")
    input.add("{pointers}\n")
    for field, member in shape.fields {
      input.add("field {field} {member.type_name} at {member.offset}\n")
    }
  }

  input
}
