// Rule 5, on damaged and drawn input. The plain reader says which inputs have mistakes, and where.
import random
import ./helpers { report_of }
import ./model
import ./program { Program }
import ./reader
import ./syntax { BadInput }
import ./worlds { Member, Shape, World }

// Returns the message, or none if the input was rightly accepted and got the right report.
fn check(input: [u8]) -> Text? {
  reading = reader.read_input(input)
  report = report_of(input) catch BadInput(bad) {
    expect reading.faults.has(bad.line)
    return bad.message
  }

  expect reading.faults.is_empty()
  expect Program.parse(input).routines.map(routine => routine.is_hot)
    == reading.world.summaries.map((_, summary) => summary.is_hot)
  expect report == model.expected_report(reading.world, false)
  none
}

fn pick(choices: [Str], edit rng: random.Rng) -> Text { copy choices[rng.below(choices.size)] }

const odd_words =
  "0 1 7 200 9223372036854775807 9223372036854775808 -1 void *void T T.* é < > , . * #"

// Changes one line, or one of its words.
fn damage_line(input: Str, edit rng: random.Rng) -> Text {
  var lines = input.lines().map(line => copy line)

  // Most lines are layouts, and they come last.
  at = rng.below(1 + rng.below(lines.size))
  other = copy lines[rng.below(lines.size)]
  match rng.below(8) {
    0 => _ = lines.remove(at)
    1 => lines.insert(at, other)
    2 => lines.swap(at, rng.below(lines.size))
    else => {
      var words = lines[at].split(' ').map(word => copy word)
      position = rng.below(words.size)

      // The same word of a similar line often makes sense here too.
      similar = lines.filter(line => line.starts_with(words[0]))
      words[position] = if rng.chance(0.7) {
        similar[rng.below(similar.size)].split(' ').get(position) else ""
      } else {
        pick(odd_words.words().list(), edit rng)
      }

      lines[at] = words.join(" ")
    }
  }

  lines.join("\n") + "\n"
}

fn damage_byte(input: Str, edit rng: random.Rng) -> List<u8> {
  var bytes = copy input.bytes
  at = rng.below(1 + rng.below(bytes.size))
  match rng.below(4) {
    0 => bytes.truncate(at)
    1 => _ = bytes.remove(at)
    2 => bytes.insert(at, " \t\r\n<>,.*#0"[rng.below(11)])
    else => bytes[at] = u8(rng.below(256))
  }

  bytes
}

fn damaged_input(seed: Int) -> List<u8> { damage(World.from_seed(seed), seed) }

fn damage(world: World, seed: Int) -> List<u8> {
  var rng = random.new(seed), input = world.input()
  if rng.chance(0.3) { return damage_byte(input, edit rng) }
  for _ in 0..=rng.below(2) { input = damage_line(input, edit rng) }
  input.into_bytes()
}

// Draws well-formed lines from so few words that they often fit together, and often clash.
fn drawn_input(seed: Int) -> Text {
  var rng = random.new(seed), input = ""
  names = ["A", "B", "*A", "*void", "V<A>"]
  for name in names {
    if rng.chance(0.1) { continue }
    size = pick(["8", "8", "8", "8", "16", "0", "9223372036854775807"], edit rng)
    input.add("type {name} size {size}{if rng.chance(0.1) { " pointers 0" } else { "" }}\n")
    if name.starts_with("*") or rng.chance(0.3) { continue }
    offset = pick(["0", "0", "0", "0", "0", "8"], edit rng)
    input.add("field a {pick(names, edit rng)} at {offset}\n")
  }

  operands = "T T T T.a T.a T.* T.a.* T.a.a *T V<T> V<T>.a A B.a void *void C".words().list()
  for routine in ["f", "g"] {
    input.add("routine {routine}<T> bytes {rng.below(3)}\n")
    for _ in 0..rng.below(4) {
      operand = pick(operands, edit rng)
      keyword = pick(["calls", "calls", "reads", "addresses", "measures", "scans"], edit rng)
      callee = pick(["f", "g"], edit rng)
      input.add(
        if keyword == "calls" { "calls {callee}<{operand}>\n" } else { "{keyword} {operand}\n" }
      )
    }
  }

  for _ in 0..=rng.below(3) { input.add("use f<{pick(names, edit rng)}>\n") }
  input
}

// Draws small unions, whose fields are pointers, numbers and earlier unions. Each lists the
// pointers of its fields, and may list others.
fn drawn_unions(seed: Int) -> World {
  var rng = random.new(seed), world = World {}
  for name in ["*A", "*B", "V<*A>", "Word"] {
    size = rng.below(4)
    pointers: List<Int> = if size > 0 and rng.chance(0.4) { [rng.below(size)] } else { [] }
    world.shapes[name] = Shape { size, pointers }
  }

  for i in 0..=rng.below(3) {
    var union = Shape { size: 6 + i, pointers: [] }
    var listed = Set.of(List.filled_by(rng.below(3), _ => rng.below(union.size)))
    for field in 0..rng.below(5) {
      type_name = copy world.shapes.key_at(rng.below(world.shapes.size))
      inner = world.shapes[type_name]
      offset = rng.below(union.size - inner.size + 1)
      listed.extend(inner.pointers.map(position => offset + position))
      union.fields["f{field}"] = Member { type_name, offset }
    }

    union.pointers = listed.keys().sorted()
    world.shapes["U{i}"] = union
  }

  world
}

test "unions of pointers and numbers are refused just when the plain reader finds a fault" {
  refused_count = List
    .filled_by(3000, seed => check(drawn_unions(seed).input()))
    .count(message => message is not none)
  expect 300 <= refused_count <= 2700
}

// This doesn't ask the plain reader. A record's `next` is a pointer, which the record lists.
test "no report is given for a program whose pointer type forgot its pointer" (seed: u32) {
  var world = if each(false, true) { World.with_near_matches(seed) } else { World.from_seed(seed) }
  forgetful = copy world.shapes["R0"].fields["next"].type_name
  world.shapes[forgetful].pointers.clear()
  input = world.input()
  expect Program.parse(input) fails BadInput { line, message }
    and input.lines()[line - 1].contains(" {forgetful} at ")
    and message.contains(forgetful)
}

test "a damaged program is refused at a line that's at fault, or is reported on" (seed: u32) {
  _ = check(damaged_input(seed))
}

test "a damaged program with hot routines is rightly refused or reported on" (
  seed: u32,
  marks: u32,
) {
  _ = check(damage(World.from_seed(seed).marked(marks), seed))
}

test "a program drawn from a few words is rightly refused or reported on" (seed: u32) {
  _ = check(drawn_input(seed))
}

test "any bytes are rightly refused or reported on" (input: List<u8>) {
  _ = check(concat([input, each("", "\n")]))
}

expect check("\u{feff}") is none

test "thousands of damaged and drawn programs, with every kind of mistake, are rightly judged" {
  set_time_limit(120s)
  var outcomes = List<Text>()
  for seed in 0..3000 {
    outcomes.push(check(damaged_input(seed)) else "accepted")
    outcomes.push(check(drawn_input(seed)) else "accepted")
  }

  expect outcomes.count(outcome => outcome == "accepted") >= 500
  kinds = [
    "cut short",
    "isn't UTF-8",
    "isn't a keyword",
    "isn't a number",
    "expected the end",
    "belongs below a `type`",
    "belongs below a `routine`",
    "already has a layout",
    "already has a field",
    "already has a summary",
    "has no summary",
    "has no layout",
    "has no field",
    "isn't a pointer",
    "is outside",
    "ends outside",
    "doesn't list",
    "lists none",
    "contain itself",
    " takes ",
  ]
  expect kinds.filter(kind => not outcomes.any(outcome => outcome.contains(kind))).is_empty()
}

// This doesn't ask the plain reader, which could share a mistake about where a line ends.
test "comments and line endings never change a report" (seed: u32) {
  var rng = random.new(seed), input = "", has_odd_ending = false
  world = World.from_seed(seed)
  for line in world.input().lines() {
    is_odd = rng.chance(0.02)
    has_odd_ending = has_odd_ending or is_odd
    input.add(line + pick(["", "#", "  # reads T ", " # é\t# use f"], edit rng))
    input.add(pick(if is_odd { ["\r", "\r\r", "\r\t"] } else { ["\n", "\r\n", "\n\n"] }, edit rng))
  }

  report = report_of(input) catch BadInput(_) {
    expect has_odd_ending
    return
  }

  expect report == model.expected_report(world, false)
}

// This doesn't ask the plain reader. What's left may have other mistakes, but the cut is what the
// user has to hear of.
test "input that stops anywhere inside a line is refused at that line" (seed: u32) {
  var rng = random.new(seed), input = pick(["", "\u{feff}"], edit rng)
  start = input.size
  for line in World.from_seed(seed).input().lines() {
    input.add(line + pick(["\n", "\r\n", " # é\n", "\n  \n", "\n\r\n"], edit rng))
  }

  for _ in 0..20 {
    kept = input.bytes[..start + 1 + rng.below(input.size - start)]
    if kept.last() == '\n' { continue }
    last_line = kept.count(byte => byte == '\n') + 1
    expect Program.parse(kept) fails BadInput { line, message }
      and line == last_line
      and message.contains("cut short")
  }
}
