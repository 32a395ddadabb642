import tasks
import ./syntax { BadInput }

// Ends the last of these lines, and reads them.
fn problem(lines: [u8]) -> Text {
  input = concat([lines, "\n"])
  _ = Program.parse(input) catch BadInput(bad) { return "{bad.line}: {bad.message}" }
  "accepted"
}

fn id_of(edit types: Types, text: Str) -> TypeId {
  var line = Line.new(1, text)
  types.mention(line.term(), line)
}

test "layouts come in any order, and their fields may overlap" {
  program = Program.parse("""
    type Node size 24 pointers 16 0 16  # in any order
      field next *Node at 16
      field address u64 at 16

    type Twin size 32 pointers 0 16\r
    type *Node size 8 pointers 0
    type u64 size 8

    """)
  var types = copy program.types
  node = id_of(edit types, "Node")
  layout = types.layout(node) else panic("Node has a layout")
  expect layout.size == 24 and types.pointer_positions(layout.pointers) == [0, 16]
  expect types.layout(id_of(edit types, "Twin"))?.pointers == layout.pointers

  next = types.field(node, types.add_name("next")) else panic("Node has this field")
  expect next.offset == 16 and types.spelling(next.type_id) == "*Node"
}

test "a layout that contradicts itself is refused" {
  expect problem("type A size 1\ntype A size 1") == "2: A already has a layout"
  expect problem("type A size 8 pointers 8") == "1: the pointer at 8 is outside A"
  expect problem("type A size 8\nfield x B at 0") == "2: B has no layout"
  expect problem("type A size 8\nfield x B at 4\ntype B size 4") == "accepted"
  expect problem("type A size 8\nfield x B at 5\ntype B size 4") == "2: the field ends outside A"
  expect problem("type A size 8\nfield x A at 9223372036854775807") == "2: the field ends outside A"
  expect problem("type A size 0\nfield x A at 0\nfield x A at 0") == "3: A already has a field x"
  expect problem("type A size 16 pointers 0\nfield x *A at 8\ntype *A size 8 pointers 0")
    == "2: the field puts a pointer at 8, which A doesn't list"
}

test "a pointer at any byte of a pointer field has to come from a field's type" {
  slice = "type Slice size 32 pointers"
  rest = "field len u64 at 0\nfield items *Item at 8\ntype *Item size 16\ntype u64 size 8"
  at = each(8, 16, 23)
  expect problem("{slice} {at}\n{rest}")
    == "3: Slice lists a pointer at {at}, but the field's type *Item lists none"
  expect problem("{slice} 0 7 24\n{rest}") == "accepted"
}

test "a union's other member only accounts for the pointers that it puts there" {
  start = "type *Raw size 16\ntype Box size 8 pointers 4\ntype U size 16 pointers 4 12\n"
  fields = "field raw *Raw at 0\nfield low Box at 0"
  expect problem("{start}{fields}")
    == "4: U lists a pointer at 12, but the field's type *Raw lists none"
  expect problem("{start}{fields}\nfield high Box at 8") == "accepted"
}

test "a type can't contain itself, except behind a pointer" {
  size = each(0, 8)
  (a, b, c) = ("type A size {size}\n", "type B size {size}\n", "type C size {size}\n")
  expect problem("{a}field a A at 0") == "2: the field makes A contain itself"
  expect problem("{a}field b B at 0\n{b}field a A at 0") == "2: the field makes A contain itself"

  // A only holds the types that are at fault.
  expect problem("{a}field b B at 0\n{b}field c C at 0\n{c}field b B at 0")
    == "4: the field makes B contain itself"
  expect problem("{a}field b B at 0\nfield c C at 0\n{b}field c C at 0\n{c}") == "accepted"
  expect problem("{a}field a *A at 0\ntype *A size {size}") == "accepted"
}

test "of several mistakes in fields, each kind is found in its own turn" {
  start = "type *Raw size 8\ntype *Box size 8 pointers 0\n"
  stray = "type Stray size 8 pointers 0\nfield raw *Raw at 0\n"
  cycle = "type Cycle size 8\nfield own Cycle at 0\n"
  unlisted = "type Unlisted size 8\nfield box *Box at 0\n"
  outside = "type Outside size 8\nfield box *Box at 1\n"
  expect problem(start + stray + cycle) == "6: the field makes Cycle contain itself"
  expect problem(start + stray + cycle + unlisted + outside)
    == "8: the field puts a pointer at 0, which Unlisted doesn't list"
  expect problem(start + stray + cycle + outside + unlisted) == "8: the field ends outside Outside"
}

test "a byte-order mark is skipped" {
  expect problem(concat([[0xef, 0xbb, 0xbf], "type A size 1"])) == "accepted"
}

test "a carriage return alone doesn't end a line, and can't hide one in a comment" {
  message = "a line has to end with LF or CR LF, and not with CR alone"
  expect problem("\nroutine f<T> bytes 1  # swap\rcopies T") == "2: {message}"
  expect problem("# layouts\rtype A size 1\r") == "1: {message}"
  expect problem("type A size 1\rtype B size 1") == "1: {message}"
  expect problem("type A size 1  # a byte\r\r\n\rtype B size 1\r") == "accepted"
}

test "a line that can't be read is refused" {
  expect problem("\ntypo A size 1") == "2: `typo` isn't a keyword"
  expect problem("field x A at 0") == "1: `field` belongs below a `type`"
  expect problem("type A 8") == "1: expected `size`"
  expect problem("type A size 8 pointers") == "1: expected a number"
  expect problem("type A.x size 8") == "1: only a routine's summary can name a field"
  expect problem("type A size 8\nfield x A at 0 0") == "2: expected the end of the line"
  expect problem(['\n', 0xff]) == "2: this isn't UTF-8"
}

test "the deepest type that can have a layout can be passed to a routine" {
  deepest = "*".repeat(999) + "A"
  start = "type {deepest} size 8\nroutine f<T> bytes 1\n"
  expect problem("{start}{each("use", "calls")} f<{deepest}>") == "accepted"
}

// Wraps a name until it's `depth` deep, in the ways that `wrappers` picks in turn.
fn nested_type(innermost: Str, depth: Int, wrappers: [u8; 4]) -> Text {
  var before = List<Text>(), after = ""
  for level in 1..depth {
    (opening, closing) =
      [("*", ""), ("Vec<", ">"), ("Map<", ", A>"), ("Map<A, ", ">")][wrappers[level % 4] % 4]
    before.push(opening)
    after.add(closing)
  }

  before.reversed().join("") + innermost + after
}

// Makes an input for each kind of line that can name a type.
fn inputs_naming(name: Str) -> List<Text> {
  lines: List<Text> = [
    "type {name} size 8",
    "type B size 8\nfield x {name} at 0\ntype {name} size 8",
    "use f<A, {name}>",
    "calls f<{name}, T>",
    "reads {name}.x",
  ]

  lines.map(line => "routine f<T, U> bytes 1\n{line}")
}

test "a type can nest just as deep on every line that can name one" (wrappers: [u8; 4]) {
  for input in inputs_naming(nested_type("A", 1000, wrappers)) {
    expect problem(input) == "accepted"
  }

  for input in inputs_naming(nested_type("A", 1001, wrappers)) {
    expect problem(input).ends_with(": types can nest only 1000 deep")
  }
}

fn problem_within(max_bytes: Int, input: Str) -> Text {
  tasks.isolated(limits: tasks.Limits { memory: max_bytes }, () => problem(input))
}

test "a long name inside a deep type doesn't fill memory" {
  input = "type {"*".repeat(999)}{"N".repeat(100_000)} size 8"
  expect problem_within(10_000_000, input) == "accepted"
}

test "reading takes memory in proportion to the input" (
  depth: u16,
  length: u16,
  wrappers: [u8; 4],
) {
  name = nested_type("N".repeat(1 + Int(length)), 1 + Int(depth % 1000), wrappers)
  for input in inputs_naming(name) {
    expect problem_within(2_000_000 + 10 * input.size, input) == "accepted"
  }
}

// Lists the facts of a routine f<T> that has this summary.
fn facts_of(summary: Str) -> Text {
  program = Program.parse("routine f<T> bytes 1\n{summary}\n")
  routine = program.routines[0]
  routine.facts
    .map((fact, _) => "{fact.kind.name} {routine.spell(fact.place, program.types)}")
    .join(", ")
}

test "each action uses the facts that it needs, and no others" {
  expect facts_of("copies T") == "size T, pointers T"
  expect facts_of("{each("copies", "reads")} T.a.b") == "offset T.a.b, size T.a.b, pointers T.a.b"
  expect facts_of("addresses T.a") == "offset T.a"
  expect facts_of("measures T.p.*.a") == "size T.p.*.a"
  expect facts_of("scans Pair<T.a, *u8>.b") == "pointers Pair<T.a, *u8>.b"
  expect facts_of("addresses T\ncalls f<T.p.*>") == ""
}

test "finding what's behind a pointer reads the pointer" {
  expect facts_of("addresses T.p.*.a") == "offset T.p, size T.p, pointers T.p, offset T.p.*.a"
  expect facts_of("copies T.*") == "size T, pointers T, size T.*, pointers T.*"
}

test "a fact or a call that's repeated counts once" {
  expect facts_of("measures T\ncopies T") == "size T, pointers T"
  program = Program.parse("routine f<T> bytes 1\ncalls g<T>\ncalls g<T>\nroutine g<U> bytes 1\n")
  expect program.routines[0].calls.keys() == [routine.Call { callee: 1, arguments: [0] }]
  expect program.routines[0].calls.values() == [2]
}

test "a summary or a use that makes no sense is refused" {
  expect problem("routine f bytes 1\nroutine f<T> bytes 1") == "2: f already has a summary"
  expect problem("routine f<T, T> bytes 1") == "1: there are two parameters named T"
  expect problem("routine f<*T> bytes 1") == "1: a parameter has to be a plain name"
  expect problem("routine *f bytes 1") == "1: expected a routine's name and parameters"
  expect problem("routine f<T>") == "1: expected `bytes`"
  expect problem("routine f<T> bytes 1 2") == "1: expected the end of the line"
  expect problem("routine f<T> bytes 1\ncopies T<u8>") == "2: the parameter T has arguments"
  expect problem("routine f<T> bytes 1\ncalls g<T>") == "2: g has no summary"
  expect problem("routine f<T> bytes 1\ncalls f<T, T>") == "2: f takes 1 type, not 2"
  expect problem("routine f bytes 1\nuse f.x") == "2: a routine has no fields"
  expect problem("routine f bytes 1\nuse f\nreads A") == "3: `reads` belongs below a `routine`"
}

fn is_hot(lines: Str) -> Bool { Program.parse("{lines}\n").routines[0].is_hot }

test "a routine's line may end with `hot`" {
  expect is_hot("routine f<T> bytes 1{each(" ", "\t ")}hot{each("", " ", "\r\n", "#", "  # loop")}")
  expect not is_hot("routine f<T> bytes 1{each("", " # hot", "#hot", "\nroutine g bytes 1 hot")}")
}

test "`hot` marks nothing as a name" {
  expect not is_hot("routine hot<hot> bytes 1\nreads hot.hot\ncalls hot<hot>")
  expect is_hot("routine hot bytes 1 hot")
  expect problem("type hot size 8\nfield hot u8 at 0\ntype u8 size 1") == "accepted"
}

test "any other word after a routine's size is refused, and so is `hot` anywhere else" {
  ending =
    each("cold", "Hot", "ho", "hotter", "hoté", "hot hot", "hot 1", "hot,", "hot.x", "hot<T>")
  expect problem("\nroutine f<T> bytes 1 {ending}") == "2: expected the end of the line"
  expect problem("routine f bytes 1\n{each("type A size 1", "use f", "calls f")} hot") != "accepted"
  expect problem("routine f hot bytes 1") == "1: expected `bytes`"
  expect problem("routine f bytes 1hot") == "1: `1hot` isn't a number from 0 to 2^63 - 1"
  expect problem("routine f bytes 1\nhot") == "2: `hot` isn't a keyword"
}
