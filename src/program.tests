import ./syntax { BadInput }

fn problem(input: [u8]) -> Text {
  _ = Program.parse(input) catch BadInput(bad) { return "{bad.line}: {bad.message}" }
  "accepted"
}

fn id_of(edit types: Types, text: Str) -> TypeId {
  var line = Line.new(1, text)
  types.mention(line.term(), line)
}

test "layouts come in any order, and their fields may overlap" {
  program = Program.parse("""
    type Node size 24 pointers 16 0 16  # in any order
      field next *Node at 16
      field address u64 at 16

    type Twin size 32 pointers 0 16\r
    type *Node size 8 pointers 0
    type u64 size 8
    """)
  var types = copy program.types
  node = id_of(edit types, "Node")
  layout = types.layout(node) else panic("Node has a layout")
  expect layout.size == 24 and types.pointer_positions(layout.pointers) == [0, 16]
  expect types.layout(id_of(edit types, "Twin"))?.pointers == layout.pointers

  next = types.field(node, types.add_name("next")) else panic("Node has this field")
  expect next.offset == 16 and types.spelling(next.type_id) == "*Node"
}

test "a layout that contradicts itself is refused" {
  expect problem("type A size 1\ntype A size 1") == "2: A already has a layout"
  expect problem("type A size 8 pointers 8") == "1: the pointer at 8 is outside A"
  expect problem("type A size 8\nfield x B at 0") == "2: B has no layout"
  expect problem("type A size 8\nfield x B at 4\ntype B size 4") == "accepted"
  expect problem("type A size 8\nfield x B at 5\ntype B size 4") == "2: the field ends outside A"
  expect problem("type A size 8\nfield x A at 9223372036854775807") == "2: the field ends outside A"
  expect problem("type A size 0\nfield x A at 0\nfield x A at 0") == "3: A already has a field x"
  expect problem("type A size 16 pointers 0\nfield x *A at 8\ntype *A size 8 pointers 0")
    == "2: the field puts a pointer at 8, which A doesn't list"
}

test "a line that can't be read is refused" {
  expect problem("\ntypo A size 1") == "2: `typo` isn't a keyword"
  expect problem("field x A at 0") == "1: `field` belongs below a `type`"
  expect problem("type A 8") == "1: expected `size`"
  expect problem("type A size 8 pointers") == "1: expected a number"
  expect problem("type A.x size 8") == "1: only a routine's summary can name a field"
  expect problem("type A size 8\nfield x A at 0 0") == "2: expected the end of the line"
  expect problem(['\n', 0xff]) == "2: this isn't UTF-8"
}
