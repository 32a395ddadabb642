import ./helpers { copies_of }

const layouts = """
  type u32 size 4
  type *Node size 8 pointers 0
  type *void size 8 pointers 0
  type Vec<u32> size 24 pointers 0
  type Span size 8
    field end u32 at 4
  type Node size 24 pointers 0
    field next *Node at 0
    field span Span at 16
  """

fn shown_values(copies: Copies, id: Int) -> List<Text> {
  List.filled_by(copies.fact_values(id).size, at => {
    value = copies.fact_values(id)[at]
    is_set = copies.routine(id).facts.key_at(at).kind is :pointers
    if is_set { "{copies.program.types.pointer_positions(value)}" } else { "{value}" }
  })
}

// Lists each copy with the values of its facts and its callees, or else says what's wrong.
fn listing(summaries: Str) -> Text {
  copies = copies_of("{summaries}\n{layouts}\n") catch BadInput(bad) {
    return "{bad.line}: {bad.message}"
  }

  lines = List.filled_by(copies.count(), id => {
    callees = copies.calls.successors(id).map(callee => " {copies.spelling(callee)}")
    "{copies.spelling(id)} [{shown_values(copies, id).join(", ")}]{callees.join("")}"
  })

  lines.join("; ")
}

test "only copies that are used are made, and each just once" {
  expect listing("routine f<T> bytes 1") == ""
  expect listing("routine f<T> bytes 1\nmeasures T\nuse f<Node>\nuse f<u32>\nuse f<Node>")
    == "f<Node> [24]; f<u32> [4]"
}

test "a call's types can be fields, targets, or built from others" {
  expect listing("""
    routine f<T> bytes 1
      calls g<Vec<T.span.end>, *T>
      calls f<T.next.*>
    routine g<A, B> bytes 1
      measures A
    use f<Node>
    """)
    == "f<Node> [] g<Vec<u32>, *Node> f<Node>; g<Vec<u32>, *Node> [24]"
}

test "offsets add up along a path, and start again behind a pointer" {
  expect listing("routine f<T> bytes 1\naddresses T.span.end\nuse f<Node>") == "f<Node> [20]"
  expect listing("""
    type Outer size 16 pointers 8
      field head *Node at 8
    routine f<T> bytes 1
      addresses T.head.*.span
    use f<Outer>
    """)
    == "f<Outer> [8, 8, [0], 16]"
}

test "a copy that its types don't suit is refused" {
  heading = "use f<u32>\nroutine f<T> bytes 1\n"
  expect listing("{heading}reads T.key") == "3: in f<u32>, u32 has no field key"
  expect listing("{heading}reads T.*") == "3: in f<u32>, u32 isn't a pointer"
  expect listing("{heading}copies Box<T>") == "3: in f<u32>, Box<u32> has no layout"
  expect listing("{heading}copies void") == "3: in f<u32>, void has no layout"
  expect listing("{heading}calls f<void>") == "3: in f<u32>, void has no layout"
  expect listing("{heading}use f<u33>") == "3: u33 has no layout"
}

test "a missing layout is blamed on the line that needs it, and not the first that names it" {
  heading = "use f<*void>\nroutine f<T> bytes 1\n"
  expect listing("{heading}addresses T.*\nmeasures T.*") == "4: in f<*void>, void has no layout"
  expect listing("{heading}calls f<*void>\nscans void") == "4: in f<*void>, void has no layout"
}

test "a recursion over ever larger types ends with an error" {
  expect listing("routine f<T> bytes 1\ncalls f<Vec<T>>\nuse f<u32>")
    == "2: in f<Vec<u32>>, Vec<Vec<u32>> has no layout"
}
