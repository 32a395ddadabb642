// These tests run the real main on a simulated machine.
import server/scenarios { CommandResult, run_command, start_command }

const lists: Str = embed "../examples/lists.layout"
const lists_report: Str = embed "../examples/lists.report"
const lists_plan: Str = embed "../examples/lists.plan"
const lists_map: Str = embed "../examples/lists.map"

// Here `hot` is the name of a type, a field and a routine, and the mark of another routine.
const named = """
  type u64 size 8
  type A size 32
    field key u64 at 0
    field hot u64 at 24
  type B size 32
    field key u64 at 8
    field hot u64 at 24
  type C size 32
    field key u64 at 16
    field hot u64 at 24
  type hot size 32
    field key u64 at 0
    field hot u64 at 24
  routine scan<T> bytes 500 hot
    reads T.key
  routine hot<T> bytes 100
    reads T.key
    reads T.hot
  use scan<A>
  use scan<B>
  use scan<C>
  use scan<hot>
  use hot<A>
  use hot<B>
  use hot<C>
  use hot<hot>

  """

fn with_tool(scene: fn()) {
  scenarios.run(main, autostart: false, files: [("lists", lists)], scene)
}

fn lists_with_hot_find() -> Text { lists.replace("find<T> bytes 200", "find<T> bytes 200 hot") }

test "the example's report, from a file or from standard input" with scenarios {
  with_tool(() => {
    expect run_command("report lists") == CommandResult { stdout: lists_report }
    expect run_command("report -", input: lists) == CommandResult { stdout: lists_report }
  })
}

test "--all-pairs also compares bodies that aren't neighbors" with scenarios {
  line = "  1 and 3 differ: the size of T.key is 8 in matches<User> but 4 in matches<Tag>\n"
  with_tool(() => {
    expect run_command("report lists --all-pairs").stdout.contains(line)
  })
}

test "why compares any two copies" with scenarios {
  with_tool(() => {
    expect run_command("why lists find<User> find<File>")
      == CommandResult { stdout: "find<User> and find<File> share a body\n" }
    expect run_command("why lists find<Tag> find<File>").stdout == """
      find<Tag> and find<File> can't share a body:
        line 29 calls matches<Tag> and matches<File>
        the size of T.key is 4 in matches<Tag> but 8 in matches<File>

      """
    expect run_command("why lists find<Job> swap<Job>").stdout.ends_with("different routines\n")
    expect run_command("why lists swap<Job> swap<Tag>")
      == CommandResult { exit_code: 2, stderr: "share-code: the program has no copy swap<Tag>\n" }
  })
}

test "the example's plan, from a file or from standard input" with scenarios {
  with_tool(() => {
    expect run_command("plan lists") == CommandResult { stdout: lists_plan }
    expect run_command("plan -", input: lists) == CommandResult { stdout: lists_plan }
  })
}

test "--map prints only a line for each copy" with scenarios {
  with_tool(() => {
    expect run_command("plan lists --map") == CommandResult { stdout: lists_map }
    expect run_command("plan lists --map --stub 65").stdout.contains("\nfind<Job>\tfind<Job>\t-\n")
    expect run_command("plan - --map", input: "") == CommandResult {}
  })
}

test "--stub takes a whole number from 0 to 2^63 - 1" with scenarios {
  unchanged = "total: 8 bodies to 8, 0 bytes saved (960 before, 960 after)\n"
  with_tool(() => {
    expect run_command("plan lists --stub 0").stdout.ends_with("(960 before, 700 after)\n")
    for size in ["65", "9223372036854775807"] {
      expect run_command("plan lists --stub {size}") == CommandResult { stdout: unchanged }
    }

    for size in ["ten", "-1", "1.5", "1e3", "0x10", "1_0", "9223372036854775808", ""] {
      refused = run_command("plan lists --stub {size}")
      expect refused.exit_code == 2 and refused.stdout == ""
    }
  })
}

test "report and why still show a hot routine's near matches" with scenarios {
  with_tool(() => {
    expect run_command("report -", input: lists_with_hot_find())
      == CommandResult { stdout: lists_report }
    expect run_command("why - scan<A> scan<B>", input: named).stdout == """
      scan<A> and scan<B> can't share a body:
        the offset of T.key is 0 in scan<A> but 8 in scan<B>
        near match: pass that offset to unite them

      """
  })
}

test "a plan leaves a hot routine alone, but not the routine that it calls" with scenarios {
  with_tool(() => {
    expect run_command("plan -", input: lists_with_hot_find()).stdout == """
      matches: 3 bodies to 2, 40 bytes saved
        pass the offset of T.key in matches
          8: matches<User> = matches<File>
          16: matches<Job>

      total: 8 bodies to 7, 40 bytes saved (960 before, 920 after)

      """
    expect run_command("plan - --map", input: lists_with_hot_find()).stdout == """
      find<User>\tfind<User>\t-
      find<File>\tfind<User>\t-
      find<Job>\tfind<Job>\t-
      find<Tag>\tfind<Tag>\t-
      swap<User>\tswap<User>\t-
      swap<File>\tswap<File>\t-
      swap<Job>\tswap<File>\t-
      matches<User>\tmatches<User>\t8
      matches<File>\tmatches<User>\t8
      matches<Job>\tmatches<User>\t16
      matches<Tag>\tmatches<Tag>\t-

      """
  })
}

test "a hot routine's callee has to pay for its own stubs" with scenarios {
  input = named.cut_text("routine").0 + """
    routine probe<T> bytes 300 hot  # the inner loop
      calls key<T>
    routine key<T> bytes 15
      reads T.key
    use probe<A>
    use probe<B>

    """
  with_tool(() => {
    expect run_command("plan -", input: input)
      == CommandResult { stdout: "total: 4 bodies to 4, 0 bytes saved (630 before, 630 after)\n" }
  })
}

test "a routine that's only named hot is given an argument" with scenarios {
  with_tool(() => {
    expect run_command("plan - --stub 0", input: named).stdout == """
      hot: 3 bodies to 1, 200 bytes saved
        pass the offset of T.key in hot
          0: hot<A> = hot<hot>
          8: hot<B>
          16: hot<C>

      total: 6 bodies to 4, 200 bytes saved (1800 before, 1600 after)

      """
  })
}

test "a wrong mark is refused with its line" with scenarios {
  (start, end) = ("type A size 8\n", "\n  copies T\nuse f<A>\n")
  message = "expected the end of the line\n"
  with_tool(() => {
    expect run_command("plan -", input: "{start}routine f<T> bytes 60 cold{end}")
      == CommandResult { exit_code: 1, stderr: "share-code: line 2: {message}" }
    expect run_command("report -", input: "{start}\nroutine f<T> bytes 60 hot hot{end}")
      == CommandResult { exit_code: 1, stderr: "share-code: line 3: {message}" }
  })
}

// Without its last two bytes, B's key is where A's is.
const far_key = """
  type u64 size 8
  routine get<T> bytes 50
    reads T.key
  use get<A>
  use get<B>
  type A size 256
    field key u64 at 16
  type B size 256
    field key u64 at 160

  """

test "every command refuses input that stops in the middle of a line" with scenarios {
  command = each("report -", "why - get<A> get<B>", "plan -", "plan - --map")
  message = "the line end is missing, so the input may be cut short\n"
  with_tool(() => {
    expect run_command(command, input: far_key.trim_suffix("0\n"))
      == CommandResult { exit_code: 1, stderr: "share-code: line 9: {message}" }
    for last in ["  ", "# the end", "\r"] {
      expect run_command(command, input: far_key + last)
        == CommandResult { exit_code: 1, stderr: "share-code: line 10: {message}" }
    }
  })
}

test "input that's refused when it's cut short is read when it's whole" with scenarios {
  with_tool(() => {
    expect run_command("report -", input: far_key).stdout == """
      get: 2 copies in 2 bodies, 0 bytes saved
        body 1: get<A>
        body 2: get<B>
        1 and 2 differ: the offset of T.key is 16 in get<A> but 160 in get<B>
        near match of 1, 2: pass the offset of T.key in get (16, 160) to save up to 50 bytes

      total: 2 copies in 2 bodies, 0 bytes saved (100 before, 100 after)

      """
  })
}

test "every command refuses a pointer type that leaves out its holder's pointer" with scenarios {
  command = each("report -", "why - move<Node> move<Count>", "plan -", "plan - --map")
  input = """
    type u64 size 8
    type *Node size 8
    type Node size 16 pointers 8
      field next *Node at 8
    type Count size 16
      field next u64 at 8
    routine move<T> bytes 50
      copies T.next
    use move<Node>
    use move<Count>

    """
  message = "Node lists a pointer at 8, but the field's type *Node lists none\n"
  with_tool(() => {
    expect run_command(command, input: input)
      == CommandResult { exit_code: 1, stderr: "share-code: line 4: {message}" }
  })
}

test "a pointer that neither layout lists, or that another field puts there, is read"
    with scenarios {
  input = """
    type u64 size 8
    type *Raw size 8
    type *Node size 8 pointers 0
    type Count size 16
      field next u64 at 8
    type Handle size 16 pointers 0
      field next *Raw at 8
    type Either size 16 pointers 8
      field next *Raw at 8
      field node *Node at 8
    type Node size 16 pointers 8
      field next *Node at 8
    routine move<T> bytes 50
      copies T.next
    use move<Count>
    use move<Handle>
    use move<Either>
    use move<Node>

    """
  with_tool(() => {
    expect run_command("report -", input: input).stdout == """
      move: 4 copies in 2 bodies, 100 bytes saved
        body 1: move<Count> = move<Handle> = move<Either>
        body 2: move<Node>
        1 and 2 differ: T.next has a pointer at 0 in move<Node> but not in move<Count>

      total: 4 copies in 2 bodies, 100 bytes saved (200 before, 100 after)

      """
  })
}

test "addresses, measures and scans each keep different copies apart" with scenarios {
  input = """
    type u32 size 4
    type u64 size 8
    type *void size 8 pointers 0
    type A size 16
      field v u64 at 0
    type B size 16 pointers 0
      field v *void at 0
    type C size 16
      field v u32 at 8
    routine place<T> bytes 10
      addresses T.v
    routine width<T> bytes 20
      measures T.v
    routine trace<T> bytes 30
      scans T.v
    routine all<T> bytes 40
      calls place<T>
      calls width<T>
      calls trace<T>
    use all<A>
    use all<B>
    use all<C>

    """
  with_tool(() => {
    expect run_command("report - --all-pairs", input: input).stdout == """
      trace: 3 copies in 2 bodies, 30 bytes saved
        body 1: trace<A> = trace<C>
        body 2: trace<B>
        1 and 2 differ: T.v has a pointer at 0 in trace<B> but not in trace<A>

      width: 3 copies in 2 bodies, 20 bytes saved
        body 1: width<A> = width<B>
        body 2: width<C>
        1 and 2 differ: the size of T.v is 8 in width<A> but 4 in width<C>

      place: 3 copies in 2 bodies, 10 bytes saved
        body 1: place<A> = place<B>
        body 2: place<C>
        1 and 2 differ: the offset of T.v is 0 in place<A> but 8 in place<C>
        near match of 1, 2: pass the offset of T.v in place (0, 8) to save up to 10 bytes

      all: 3 copies in 3 bodies, 0 bytes saved
        body 1: all<A>
        body 2: all<B>
        body 3: all<C>
        1 and 2 differ 1 call down: T.v has a pointer at 0 in trace<B> but not in trace<A>
        1 and 3 differ 1 call down: the offset of T.v is 0 in place<A> but 8 in place<C>
        2 and 3 differ 1 call down: the offset of T.v is 0 in place<B> but 8 in place<C>

      total: 12 copies in 9 bodies, 60 bytes saved (300 before, 240 after)

      """
  })
}

test "why lists each call on the way to an inner record's offset" with scenarios {
  input = """
    type u64 size 8
    type Span size 16
      field lo u64 at 0
      field hi u64 at 8
    type A size 32
      field span Span at 0
    type B size 32
      field span Span at 16
    routine sort<T> bytes 200
      calls less<T>
    routine less<T> bytes 50
      calls length<T>
    routine length<T> bytes 20
      reads T.span.lo
      reads T.span.hi
    use sort<A>
    use sort<B>

    """
  with_tool(() => {
    expect run_command("why - sort<B> sort<A>", input: input).stdout == """
      sort<B> and sort<A> can't share a body:
        line 10 calls less<B> and less<A>
        line 12 calls length<B> and length<A>
        the offset of T.span.lo is 16 in length<B> but 0 in length<A>
        near match: pass that offset and find the others from it to unite them

      """
    expect run_command("why - sort<A> sort<Span>", input: input)
      == CommandResult { exit_code: 2, stderr: "share-code: the program has no copy sort<Span>\n" }
  })
}

test "why takes lines that end with CR LF, and a copy's name with spaces in it" with scenarios {
  input = """
    type u64 size 8
    type *Ring size 8 pointers 0
    type *Even size 8 pointers 0
    type *Odd size 8 pointers 0
    type Ring size 16 pointers 0
      field next *Ring at 0
      field key u64 at 8
    type Even size 32 pointers 0 24
      field next *Odd at 0
      field key u64 at 8
      field owner *Ring at 24
    type Odd size 24 pointers 0
      field next *Even at 0
      field key u64 at 8
    routine walk<T> bytes 80
      reads T.next.*.key
      calls walk<T.next.*>
    use walk<Ring>
    use walk<Even>

    """
  with_tool(() => {
    expect run_command("why - walk<Ring> 'walk< Odd >'", input: input.replace("\n", "\r\n"))
      == CommandResult { stdout: "walk<Ring> and walk<Odd> share a body\n" }
  })
}

test "a plan joins the callers that reach one body of a hot routine" with scenarios {
  input = """
    type u64 size 8
    type A size 32
      field key u64 at 0
      field len u64 at 16
    type B size 32
      field key u64 at 8
      field len u64 at 16
    type C size 32
      field key u64 at 0
      field len u64 at 24
    routine find<T> bytes 200
      reads T.len
      calls hash<T>
    routine hash<T> bytes 60 hot
      reads T.key
    use find<A>
    use find<B>
    use find<C>

    """
  with_tool(() => {
    expect run_command("plan -", input: input).stdout == """
      find: 3 bodies to 2, 180 bytes saved
        pass the offset of T.len in find
          16: find<A>
          24: find<C>

      total: 5 bodies to 4, 180 bytes saved (720 before, 540 after)

      """
  })
}

test "a grid of offsets is planned a near match at a time, which can leave bodies alone"
    with scenarios {
  var input = "type u64 size 8\nroutine get<T> bytes 100\nreads T.x\nreads T.y\n"
  for i in 0..9 {
    input.add("type S{i} size 64\nfield x u64 at {8 * (i % 3)}\n")
    input.add("field y u64 at {32 + 8 * (i / 3)}\nuse get<S{i}>\n")
  }

  with_tool(() => {
    expect run_command("plan - --map", input: input).stdout == """
      get<S0>\tget<S0>\t0
      get<S1>\tget<S0>\t8
      get<S2>\tget<S0>\t16
      get<S3>\tget<S3>\t40
      get<S4>\tget<S4>\t8
      get<S5>\tget<S5>\t-
      get<S6>\tget<S3>\t48
      get<S7>\tget<S7>\t-
      get<S8>\tget<S4>\t16

      """
  })
}

test "a type or a recursion that has no end is refused with its line" with scenarios {
  nested = "type A size 0\nfield b B at 0\ntype B size 0\nfield a A at 0\n"
  growing = "type u32 size 4\ntype Vec<u32> size 24 pointers 0\n"
    + "routine grow<T> bytes 10\ncalls grow<Vec<T>>\nuse grow<u32>\n"
  (input, message) = each(
    (nested, "line 2: the field makes A contain itself"),
    (growing, "line 4: in grow<Vec<u32>>, Vec<Vec<u32>> has no layout"),
  )
  with_tool(() => {
    expect run_command("report -", input: input)
      == CommandResult { exit_code: 1, stderr: "share-code: {message}\n" }
  })
}

test "an empty program saves nothing" with scenarios {
  input = each("", "\u{feff}")
  with_tool(() => {
    expect run_command("report -", input: input).stdout
      == "total: 0 copies in 0 bodies, 0 bytes saved (0 before, 0 after)\n"
  })
}

test "totals don't overflow" with scenarios {
  input = """
    routine f<T> bytes 9223372036854775807
    type A size 1
    type B size 2
    use f<A>
    use f<B>

    """
  with_tool(() => {
    expect run_command("report -", input: input).stdout.ends_with(
      "9223372036854775807 bytes saved (18446744073709551614 before, 9223372036854775807 after)\n"
    )
  })
}

test "each way to fail has its exit code, and prints no report" with scenarios {
  command = each("report", "plan")
  with_tool(() => {
    expect run_command("{command} -", input: "\nuse f\n")
      == CommandResult { exit_code: 1, stderr: "share-code: line 2: f has no summary\n" }
    expect run_command("{command} x")
      == CommandResult { exit_code: 2, stderr: "share-code: \"x\": no such file or folder\n" }
    expect run_command(command).exit_code == 2
    expect run_command("--help").stdout.contains("usage")
  })
}

test "a reader that goes away ends the tool with 141" with scenarios {
  command = each("report", "plan")
  with_tool(() => {
    process = start_command("{command} lists")
    process.close_output()
    expect process.wait_for_exit(1m) == 141
  })
}
