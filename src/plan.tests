import ./helpers { bodies_of }
import ./model
import ./worlds { World }

fn plan_of(input: Str, stub_bytes: Int = 10) -> Text {
  var output = List<u8>()
  bodies = bodies_of(input)
  write(bodies, stub_bytes, bytes => output.extend(bytes))
  output.utf8_lossy()
}

fn map_of(input: Str, stub_bytes: Int) -> Text {
  var output = List<u8>()
  bodies = bodies_of(input)
  write_map(bodies, stub_bytes, bytes => output.extend(bytes))
  output.utf8_lossy()
}

// Compares the plan and its map with the plain version's, and returns the plan.
fn check_plan(world: World, stub_bytes: Int) -> Text {
  input = world.input()
  text = plan_of(input, stub_bytes)
  expect (text, map_of(input, stub_bytes)) == model.expected_plan(world, stub_bytes)
  text
}

fn drawn_world(seed: Int, is_crowded: Bool) -> World {
  if is_crowded { World.with_near_matches(seed) } else { World.from_seed(seed) }
}

test "the whole plan and its map are the plain version's" (seed: u32, stub: u8, is_crowded: Bool) {
  _ = check_plan(drawn_world(seed, is_crowded), stub % 32)
}

test "the plan is the plain version's for two thousand Worlds with many near matches" {
  set_time_limit(120s)
  var counts = Map<Text, Int>()
  for seed in 0..2000 {
    text = check_plan(World.with_near_matches(seed), 5 * (seed % 3))
    for words in [" lost", " = ", "find the others", "4 bodies to 1", ">\n  pass"] {
      if text.contains(words) { counts.increment(words) }
    }
  }

  // If an edit to the Worlds lost one of these kinds of plan, the comparison would still pass.
  expect counts.size == 5 and counts.all((_, count) => count >= 10)
}

test "the plan is the plain version's for Worlds with many bodies" {
  set_time_limit(120s)
  for seed in 0..100 { _ = check_plan(World.with_many_bodies(seed), 5 * (seed % 4)) }
}

test "the plan and its map are the plain version's when some routines are hot" (
  seed: u32,
  marks: u32,
  stub: u8,
  is_crowded: Bool,
) {
  _ = check_plan(drawn_world(seed, is_crowded).marked(marks), stub % 32)
}

test "the plan is the plain version's for two thousand Worlds with hot routines" {
  set_time_limit(120s)
  var changed_count = 0
  for seed in 0..2000 {
    (plain, stub_bytes) = (World.with_near_matches(seed), 5 * (seed % 3))
    text = check_plan(plain.marked(seed + 2000), stub_bytes)
    if text.contains("pass the") and text != plan_of(plain.input(), stub_bytes) {
      changed_count += 1
    }
  }

  // The marks often have to change a plan without emptying it, or the comparison says little.
  expect changed_count >= 100
}

test "a callee may lose bytes, and breaking even isn't enough" {
  input = """
    type u64 size 8
    type A size 64
      field lo u64 at 16
      field hi u64 at 24
    type B size 64
      field lo u64 at 0
      field hi u64 at 8
    type C size 64
      field lo u64 at 32
      field hi u64 at 40
    routine sort<T> bytes 200
      calls span<T>
    routine span<T> bytes 12
      reads T.lo
      reads T.hi
    routine peek<T> bytes 20
      reads T.lo
    routine poke<T> bytes 21
      addresses T.hi
    use sort<A>
    use sort<B>
    use sort<C>
    use peek<A>
    use peek<B>
    use poke<A>
    use poke<B>

    """
  expect plan_of(input) == """
    sort: 3 bodies to 1, 370 bytes saved
      pass the offset of T.lo in span and find the others from it
        16: sort<A>
        0: sort<B>
        32: sort<C>

    span: 3 bodies to 1, 6 bytes lost
      pass the offset of T.lo in span and find the others from it
        16: span<A>
        0: span<B>
        32: span<C>

    poke: 2 bodies to 1, 1 byte saved
      pass the offset of T.hi in poke
        24: poke<A>
        8: poke<B>

    total: 10 bodies to 5, 365 bytes saved (718 before, 353 after)

    """
}

test "what's left of a near match can still be a group" {
  input = """
    type u64 size 8
    type A size 64
      field x u64 at 0
      field y u64 at 32
    type B size 64
      field x u64 at 8
      field y u64 at 32
    type C size 64
      field x u64 at 0
      field y u64 at 40
    type D size 64
      field x u64 at 0
      field y u64 at 48
    type E size 64
      field x u64 at 24
      field y u64 at 32
    type F size 64
      field x u64 at 0
      field y u64 at 56
    routine get<T> bytes 100
      reads T.x
      reads T.y
    use get<A>
    use get<B>
    use get<C>
    use get<D>
    use get<E>
    use get<F>

    """
  expect plan_of(input, 0) == """
    get: 6 bodies to 2, 400 bytes saved
      pass the offset of T.y in get
        32: get<A>
        40: get<C>
        48: get<D>
        56: get<F>
      pass the offset of T.x in get
        8: get<B>
        24: get<E>

    total: 6 bodies to 2, 400 bytes saved (600 before, 200 after)

    """
}

test "a body that can't join the first of its near match tries the next" {
  input = """
    type u64 size 8
    type A size 64
      field next u64 at 0
      field hash u64 at 8
    type B size 64
      field next u64 at 16
      field hash u64 at 8
    type C size 64
      field next u64 at 0
      field hash u64 at 40
    type D size 64
      field next u64 at 0
      field hash u64 at 48
    routine remove<T> bytes 200
      calls probe<T>
    routine insert<T> bytes 500
      calls probe<T>
    routine probe<T> bytes 50
      reads T.next
      reads T.hash
    use remove<A>
    use remove<C>
    use remove<D>
    use insert<A>
    use insert<B>

    """
  expect plan_of(input) == """
    remove: 3 bodies to 2, 180 bytes saved
      pass the offset of T.hash in probe
        40: remove<C>
        48: remove<D>

    insert: 2 bodies to 1, 480 bytes saved
      pass the offset of T.next in probe
        0: insert<A>
        16: insert<B>

    probe: 4 bodies to 2, 60 bytes saved
      pass the offset of T.next in probe
        0: probe<A>
        16: probe<B>
      pass the offset of T.hash in probe
        40: probe<C>
        48: probe<D>

    total: 9 bodies to 5, 720 bytes saved (1800 before, 1080 after)

    """
}

test "a recursion's groups have to hold at every level" {
  input = """
    type u64 size 8
    type *A size 8 pointers 0
    type A size 32 pointers 0
      field next *B at 0
      field key u64 at 8
    type *B size 8 pointers 0
    type B size 32 pointers 0
      field next *C at 0
      field key u64 at 16
    type *C size 8 pointers 0
    type C size 32 pointers 0
      field next *C at 0
      field key u64 at 24
    routine walk<T> bytes 100
      reads T.key
      reads T.next
      calls walk<T.next.*>
    use walk<A>

    """
  expect plan_of(input) == """
    walk: 3 bodies to 2, 80 bytes saved
      pass the offset of T.key in walk
        16: walk<B>
        24: walk<C>

    total: 3 bodies to 2, 80 bytes saved (300 before, 220 after)

    """
}

test "a plan's bytes don't overflow" {
  input = """
    type A size 9
      field x B at 0
    type B size 1
    type C size 9
      field x B at 1
    type D size 9
      field x B at 2
    routine f<T> bytes 9223372036854775807
      reads T.x
    use f<A>
    use f<C>
    use f<D>

    """
  expect plan_of(input, 1).ends_with(
    "18446744073709551611 bytes saved (27670116110564327421 before, 9223372036854775810 after)\n"
  )
  expect plan_of(input, Int.max_value()).starts_with("total: 3 bodies to 3, 0 bytes saved")
}

test "a program with one body or none has just a total" {
  expect plan_of("") == "total: 0 bodies to 0, 0 bytes saved (0 before, 0 after)\n"
  expect plan_of("routine f bytes 1\nuse f\n")
    == "total: 1 body to 1, 0 bytes saved (1 before, 1 after)\n"
}

test "a recursion that pays as a whole is joined, but not a caller that would lose more" {
  var input = "type u64 size 8\n"
  for i in 0..3 {
    input.add("type S{i} size 80\nfield key u64 at {8 * i}\nuse f0<S{i}>\n")
  }

  for (name, bytes, callee) in [("f0", 80, "f1"), ("f1", 90, "f2"), ("f2", 91, "f1")] {
    input.add("routine {name}<T> bytes {bytes}\nreads T.key\ncalls {callee}<T>\n")
  }

  expect plan_of(input, 60) == """
    f1: 3 bodies to 1, 0 bytes saved
      pass the offset of T.key in f1
        0: f1<S0>
        8: f1<S1>
        16: f1<S2>

    f2: 3 bodies to 1, 2 bytes saved
      pass the offset of T.key in f2
        0: f2<S0>
        8: f2<S1>
        16: f2<S2>

    total: 9 bodies to 5, 2 bytes saved (783 before, 781 after)

    """
}

test "a routine of two types has groups for each of them" {
  var input = "type u64 size 8\nroutine get<T> bytes 30\nreads T.x\nreads T.y\n"
    + "routine convert<A, B> bytes 100\ncalls get<A>\ncalls get<B>\nroutine row<T> bytes 100\n"
    + "calls convert<T, S0>\ncalls convert<T, S1>\ncalls convert<T, S2>\n"
  for i, (x, y) in [(0, 160), (8, 160), (0, 168)] {
    input.add("type S{i} size 320\nfield x u64 at {x}\nfield y u64 at {y}\nuse row<S{i}>\n")
  }

  expect plan_of(input) == """
    get: 3 bodies to 2, 10 bytes saved
      pass the offset of T.x in get
        0: get<S0>
        8: get<S1>

    convert: 9 bodies to 5, 320 bytes saved
      pass the offset of T.x in get
        0: convert<S0, S0>
        8: convert<S0, S1>
      pass the offset of T.x in get
        0: convert<S0, S2>
        8: convert<S1, S2>
      pass the offset of T.x in get
        0: convert<S1, S0>
        8: convert<S1, S1>
      pass the offset of T.x in get
        0: convert<S2, S0>
        8: convert<S2, S1>

    total: 15 bodies to 10, 330 bytes saved (1290 before, 960 after)

    """
}
