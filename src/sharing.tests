import ./helpers { bodies_of }

// The copies are f<A>, f<B>, f<C>, f<Twin>, and then the same of g. A and Twin share their bodies.
// Each pair of A, B and C is a near match, but no one offset unites all three.
const input = """
  type u8 size 1
  type A size 9
    field x u8 at 1
    field y u8 at 5
  type B size 9
    field x u8 at 3
    field y u8 at 5
  type C size 9
    field x u8 at 3
    field y u8 at 7
  type Twin size 8
    field x u8 at 1
    field y u8 at 5
  routine f<T> bytes 100
    calls g<T>
  routine g<T> bytes 20
    reads T.x
    reads T.y
  use f<A>
  use f<B>
  use f<C>
  use f<Twin>

  """

fn example() -> Bodies { bodies_of(input) }

fn check(bodies: Bodies, labels: [u32], stub_bytes: Int = 10) -> Plan? {
  from bodies

  var finder = Finder.new(bodies)
  Plan.check(edit finder, bodies, Savings.new(bodies), labels, stub_bytes)
}

test "each copy has its body's group and offset, whatever its own label" {
  bodies = example()
  plan = check(bodies, [7, 7, 2, 2, 4, 4, 6, 6]) else panic("this plan can be built")
  expect plan.seats.map(seat => seat.class) == [0, 0, 1, 0, 2, 2, 3, 2]
  expect List.filled_by(8, id => plan.offset_of(id)) == [1, 3, none, 1, 1, 3, none, 1]
  expect plan.routine_bytes == [220, 60] and plan.bytes_before == 360 and plan.bytes_after == 280
}

test "the check rejects a group that one offset doesn't unite" {
  bodies = example()
  expect check(bodies, [0, 1, 2, 0, 4, 4, 4, 4]) is none
  expect check(bodies, [0, 1, 2, 0, 0, 5, 6, 0]) is none
}

test "the check rejects a call with two targets" {
  bodies = example()
  expect check(bodies, [0, 0, 2, 0, 4, 5, 6, 4]) is none
  expect check(bodies, [0, 0, 2, 0, 4, 5, 5, 4]) is none
}

test "the check rejects a larger program" {
  bodies = example()
  expect check(bodies, [0, 0, 2, 0, 4, 4, 6, 4], 30) is not none
  expect check(bodies, [0, 0, 2, 0, 4, 4, 6, 4], each(31, Int.max_value())) is none
}

test "the check rejects a group of a hot routine's bodies" {
  marked = input.replace("bytes 100", "bytes 100 hot")
  bodies = bodies_of(marked)
  expect check(bodies, [0, 0, 2, 0, 4, 4, 6, 4], 0) is none
  expect check(bodies, [0, 1, 2, 0, 4, 4, 6, 4], 0) is not none
}
