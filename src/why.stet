// Says whether two copies share a body, and if not, which calls lead to their difference.
import ./bodies { Bodies }
import ./differences
import ./finder { Finder }

pub fn explain(bodies: Bodies, a: Size, b: Size) -> Text {
  copies = bodies.copies
  names = "{copies.spelling(a)} and {copies.spelling(b)}"
  if copies.routine_id(a) != copies.routine_id(b) {
    return "{names} can't share a body:\n  they're copies of different routines\n"
  }

  if bodies.leaders[a] == bodies.leaders[b] { return "{names} share a body\n" }

  var path = List<Int>(), left = a, right = b, text = "{names} can't share a body:\n"
  difference = differences.find(bodies, a, b, edit path)
  for slot in path {
    line = copies.routine(left).calls.value_at(slot)
    left = copies.calls.successors(left)[slot]
    right = copies.calls.successors(right)[slot]
    text.add("  line {line} calls {copies.spelling(left)} and {copies.spelling(right)}\n")
  }

  text.add("  {difference.describe(copies)}\n")
  var finder = Finder.new(bodies)
  if finder.shift(a, b) is some(shift) {
    text.add("  near match: pass that offset{shift.caveat()} to unite them\n")
  }

  text
}
