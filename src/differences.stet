// Finds the concrete difference that keeps two copies apart.
import ./bodies { Bodies, reached }
import ./copies { Copies }

// The copies `left` and `right` have different values for their routine's fact number `fact`. They
// are `depth` calls below the two that were compared.
pub data Difference { left: Size, right: Size, fact: Size, depth: Size }

// Finds the difference that's the fewest calls away. Of several, it takes the first in the
// summaries' order. `path` gets the calls that lead to it, each as a position in its caller's list.
pub fn find(bodies: Bodies, a: Size, b: Size, edit path: List<Int>) -> Difference {
  require a < bodies.leaders.size, b < bodies.leaders.size, bodies.leaders[a] != bodies.leaders[b]

  // Rule 3. The same calls really lead to both copies, and the two values really differ.
  claim result.depth == path.size
  claim reached(bodies.copies.calls, a, path) == result.left
  claim reached(bodies.copies.calls, b, path) == result.right
  claim bodies.copies.fact_values(result.left)[result.fact]
    != bodies.copies.fact_values(result.right)[result.fact]

  copies = bodies.copies
  var left = a, right = b
  path.clear()
  while copies.labels[left] == copies.labels[right] {
    invariant reached(copies.calls, a, path) == left and reached(copies.calls, b, path) == right

    slot = call_toward_difference(bodies, left, right)
    path.push(slot)
    left = copies.calls.successors(left)[slot]
    right = copies.calls.successors(right)[slot]
  }

  Difference { left, right, fact: first_different_fact(copies, left, right), depth: path.size }
}

// The copies' own facts agree, so the difference is one call nearer to a pair of their callees.
fn call_toward_difference(bodies: Bodies, a: Size, b: Size) -> Int {
  distance = bodies.partition.distance_to_difference(a, b) else panic("these share a body")
  others = bodies.copies.calls.successors(b)
  for slot, callee in bodies.copies.calls.successors(a) {
    if bodies.partition.distance_to_difference(callee, others[slot]) == distance - 1 { return slot }
  }

  panic("the refinement split copies for no reason")
}

fn first_different_fact(copies: Copies, a: Size, b: Size) -> Size {
  others = copies.fact_values(b)
  for fact, value in copies.fact_values(a) {
    if value != others[fact] { return fact }
  }

  panic("copies with different labels have the same facts")
}

// Spells what the fact is about, as in "T.key".
pub fn Difference.place(self, copies: Copies) -> Text {
  routine = copies.routine(@left)
  routine.spell(routine.facts.key_at(@fact).place, copies.program.types)
}

// Returns words such as "the size of T is 8 in swap<A> but 16 in swap<B>".
pub fn Difference.describe(self, copies: Copies) -> Text {
  types = copies.program.types
  fact = copies.routine(@left).facts.key_at(@fact)
  place = @place(copies)
  (left, right) = (copies.spelling(@left), copies.spelling(@right))
  left_value = copies.fact_values(@left)[@fact]
  right_value = copies.fact_values(@right)[@fact]
  match fact.kind {
    :offset | :size => {
      "the {fact.kind.name} of {place} is {left_value} in {left} but {right_value} in {right}"
    }
    :pointers => {
      (position, is_left) =
        first_lone_number(types.pointer_positions(left_value), types.pointer_positions(right_value))
      (holder, other) = if is_left { (left, right) } else { (right, left) }
      "{place} has a pointer at {position} in {holder} but not in {other}"
    }
  }
}

// Returns the lowest number that's in only one of two rising lists, and whether that's the left.
fn first_lone_number(left: [Int], right: [Int]) -> (Int, Bool) {
  var at = 0
  while at < left.size and at < right.size and left[at] == right[at] { at += 1 }
  is_left = at == right.size or (at < left.size and left[at] < right[at])
  (if is_left { left[at] } else { right[at] }, is_left)
}
