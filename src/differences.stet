// Finds the concrete difference that keeps two copies apart.
import ./bodies { Bodies, reached }
import ./copies { Copies, labels_are_facts }
import ./types { is_rising }

// The copies `left` and `right` have different values for their routine's fact number `fact`. They
// are `depth` calls below the two that were compared.
pub data Difference { left: Size, right: Size, fact: Size, depth: Size }

// Finds the difference that's the fewest calls away. Of several, it takes the first in the
// summaries' order. `path` gets the calls that lead to it, each as a position in its caller's list.
pub fn find(bodies: Bodies, a: Size, b: Size, edit path: List<Int>) -> Difference {
  proved require a < bodies.leaders.size,
    b < bodies.leaders.size,
    bodies.leaders[a] != bodies.leaders[b]
  proved require bodies.copies.routine_of(a) == bodies.copies.routine_of(b)

  // Rule 2. There's always a difference. The same calls really lead to both of its copies, which
  // are of one routine, and their types really give that routine's fact two values.
  claim never panics
  claim terminates
  claim result.depth == path.size
  claim reached(bodies.copies.calls, a, path) == result.left
  claim reached(bodies.copies.calls, b, path) == result.right
  claim result.is_real(bodies.copies)

  copies = bodies.copies
  var left = a, right = b
  path.clear()
  while copies.labels[left] == copies.labels[right] {
    invariant reached(copies.calls, a, path) == left and reached(copies.calls, b, path) == right
    invariant bodies.partition.are_apart(left, right)
      and copies.routine_of(left) == copies.routine_of(right)
    invariant path.size + bodies.partition.round_apart(left, right) <= u32.max_value()
    decreases bodies.partition.round_apart(left, right)

    slot = call_toward_difference(bodies, left, right)
    path.push(slot)
    left = copies.calls.successors(left)[slot]
    right = copies.calls.successors(right)[slot]
  }

  Difference { left, right, fact: first_different_fact(copies, left, right), depth: path.size }
}

pub spec fn Difference.is_real(self, copies: Copies) -> Bool {
  @left < copies.labels.size
    and @right < copies.labels.size
    and copies.routine_of(@left) == copies.routine_of(@right)
    and @fact < copies.fact_count(@left)
    and copies.value(@left, @fact) != copies.value(@right, @fact)
}

// The copies' own facts agree, so the difference is nearer to a pair of their callees.
fn call_toward_difference(bodies: Bodies, a: Size, b: Size) -> Int {
  proved require bodies.partition.are_apart(a, b)
    and bodies.copies.labels[a] == bodies.copies.labels[b]
  claim bodies.partition.is_reason(bodies.copies.calls, a, b, result)
  claim never panics
  claim terminates

  distance = bodies.partition.distance_to_difference(a, b) else never
  others = bodies.copies.calls.successors(b)
  for slot, callee in bodies.copies.calls.successors(a) {
    invariant every tried in 0..slot {
      not bodies.partition.is_reason(bodies.copies.calls, a, b, tried)
    }

    nearer = bodies.partition.distance_to_difference(callee, others[slot]) else continue
    if nearer < distance { return slot }
  }

  never
}

fn first_different_fact(copies: Copies, a: Size, b: Size) -> Size {
  proved require a < copies.labels.size, b < copies.labels.size
  proved require copies.routine_of(a) == copies.routine_of(b), copies.labels[a] != copies.labels[b]
  claim result < copies.fact_count(a) and copies.value(a, result) != copies.value(b, result)
  claim never panics

  proof labels_are_facts(copies, a, b)
  others = copies.fact_values(b)
  for fact, value in copies.fact_values(a) {
    if value != others[fact] { return fact }
  }

  never
}

// Spells what the fact is about, as in "T.key".
pub fn Difference.place(self, copies: Copies) -> Text {
  routine = copies.routine(@left)
  routine.spell(routine.facts.key_at(@fact).place, copies.program.types)
}

// Returns words such as "T.key in matches".
pub fn Difference.place_in_routine(self, copies: Copies) -> Text {
  "{@place(copies)} in {copies.routine(@left).name}"
}

// Returns words such as "the size of T is 8 in swap<A> but 16 in swap<B>".
pub fn Difference.describe(self, copies: Copies) -> Text {
  proved require @is_real(copies)

  types = copies.program.types
  fact = copies.routine(@left).facts.key_at(@fact)
  place = @place(copies)
  (left, right) = (copies.spelling(@left), copies.spelling(@right))
  left_value = copies.fact_values(@left)[@fact]
  right_value = copies.fact_values(@right)[@fact]
  match fact.kind {
    :offset | :size => {
      "the {fact.kind.name} of {place} is {left_value} in {left} but {right_value} in {right}"
    }
    :pointers => {
      (position, is_left) =
        first_lone_number(types.pointer_positions(left_value), types.pointer_positions(right_value))
      (holder, other) = if is_left { (left, right) } else { (right, left) }
      "{place} has a pointer at {position} in {holder} but not in {other}"
    }
  }
}

// Returns the lowest number that's in only one of two rising lists, and whether that's the left.
fn first_lone_number(left: [Int], right: [Int]) -> (Int, Bool) {
  proved require is_rising(left), is_rising(right), left != right
  claim left.has(result.0) == result.1 and right.has(result.0) != result.1
  claim never panics

  var at = 0
  while at < left.size and at < right.size and left[at] == right[at] { at += 1 }
  is_left = at == right.size or (at < left.size and left[at] < right[at])
  (if is_left { left[at] } else { right[at] }, is_left)
}
