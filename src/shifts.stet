// Says what it means that passing one offset as an argument would unite two copies. finder.stet
// decides whether it would.
//
// That works when nothing but offsets differs, in the copies or in anything they call, and every
// offset that differs does so by the same amount. The united body takes one of them as an argument,
// hands it on to its callees, and finds the others at a fixed distance from it.
part proofs/shifts

import ./bodies { Bodies, one_body_agrees }
import ./copies { Copies, labels_are_facts }
import ./refinement { Partition }

// Each offset that differs is `amount` larger in the second copy. `only` is their value in the
// first, if they all have the same one.
pub data Shift { amount: Int, only: Int? }

// Returns the words that follow "pass the offset", if it isn't the only one that differs.
pub fn Shift.caveat(self) -> Str {
  if @only is none { " and find the others from it" } else { "" }
}

// What a near match means: the shift accounts for every difference, at any depth of calls.
pub spec fn unites(copies: Copies, a: Int, b: Int, shift: Shift) -> Bool {
  opaque

  every depth: Depth { unites_down_to(copies, a, b, shift, depth.calls) }
}

pub spec data Depth { calls: Int }

pub spec fn unites_down_to(copies: Copies, a: Int, b: Int, shift: Shift, depth: Int) -> Bool {
  decreases max(depth, 0)

  if not explains_own_facts(copies, a, b, shift) { return false }
  depth <= 0 or every slot in 0..copies.call_count(a) {
    unites_down_to(copies, copies.callee(a, slot), copies.callee(b, slot), shift, depth - 1)
  }
}

pub spec fn explains_own_facts(copies: Copies, a: Int, b: Int, shift: Shift) -> Bool {
  differ_only_in_offsets(copies, a, b) and every fact in 0..copies.fact_count(a) {
    explains_values(shift, copies.value(a, fact), copies.value(b, fact))
  }
}

pub spec fn explains_values(shift: Shift, left: Int, right: Int) -> Bool {
  left == right or (right == left + shift.amount and (shift.only is none or shift.only == left))
}

pub spec fn differ_only_in_offsets(copies: Copies, a: Int, b: Int) -> Bool {
  0 <= a < copies.labels.size
    and 0 <= b < copies.labels.size
    and copies.routine_of(a) == copies.routine_of(b)
    and every fact in 0..copies.fact_count(a) {
      copies.is_offset(a, fact) or copies.value(a, fact) == copies.value(b, fact)
    }
}
