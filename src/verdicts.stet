// A verdict sums up how some facts differ between two copies, by the shifts that would account for
// them all.
import ./copies { Copies }
import ./pair_set { Pair }
import ./shifts { Shift, unites }

pub type Verdict = equal | near(Shift) | far

// Whether the shift accounts for the differences that this verdict sums up.
pub spec fn admits(verdict: Verdict, shift: Shift) -> Bool {
  match verdict {
    :equal => true
    :near(least) =>
      least.amount == shift.amount and (shift.only is none or shift.only == least.only)
    :far => false
  }
}

// Returns the verdict on two sets of facts together. It can change a verdict at most three times.
pub fn combine(a: Verdict, b: Verdict) -> Verdict {
  claim every shift: Shift {
    admits(result, shift) == (admits(a, shift) and admits(b, shift))
  }

  match (a, b) {
    (:equal, _) => b
    (_, :equal) => a
    (:near(x), :near(y)) if x.amount == y.amount => {
      :near(Shift { amount: x.amount, only: if x.only == y.only { x.only } else { none } })
    }
    else => :far
  }
}

pub spec fn is_far(copies: Copies, pair: Pair) -> Bool {
  every shift: Shift { not unites(copies, pair.0, pair.1, shift) }
}

// The verdict admits just the shifts that unite the pair, at any depth of calls.
pub spec fn is_exact(copies: Copies, pair: Pair, verdict: Verdict) -> Bool {
  every shift: Shift {
    admits(verdict, shift) == unites(copies, pair.0, pair.1, shift)
  }
}
