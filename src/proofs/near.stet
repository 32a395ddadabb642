// What holds partway through gathering the near matches.
part of near

spec fn NearMatch.is_among(self, first: Int, others: [Int]) -> Bool {
  1 < @members.size <= others.size + 1
    and @members[0] == first
    and @members[@members.size - 1] <= others[others.size - 1]
    and (@members.size <= others.size or @members[1..] == others)
}

spec fn keeps_members(before: [NearMatch], after: [NearMatch]) -> Bool {
  before.size <= after.size and every at, found in before {
    every member in found.members { after[at].members.has(member) }
  }
}

// No near pair is missed among these bodies.
spec fn covers(copies: Copies, leaders: [u32], matches: [NearMatch], among: [Int]) -> Bool {
  every a in among {
    every b in among { b <= a or is_covered(copies, leaders, matches, a, b) }
  }
}

proof fn united_along(copies: Copies, a: Int, b: Int, shift: Shift, path: [Int]) {
  require unites(copies, a, b, shift)
  claim if reached(copies.calls, a, path) is some(x) {
    reached(copies.calls, b, path) is some(y)
      and unites(copies, x, y, shift)
      and explains_own_facts(copies, x, y, shift)
  }

  if path.last() is some(slot) {
    earlier = path[..path.size - 1]
    united_along(copies, a, b, shift, earlier)
    if reached(copies.calls, a, earlier) is some(x)
        and reached(copies.calls, b, earlier) is some(y) {
      callees_are_united(copies, x, y, shift)
      if 0 <= slot < copies.call_count(x) {
        callees_are_united(copies, copies.callee(x, slot), copies.callee(y, slot), shift)
      }
    }
  }
}
