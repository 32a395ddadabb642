// Compares two bodies by following the same calls from both, and remembers its verdicts on the
// pairs that it reaches. Without those, each routine of a large recursion would search the whole of
// it again.
part proofs/search

import ./bodies { Bodies }
import ./buckets { Buckets, members_are }
import ./copies { Copies }
import ./families { are_shapes }
import ./pair_set { Pair, PairSet }
import ./shifts {
  Depth, Shift, at_depth, callees_are_united, explains_own_facts, explains_values, leaders_down_to,
  leaders_stand_for_copies, only_one_body_needs_no_shift, unites, unites_down_to,
}
import ./verdicts { Verdict, admits, combine, is_exact, is_far }

// A search that visits no more pairs than this is cheaper to repeat than to remember.
const short_search = 32

// Past this many verdicts, which take about half a gigabyte, they're forgotten, except that a bit
// is kept for each pair that was far.
const max_remembered = 1 << 23

// Each Pair here is two bodies that are reached by the same calls, given by their leaders.
pub type Search {
  pub readonly bodies: read Bodies,
  pub readonly shapes: List<u32>,  // for each copy
  pub readonly verdicts: Map<Pair, Verdict>,
  // Most pairs are far, so this is enough to spare most searches from being repeated.
  far: PairSet,
  // The calls between the pairs that a search adds, as positions counted from the first of them.
  callers: List<u32> = [],
  callees: List<u32> = [],
  // Tests lower these limits.
  pub short_search: Int = short_search,
  pub max_remembered: Int = max_remembered,
}
  claim are_shapes(@bodies.copies, @shapes)
  claim every pair: Pair {
    if @far.holds(pair) { is_far(@bodies.copies, pair) }
  }

// Between searches, each verdict covers all that its pair calls.
pub spec fn Search.is_settled(self) -> Bool { @is_settled_before(@verdicts.size) }

pub fn Search.new(bodies: Bodies, take shapes: List<u32>, families: [u32]) -> Search {
  from bodies
  proved require are_shapes(bodies.copies, shapes)
  claim identical(result.bodies, bodies) and result.shapes == old shapes and result.is_settled()

  // Only leaders are paired, so the other copies are kept out of their way.
  far = PairSet.new(List.filled_by(families.size, id => if bodies.leaders[id] == id {
    families[id]
  } else {
    u32(id)
  }))

  Search { bodies, shapes, verdicts: Map(), far }
}

// Returns the verdict on this pair and all that it calls. It's inline so that `run` isn't, which
// makes a long search a little quicker.
pub inline fn Search.compare(edit self, pair: Pair) -> Verdict {
  proved require @is_settled()
  claim @is_settled() and is_exact(@bodies.copies, pair, result)

  // A search has to go on while its pair still looks near, but a far one leaves no more than this.
  claim if result is :far { @verdicts.size <= max(@max_remembered, old @verdicts.size) }

  if own_verdict(@bodies.copies, @shapes, pair) is :far { return :far }
  if @verdicts.size > @max_remembered { @forget_all() }

  first = @verdicts.size
  root = @position(pair)
  if root < first { @verdicts.value_at(root) } else { @run(first) }
}

// Returns the pair's position in `verdicts`. If it's new, its verdict needn't cover its callees.
fn Search.position(edit self, pair: Pair) -> Int {
  claim 0 <= result < @verdicts.size and @pair(result) == pair
  claim if result < old @verdicts.size {
    @entries() == old @entries()
  } else {
    @verdicts.size == result + 1
      and @entries()[..result] == old @entries()
      and is_start(@bodies.copies, pair, @verdict(result))
  }

  if @verdicts.position(pair) is some(known) { return known }
  @verdicts[pair] = if @far.has(pair) { :far } else { own_verdict(@bodies.copies, @shapes, pair) }
  @verdicts.size - 1
}

// Visits what the newest pair calls, which is at `first`, and returns its full verdict.
fn Search.run(edit self, first: Size) -> Verdict {
  proved require @verdicts.size == first + 1 and @is_settled_before(first)
  proved require is_start(@bodies.copies, @pair(first), @verdict(first))
  claim is_exact(@bodies.copies, (old self).pair(first), result)
  claim @is_settled_before(@verdicts.size)
  claim if result is :far { @verdicts.size <= max(@max_remembered, first) }

  var overall = Verdict.equal, at = first
  @callers.clear()
  @callees.clear()
  while at < @verdicts.size {
    invariant first <= at <= @verdicts.size and @pair(first) == (old self).pair(first)
    invariant @is_under_way(first, at) and @sums_up(overall, first, at)

    // The limit holds throughout a search that's known to be far, and not just at its end.
    invariant overall is not :far or @verdicts.size <= @max_remembered

    // Nothing that a far pair calls can change its verdict.
    if @verdicts.value_at(at) is not :far { @add_callees(at, first) }
    overall = combine(overall, @verdicts.value_at(at))
    at += 1
    if at - first <= @short_search and (overall is :far or at == @verdicts.size) {
      proof if at == @verdicts.size { overall_is_exact(self, overall, first) }
      @forget_from(first)
      return overall
    }

    // Going on would only find more to remember, and there's no room for that.
    if overall is :far and @verdicts.size > @max_remembered {
      @pass_verdicts_to_callers(first, proof_only(at))
      @forget_all()
      return overall
    }
  }

  proof overall_is_exact(self, overall, first)
  @pass_verdicts_to_callers(first, proof_only(at))
  proof all_are_settled(self, first)
  overall
}

fn Search.forget_all(edit self) {
  proved require every at in 0..@verdicts.size {
    if @verdict(at) is :far { is_far(@bodies.copies, @pair(at)) }
  }

  claim @verdicts.size == 0

  for at in 0..@verdicts.size {
    if @verdicts.value_at(at) is :far { @far.add(@verdicts.key_at(at)) }
  }

  @verdicts.clear()
}

fn Search.forget_from(edit self, first: Size) {
  proved require first <= @verdicts.size
  claim @entries() == (old @entries())[..first]

  while @verdicts.size > first {
    @verdicts.swap_remove(copy @verdicts.key_at(@verdicts.size - 1))
  }
}

fn Search.add_callees(edit self, caller: Size, first: Size) {
  proved require first <= caller < @verdicts.size and @is_under_way(first, caller)
  claim @is_under_way(first, caller + 1) and @keeps_all_but(old self, caller)

  bodies = @bodies
  (left, right) = @verdicts.key_at(caller)
  right_callees = bodies.copies.calls.successors(right)
  for slot, left_callee in bodies.copies.calls.successors(left) {
    invariant @is_under_way(first, caller)
      and @keeps_all_but(old self, caller)
      and @has_followed(first, caller, slot)

    pair = (bodies.leaders[left_callee], bodies.leaders[right_callees[slot]])
    proof pair_stands_for_call(bodies, (left, right), slot, pair)
    if pair.0 == pair.1 { continue }

    spec before = self
    callee = @position(pair)
    proof adding_keeps_search(before, self, first, caller, slot, callee)
    spec added = self
    if callee < first {
      _ = @absorb(caller, callee)
      proof absorbing_follows_call(added, self, first, caller, slot, callee)
    } else {
      @callers.push(u32(caller - first))
      @callees.push(u32(callee - first))
      proof listing_follows_call(added, self, first, caller, slot, callee)
    }
  }
}

fn Search.pass_verdicts_to_callers(edit self, first: Size, end: ProofOnly<Int>) {
  proved require @is_under_way(first, end)
  claim @is_under_way(first, end) and @verdicts.size == old @verdicts.size
  claim every call in 0..@callers.size { @is_passed_on(first, call) }

  count = @verdicts.size - first
  calls_to = Buckets.new(@callees, count)
  var changed = List.filled_by(count, callee => callee)
  prove every each in 0..count { changed[each] == each and changed.has(each) }
  while changed.pop() is some(callee) {
    invariant every each in changed { 0 <= each < count }
    invariant every call, each in @callees { @is_passed_on(first, call) or changed.has(Int(each)) }

    proof members_are(calls_to, @callees, callee)
    for done, call in calls_to.members(callee) {
      invariant every other, each in @callees {
        @is_passed_on(first, other)
          or changed.has(Int(each))
          or calls_to.members(callee)[done..].has(u32(other))
      }

      caller = Int(@callers[call])
      spec before = self
      if @absorb(first + caller, first + callee) { changed.push(caller) }
      proof passing_on_keeps_search(before, self, first, end, call)
    }
  }
}

// Returns whether the callee's verdict changed the caller's.
fn Search.absorb(edit self, caller: Int, callee: Int) -> Bool {
  claim @has_absorbed(old self, caller, callee)
  claim result == (@verdict(caller) != (old self).verdict(caller))

  combined = combine(@verdicts.value_at(caller), @verdicts.value_at(callee))
  replace(edit @verdicts.value_at(caller), combined) != combined
}

fn own_verdict(copies: Copies, shapes: [u32], pair: Pair) -> Verdict {
  proved require are_shapes(copies, shapes)
  claim is_own(copies, pair, result)

  if shapes[pair.0] != shapes[pair.1] { return :far }

  var verdict = Verdict.equal
  others = copies.fact_values(pair.1)
  for at, value in copies.fact_values(pair.0) {
    invariant every shift: Shift {
      admits(verdict, shift) == every fact in 0..at {
        explains_values(shift, copies.value(pair.0, fact), copies.value(pair.1, fact))
      }
    }

    amount = others[at] - value
    if amount != 0 {
      verdict = combine(verdict, :near(Shift { amount, only: value }))
    }
  }

  verdict
}
