// What holds partway through a search, and why its verdicts are exact at the end.
part of search

spec fn is_own(copies: Copies, pair: Pair, verdict: Verdict) -> Bool {
  every shift: Shift {
    admits(verdict, shift) == explains_own_facts(copies, pair.0, pair.1, shift)
  }
}

// The verdict covers the pair's own facts, and rules out no shift that unites the pair.
spec fn is_start(copies: Copies, pair: Pair, verdict: Verdict) -> Bool {
  every shift: Shift {
    (not admits(verdict, shift) or explains_own_facts(copies, pair.0, pair.1, shift))
      and (not unites(copies, pair.0, pair.1, shift) or admits(verdict, shift))
  }
}

// The bodies that a pair's call number `slot` leads to.
spec fn called_pair(bodies: Bodies, pair: Pair, slot: Int) -> Pair {
  opaque

  copies = bodies.copies
  if pair.0 >= copies.labels.size or pair.1 >= copies.labels.size { return pair }
  if not (0 <= slot < copies.call_count(pair.0) and slot < copies.call_count(pair.1)) {
    return pair
  }

  (bodies.leaders[copies.callee(pair.0, slot)], bodies.leaders[copies.callee(pair.1, slot)])
}

proof fn pair_stands_for_call(bodies: Bodies, pair: Pair, slot: Int, called: Pair) {
  spec copies = bodies.copies

  require pair.0 < copies.labels.size, pair.1 < copies.labels.size
  require 0 <= slot < copies.call_count(pair.0), slot < copies.call_count(pair.1)
  require called
    == (bodies.leaders[copies.callee(pair.0, slot)], bodies.leaders[copies.callee(pair.1, slot)])

  claim called == called_pair(bodies, pair, slot)
  claim every shift: Shift {
    if unites(copies, pair.0, pair.1, shift) { unites(copies, called.0, called.1, shift) }
  } by {
    callees_are_united(copies, pair.0, pair.1, shift)
  }

  claim every shift: Shift {
    if called.0 == called.1 { unites(copies, called.0, called.1, shift) }
  }

  leaders_stand_for_copies(bodies, copies.callee(pair.0, slot), copies.callee(pair.1, slot))
  only_one_body_needs_no_shift(bodies, called.0, called.1)
}

spec fn Search.entries(self) -> [MapEntry<Pair, Verdict>] { @verdicts.entry_list() }

spec fn Search.pair(self, at: Int) -> Pair {
  require 0 <= at < @verdicts.size

  @entries()[at].key
}

spec fn Search.verdict(self, at: Int) -> Verdict {
  require 0 <= at < @verdicts.size

  @entries()[at].value
}

spec fn Search.unites(self, pair: Pair, shift: Shift) -> Bool {
  unites(@bodies.copies, pair.0, pair.1, shift)
}

spec fn Search.is_settled_before(self, end: Int) -> Bool {
  0 <= end <= @verdicts.size
    and every at in 0..end { is_exact(@bodies.copies, @pair(at), @verdict(at)) }
}

spec fn Search.keeps_all_but(self, earlier: Search, changed: Int) -> Bool {
  earlier.verdicts.size <= @verdicts.size and every at in 0..earlier.verdicts.size {
    @pair(at) == earlier.pair(at) and (at == changed or @verdict(at) == earlier.verdict(at))
  }
}

// The search began at `first`, and has followed the calls of the pairs before `end`.
spec fn Search.is_under_way(self, first: Int, end: Int) -> Bool {
  @is_settled_before(first)
    and first < @verdicts.size
    and end <= @verdicts.size
    and (every at in first..@verdicts.size { @is_fair(first, at) })
    and @callers.size == @callees.size
    and (every call in 0..@callers.size { @is_real_call(first, call) })
    and every at in first..end { @has_followed(first, at, Int.max_value()) }
}

// The verdict covers its pair's own facts, and rules out no shift that unites the pair, or the
// first pair.
spec fn Search.is_fair(self, first: Int, at: Int) -> Bool {
  0 <= first <= at < @verdicts.size and every shift: Shift {
    (not admits(@verdict(at), shift)
        or explains_own_facts(@bodies.copies, @pair(at).0, @pair(at).1, shift))
      and (not @unites(@pair(at), shift) or admits(@verdict(at), shift))
      and (not @unites(@pair(first), shift) or @unites(@pair(at), shift))
  }
}

spec fn Search.is_real_call(self, first: Int, call: Int) -> Bool {
  0 <= first
    and 0 <= call < min(@callers.size, @callees.size)
    and first + @callers[call] < @verdicts.size
    and first + @callees[call] < @verdicts.size
    and every shift: Shift {
      if @unites(@pair(first + @callers[call]), shift) {
        @unites(@pair(first + @callees[call]), shift)
      }
    }
}

// Each of the pair's first `count` calls is in its verdict already, or is listed to be passed on.
spec fn Search.has_followed(self, first: Int, at: Int, count: Int) -> Bool {
  0 <= first <= at < @verdicts.size and every shift: Shift {
    if admits(@verdict(at), shift) and @pair(at).0 < @bodies.copies.labels.size {
      every slot in 0..min(count, @bodies.copies.call_count(@pair(at).0)) {
        @unites(called_pair(@bodies, @pair(at), slot), shift) or any call in 0..@callers.size {
          @is_listed(first, call, at, called_pair(@bodies, @pair(at), slot))
        }
      }
    }
  }
}

spec fn Search.is_listed(self, first: Int, call: Int, caller: Int, called: Pair) -> Bool {
  0 <= first
    and 0 <= call < min(@callers.size, @callees.size)
    and first + @callers[call] == caller
    and first + @callees[call] < @verdicts.size
    and @pair(first + @callees[call]) == called
}

spec fn Search.passes_on(self, first: Int, call: Int, shift: Shift) -> Bool {
  0 <= first
    and 0 <= call < min(@callers.size, @callees.size)
    and first + @callers[call] < @verdicts.size
    and first + @callees[call] < @verdicts.size
    and (not admits(@verdict(first + @callers[call]), shift)
      or admits(@verdict(first + @callees[call]), shift))
}

spec fn Search.is_passed_on(self, first: Int, call: Int) -> Bool {
  every shift: Shift { @passes_on(first, call, shift) }
}

spec fn Search.sums_up(self, overall: Verdict, first: Int, end: Int) -> Bool {
  0 <= first < @verdicts.size and end <= @verdicts.size and every shift: Shift {
    if admits(overall, shift) {
      every at in first..end { admits(@verdict(at), shift) }
    } else {
      not @unites(@pair(first), shift)
    }
  }
}

// Pairs and calls have only been added, and verdicts have only become stricter.
spec fn Search.grew_from(self, earlier: Search) -> Bool {
  identical(@bodies, earlier.bodies)
    and earlier.verdicts.size <= @verdicts.size
    and earlier.callers.is_prefix_of(@callers)
    and earlier.callees.is_prefix_of(@callees)
    and every at in 0..earlier.verdicts.size {
      @pair(at) == earlier.pair(at) and every shift: Shift {
        if admits(@verdict(at), shift) { admits(earlier.verdict(at), shift) }
      }
    }
}

proof fn calls_stay_followed(earlier: Search, later: Search, first: Int, at: Int, count: Int) {
  require later.grew_from(earlier), earlier.has_followed(first, at, count)
  claim later.has_followed(first, at, count)
}

proof fn search_stays_under_way(earlier: Search, later: Search, first: Int, end: Int) {
  require later.grew_from(earlier),
    earlier.is_under_way(first, end),
    later.callers.size == later.callees.size
  require every at in 0..first { later.verdict(at) == earlier.verdict(at) }
  require every at in first..later.verdicts.size {
    (at < earlier.verdicts.size and later.verdict(at) == earlier.verdict(at))
      or later.is_fair(first, at)
  }

  require every call in earlier.callers.size..later.callers.size { later.is_real_call(first, call) }
  claim later.is_under_way(first, end)

  prove every at in first..end { later.has_followed(first, at, Int.max_value()) }
}

// The search has come to the caller's call number `slot`.
spec fn Search.is_at_call(self, first: Int, caller: Int, slot: Int) -> Bool {
  @is_under_way(first, caller) and @has_followed(first, caller, slot) and every shift: Shift {
    if @unites(@pair(caller), shift) { @unites(called_pair(@bodies, @pair(caller), slot), shift) }
  }
}

spec fn Search.is_callee(self, caller: Int, slot: Int, callee: Int) -> Bool {
  0 <= caller < @verdicts.size
    and 0 <= callee < @verdicts.size
    and @pair(callee) == called_pair(@bodies, @pair(caller), slot)
}

proof fn adding_keeps_search(
  earlier: Search,
  later: Search,
  first: Int,
  caller: Int,
  slot: Int,
  callee: Int,
) {
  require earlier.is_at_call(first, caller, slot), later.is_callee(caller, slot, callee)
  require identical(later.bodies, earlier.bodies),
    later.callers == earlier.callers,
    later.callees == earlier.callees
  require later.keeps_all_but(earlier, -1)
  require later.verdicts.size == earlier.verdicts.size
    or (later.verdicts.size == earlier.verdicts.size + 1
      and callee == earlier.verdicts.size
      and is_start(later.bodies.copies, later.pair(callee), later.verdict(callee)))
  claim later.is_at_call(first, caller, slot)

  search_stays_under_way(earlier, later, first, caller)
  calls_stay_followed(earlier, later, first, caller, slot)
}

proof fn absorbing_follows_call(
  earlier: Search,
  later: Search,
  first: Int,
  caller: Int,
  slot: Int,
  callee: Int,
) {
  require earlier.is_at_call(first, caller, slot),
    earlier.is_callee(caller, slot, callee),
    callee < first
  require later.has_absorbed(earlier, caller, callee)
  claim later.is_under_way(first, caller) and later.has_followed(first, caller, slot + 1)

  prove earlier.is_fair(first, caller)
    and is_exact(earlier.bodies.copies, earlier.pair(callee), earlier.verdict(callee))

  search_stays_under_way(earlier, later, first, caller)
}

proof fn listing_follows_call(
  earlier: Search,
  later: Search,
  first: Int,
  caller: Int,
  slot: Int,
  callee: Int,
) {
  require earlier.is_at_call(first, caller, slot),
    earlier.is_callee(caller, slot, callee),
    callee >= first
  require identical(later.bodies, earlier.bodies), identical(later.verdicts, earlier.verdicts)
  require later.callers == earlier.callers + [u32(caller - first)],
    later.callees == earlier.callees + [u32(callee - first)]
  claim later.is_under_way(first, caller) and later.has_followed(first, caller, slot + 1)

  search_stays_under_way(earlier, later, first, caller)
  calls_stay_followed(earlier, later, first, caller, slot)
}

spec fn Search.has_absorbed(self, earlier: Search, caller: Int, callee: Int) -> Bool {
  identical(@bodies, earlier.bodies)
    and @callers == earlier.callers
    and @callees == earlier.callees
    and 0 <= caller < @verdicts.size
    and 0 <= callee < @verdicts.size
    and @verdicts.size == earlier.verdicts.size
    and @keeps_all_but(earlier, caller)
    and every shift: Shift {
      admits(@verdict(caller), shift)
        == (admits(earlier.verdict(caller), shift) and admits(earlier.verdict(callee), shift))
    }
}

proof fn passing_on_keeps_search(earlier: Search, later: Search, first: Int, end: Int, call: Int) {
  require earlier.is_under_way(first, end), 0 <= call < earlier.callers.size

  spec caller = first + earlier.callers[call]

  require later.has_absorbed(earlier, caller, first + earlier.callees[call])

  claim later.is_under_way(first, end) and later.is_passed_on(first, call)
  claim every other, callee in later.callees {
    if earlier.is_passed_on(first, other)
        and (first + callee != caller or later.verdict(caller) == earlier.verdict(caller)) {
      later.is_passed_on(first, other)
    }
  }

  search_stays_under_way(earlier, later, first, end)
}

// Once every call is followed and passed on, a verdict holds at any depth.
proof fn holds_down_to(search: Search, first: Int, at: Int, shift: Shift, depth: Int) {
  require search.is_under_way(first, search.verdicts.size), first <= at < search.verdicts.size
  require every call in 0..search.callers.size { search.passes_on(first, call, shift) }
  require admits(search.verdict(at), shift)
  decreases max(depth, 0)
  claim unites_down_to(search.bodies.copies, search.pair(at).0, search.pair(at).1, shift, depth)

  copies = search.bodies.copies
  pair = search.pair(at)
  prove search.is_fair(first, at) and search.has_followed(first, at, Int.max_value())
  prove explains_own_facts(copies, pair.0, pair.1, shift)
  if depth <= 0 { return }
  prove every other in first..search.verdicts.size {
    if admits(search.verdict(other), shift) {
      unites_down_to(copies, search.pair(other).0, search.pair(other).1, shift, depth - 1)
    }
  } by {
    holds_down_to(search, first, other, shift, depth - 1)
  }

  prove every slot in 0..copies.call_count(pair.0) {
    unites_down_to(
      copies,
      copies.callee(pair.0, slot),
      copies.callee(pair.1, slot),
      shift,
      depth - 1,
    )
  } by {
    called = called_pair(search.bodies, pair, slot)
    leaders_down_to(
      search.bodies,
      copies.callee(pair.0, slot),
      copies.callee(pair.1, slot),
      shift,
      depth - 1,
    )
    if search.unites(called, shift) {
      at_depth(copies, called.0, called.1, shift, Depth { calls: depth - 1 })
    }

    prove unites_down_to(copies, called.0, called.1, shift, depth - 1)
  }
}

proof fn holds(search: Search, first: Int, at: Int, shift: Shift) {
  require search.is_under_way(first, search.verdicts.size), first <= at < search.verdicts.size
  require every call in 0..search.callers.size { search.passes_on(first, call, shift) }
  require admits(search.verdict(at), shift)
  claim search.unites(search.pair(at), shift)

  prove every depth: Depth {
    unites_down_to(search.bodies.copies, search.pair(at).0, search.pair(at).1, shift, depth.calls)
  } by {
    holds_down_to(search, first, at, shift, depth.calls)
  }
}

proof fn overall_is_exact(search: Search, overall: Verdict, first: Int) {
  require search.is_under_way(first, search.verdicts.size),
    search.sums_up(overall, first, search.verdicts.size)
  claim is_exact(search.bodies.copies, search.pair(first), overall)

  prove every shift: Shift {
    if admits(overall, shift) { search.unites(search.pair(first), shift) }
  } by {
    holds(search, first, first, shift)
  }
}

proof fn all_are_settled(search: Search, first: Int) {
  require search.is_under_way(first, search.verdicts.size)
  require every call in 0..search.callers.size { search.is_passed_on(first, call) }
  claim search.is_settled_before(search.verdicts.size)

  prove every at in first..search.verdicts.size {
    every shift: Shift {
      if admits(search.verdict(at), shift) { search.unites(search.pair(at), shift) }
    }
  } by {
    holds(search, first, at, shift)
  }
}
