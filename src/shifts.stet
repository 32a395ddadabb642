// Decides whether passing one offset as an argument would unite two copies.
//
// That works when nothing but offsets differs, in the copies or in anything they call, and every
// offset that differs does so by the same amount. The united body takes one of them as an argument,
// hands it on to its callees, and finds the others at a fixed distance from it.
part proofs/shifts

import ./bodies { Bodies, one_body_agrees }
import ./columns { Column, Table, explains_all }
import ./copies { Copies, labels_are_facts }
import ./buckets { Buckets, members_are }
import ./families { are_shapes, find_families, find_shapes }
import ./pair_set { Pair, PairSet }
import ./refinement { Partition }
import ./verdicts { Verdict, admits, combine, is_exact, is_far }

// A search that visits no more pairs than this is cheaper to repeat than to remember.
const short_search = 32

// Past this many verdicts, which take about half a gigabyte, they're forgotten, except that a bit
// is kept for each pair that was far.
const max_remembered = 1 << 23

// A family with more columns than this is searched instead, which bounds the table's memory.
const max_columns = 64

// Each offset that differs is `amount` larger in the second copy. `only` is their value in the
// first, if they all have the same one.
pub data Shift { amount: Int, only: Int? }

// Returns the words that follow "pass the offset", if it isn't the only one that differs.
pub fn Shift.caveat(self) -> Str {
  if @only is none { " and find the others from it" } else { "" }
}

// What a near match means: the shift accounts for every difference, at any depth of calls.
pub spec fn unites(copies: Copies, a: Int, b: Int, shift: Shift) -> Bool {
  opaque

  every depth: Depth { unites_down_to(copies, a, b, shift, depth.calls) }
}

pub spec data Depth { calls: Int }

pub spec fn unites_down_to(copies: Copies, a: Int, b: Int, shift: Shift, depth: Int) -> Bool {
  decreases max(depth, 0)

  if not explains_own_facts(copies, a, b, shift) { return false }
  depth <= 0 or every slot in 0..copies.call_count(a) {
    unites_down_to(copies, copies.callee(a, slot), copies.callee(b, slot), shift, depth - 1)
  }
}

pub spec fn explains_own_facts(copies: Copies, a: Int, b: Int, shift: Shift) -> Bool {
  differ_only_in_offsets(copies, a, b) and every fact in 0..copies.fact_count(a) {
    explains_values(shift, copies.value(a, fact), copies.value(b, fact))
  }
}

pub spec fn explains_values(shift: Shift, left: Int, right: Int) -> Bool {
  left == right or (right == left + shift.amount and (shift.only is none or shift.only == left))
}

pub spec fn differ_only_in_offsets(copies: Copies, a: Int, b: Int) -> Bool {
  0 <= a < copies.labels.size
    and 0 <= b < copies.labels.size
    and copies.routine_of(a) == copies.routine_of(b)
    and every fact in 0..copies.fact_count(a) {
      copies.is_offset(a, fact) or copies.value(a, fact) == copies.value(b, fact)
    }
}

// Each Pair here is two bodies that are reached by the same calls, given by their leaders.
type Search {
  bodies: read Bodies,
  shapes: List<u32>,  // It's the same for copies whose own facts differ in nothing but offsets.
  verdicts: Map<Pair, Verdict>,
  // Most pairs are far, so this is enough to spare most searches from being repeated.
  far: PairSet,
  // The calls between the pairs that a search adds, as positions counted from the first of them.
  callers: List<u32> = [],
  callees: List<u32> = [],
}
  claim are_shapes(@bodies.copies, @shapes)
  claim every pair: Pair {
    if @far.holds(pair) { is_far(@bodies.copies, pair) }
  }

pub type Finder {
  pub readonly families: List<u32>,  // It's the same for copies that differ in nothing but offsets.
  pub readonly table: Table = Table {},  // A pair that it covers needs no search.
  search: Search,
  // Tests lower these limits.
  short_search: Int = short_search,
  max_remembered: Int = max_remembered,
}
  // Between searches, each verdict covers all that its pair calls. Without them, each routine of a
  // large recursion would search the whole of it again.
  claim @search.is_settled_before(@search.verdicts.size)
  claim @families.size == @search.shapes.size
  claim @table.is_exact(@search.bodies, @families)
  claim every a in 0..@families.size {
    every b in 0..@families.size {
      if @families[a] == @families[b] { @search.shapes[a] == @search.shapes[b] }
    }
  }
  // No near match is missed because its copies are in different families.
  claim every a in 0..@families.size {
    every b in 0..@families.size {
      every shift: Shift {
        if unites(@search.bodies.copies, a, b, shift) { @families[a] == @families[b] }
      }
    }
  }

pub spec fn Finder.bodies(self) -> Bodies { @search.bodies }

pub fn Finder.new(bodies: Bodies) -> Finder {
  claim identical(result.bodies(), bodies)

  shapes = find_shapes(bodies.copies)
  families = find_families(bodies.copies, shapes)

  // Only leaders are paired, so the other copies are kept out of their way.
  far = PairSet.new(List.filled_by(families.size, id => if bodies.leaders[id] == id {
    families[id]
  } else {
    u32(id)
  }))

  Finder { families, search: Search { bodies, shapes, verdicts: Map(), far } }
}

// Makes a Finder for comparing all the bodies of each family, and not just a few.
pub fn Finder.with_table(bodies: Bodies) -> Finder {
  claim identical(result.bodies(), bodies)

  var finder = Finder.new(bodies)
  var sizes = List.filled(bodies.leaders.size, u32(0)), pair_count = 0, body_count = 0
  for id, leader in bodies.leaders {
    if leader != id { continue }
    pair_count += sizes[finder.families[id]]
    sizes[finder.families[id]] += 1
    body_count += 1
  }

  // A family may turn out to have too many columns. That wastes little if the limit is a few, and
  // beyond those, a small part of the pairs that each body is in.
  if pair_count > body_count {
    finder.tabulate(min(4 + pair_count / body_count / 8, max_columns))
  }

  finder
}

fn Finder.tabulate(edit self, max_width: Int) {
  claim identical(@bodies(), old @bodies())

  @table = Table.new(@search.bodies, @families, max_width)
}

// Returns how two copies differ, if they don't share a body and one offset would unite them.
pub fn Finder.shift(edit self, a: Int, b: Int) -> Shift? {
  spec bodies = old @bodies()
  claim identical(@bodies(), bodies) and @families == old @families
  claim 0 <= a < bodies.leaders.size and 0 <= b < bodies.leaders.size

  // Rule 3, for two copies.
  claim if result is some(shift) {
    shift.amount != 0
      and bodies.leaders[a] != bodies.leaders[b]
      and unites(bodies.copies, a, b, shift)
  }

  claim every shift: Shift {
    if bodies.leaders[a] != bodies.leaders[b] and unites(bodies.copies, a, b, shift) {
      result is some(least) and admits(:near(least), shift)
    }
  }

  // A search has to go on while its pair still looks near, but a far one leaves no more than this.
  claim if result is none and bodies.leaders[a] != bodies.leaders[b] {
    @search.verdicts.size <= max(@max_remembered, old @search.verdicts.size)
  }

  edit search = @search
  pair = (search.bodies.leaders[a], search.bodies.leaders[b])
  proof leaders_stand_for_copies(bodies, a, b)
  proof own_facts_come_first(bodies.copies, pair)
  if @families[pair.0] != @families[pair.1] { return none }

  verdict = if @table.columns_of(pair.0) is some(columns) {
    column_verdict(columns, @table.seats[pair.0].rank, @table.seats[pair.1].rank)
  } else {
    if own_verdict(search.bodies.copies, search.shapes, pair) is :far { return none }
    if search.verdicts.size > @max_remembered { search.forget_all() }

    first = search.verdicts.size
    root = search.position(pair)
    if root < first {
      search.verdicts.value_at(root)
    } else {
      search.run(first, @short_search, @max_remembered)
    }
  }

  prove is_exact(bodies.copies, pair, verdict)
  proof only_one_body_needs_no_shift(bodies, a, b)
  prove admits(verdict, Shift { amount: 0, only: none }) == (pair.0 == pair.1)
  prove if pair.0 == pair.1 { admits(verdict, Shift { amount: 1, only: none }) }
  if verdict is :near(shift) { shift } else { none }
}

// Returns the pair's position in `verdicts`. If it's new, its verdict needn't cover its callees.
fn Search.position(edit self, pair: Pair) -> Int {
  claim 0 <= result < @verdicts.size and @pair(result) == pair
  claim if result < old @verdicts.size {
    @entries() == old @entries()
  } else {
    @verdicts.size == result + 1
      and @entries()[..result] == old @entries()
      and is_start(@bodies.copies, pair, @verdict(result))
  }

  if @verdicts.position(pair) is some(known) { return known }
  @verdicts[pair] = if @far.has(pair) { :far } else { own_verdict(@bodies.copies, @shapes, pair) }
  @verdicts.size - 1
}

// Visits what the newest pair calls, which is at `first`, and returns its full verdict.
fn Search.run(edit self, first: Size, short_size: Int, max_size: Int) -> Verdict {
  proved require @verdicts.size == first + 1 and @is_settled_before(first)
  proved require is_start(@bodies.copies, @pair(first), @verdict(first))
  claim is_exact(@bodies.copies, (old self).pair(first), result)
  claim @is_settled_before(@verdicts.size)
  claim if result is :far { @verdicts.size <= max(max_size, first) }

  var overall = Verdict.equal, at = first
  @callers.clear()
  @callees.clear()
  while at < @verdicts.size {
    invariant first <= at <= @verdicts.size and @pair(first) == (old self).pair(first)
    invariant @is_under_way(first, at) and @sums_up(overall, first, at)

    // The limit holds throughout a search that's known to be far, and not just at its end.
    invariant overall is not :far or @verdicts.size <= max_size

    // Nothing that a far pair calls can change its verdict.
    if @verdicts.value_at(at) is not :far { @add_callees(at, first) }
    overall = combine(overall, @verdicts.value_at(at))
    at += 1
    if at - first <= short_size and (overall is :far or at == @verdicts.size) {
      proof if at == @verdicts.size { overall_is_exact(self, overall, first) }
      @forget_from(first)
      return overall
    }

    // Going on would only find more to remember, and there's no room for that.
    if overall is :far and @verdicts.size > max_size {
      @pass_verdicts_to_callers(first, proof_only(at))
      @forget_all()
      return overall
    }
  }

  proof overall_is_exact(self, overall, first)
  @pass_verdicts_to_callers(first, proof_only(at))
  proof all_are_settled(self, first)
  overall
}

fn Search.forget_all(edit self) {
  proved require every at in 0..@verdicts.size {
    if @verdict(at) is :far { is_far(@bodies.copies, @pair(at)) }
  }

  claim @verdicts.size == 0

  for at in 0..@verdicts.size {
    if @verdicts.value_at(at) is :far { @far.add(@verdicts.key_at(at)) }
  }

  @verdicts.clear()
}

fn Search.forget_from(edit self, first: Size) {
  proved require first <= @verdicts.size
  claim @entries() == (old @entries())[..first]

  while @verdicts.size > first {
    @verdicts.swap_remove(copy @verdicts.key_at(@verdicts.size - 1))
  }
}

fn Search.add_callees(edit self, caller: Size, first: Size) {
  proved require first <= caller < @verdicts.size and @is_under_way(first, caller)
  claim @is_under_way(first, caller + 1) and @keeps_all_but(old self, caller)

  bodies = @bodies
  (left, right) = @verdicts.key_at(caller)
  right_callees = bodies.copies.calls.successors(right)
  for slot, left_callee in bodies.copies.calls.successors(left) {
    invariant @is_under_way(first, caller)
      and @keeps_all_but(old self, caller)
      and @has_followed(first, caller, slot)

    pair = (bodies.leaders[left_callee], bodies.leaders[right_callees[slot]])
    proof pair_stands_for_call(bodies, (left, right), slot, pair)
    if pair.0 == pair.1 { continue }

    spec before = self
    callee = @position(pair)
    proof adding_keeps_search(before, self, first, caller, slot, callee)
    spec added = self
    if callee < first {
      _ = @absorb(caller, callee)
      proof absorbing_follows_call(added, self, first, caller, slot, callee)
    } else {
      @callers.push(u32(caller - first))
      @callees.push(u32(callee - first))
      proof listing_follows_call(added, self, first, caller, slot, callee)
    }
  }
}

fn Search.pass_verdicts_to_callers(edit self, first: Size, end: ProofOnly<Int>) {
  proved require @is_under_way(first, end)
  claim @is_under_way(first, end) and @verdicts.size == old @verdicts.size
  claim every call in 0..@callers.size { @is_passed_on(first, call) }

  count = @verdicts.size - first
  calls_to = Buckets.new(@callees, count)
  var changed = List.filled_by(count, callee => callee)
  prove every each in 0..count { changed[each] == each and changed.has(each) }
  while changed.pop() is some(callee) {
    invariant every each in changed { 0 <= each < count }
    invariant every call, each in @callees { @is_passed_on(first, call) or changed.has(Int(each)) }

    proof members_are(calls_to, @callees, callee)
    for done, call in calls_to.members(callee) {
      invariant every other, each in @callees {
        @is_passed_on(first, other)
          or changed.has(Int(each))
          or calls_to.members(callee)[done..].has(u32(other))
      }

      caller = Int(@callers[call])
      spec before = self
      if @absorb(first + caller, first + callee) { changed.push(caller) }
      proof passing_on_keeps_search(before, self, first, end, call)
    }
  }
}

// Returns whether the callee's verdict changed the caller's.
fn Search.absorb(edit self, caller: Int, callee: Int) -> Bool {
  claim @has_absorbed(old self, caller, callee)
  claim result == (@verdict(caller) != (old self).verdict(caller))

  combined = combine(@verdicts.value_at(caller), @verdicts.value_at(callee))
  replace(edit @verdicts.value_at(caller), combined) != combined
}

fn own_verdict(copies: Copies, shapes: [u32], pair: Pair) -> Verdict {
  proved require are_shapes(copies, shapes)
  claim is_own(copies, pair, result)

  if shapes[pair.0] != shapes[pair.1] { return :far }

  var verdict = Verdict.equal
  others = copies.fact_values(pair.1)
  for at, value in copies.fact_values(pair.0) {
    invariant every shift: Shift {
      admits(verdict, shift) == every fact in 0..at {
        explains_values(shift, copies.value(pair.0, fact), copies.value(pair.1, fact))
      }
    }

    amount = others[at] - value
    if amount != 0 {
      verdict = combine(verdict, :near(Shift { amount, only: value }))
    }
  }

  verdict
}

fn column_verdict(columns: [Column], left: Int, right: Int) -> Verdict {
  claim every shift: Shift {
    admits(result, shift) == explains_all(columns, left, right, shift)
  }

  var verdict = Verdict.equal
  for column in columns {
    amount = column[right] - column[left]
    if amount != 0 {
      verdict = combine(verdict, :near(Shift { amount, only: column[left] }))
      if verdict is :far { break }
    }
  }

  verdict
}
