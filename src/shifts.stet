// Decides whether passing one offset as an argument would unite two copies.
//
// That works when nothing but offsets differs, in the copies or in anything they call, and every
// offset that differs does so by the same amount. The united body takes one of them as an argument,
// hands it on to its callees, and finds the others at a fixed distance from it.
part proofs/shifts

import ./bodies { Bodies, one_body_agrees }
import ./columns { Column, Table, explains_all }
import ./copies { Copies, labels_are_facts }
import ./families { find_families, find_shapes }
import ./refinement { Partition }
import ./search { Search }
import ./verdicts { Verdict, admits, combine, is_exact }

// A family with more columns than this is searched instead, which bounds the table's memory.
const max_columns = 64

// Each offset that differs is `amount` larger in the second copy. `only` is their value in the
// first, if they all have the same one.
pub data Shift { amount: Int, only: Int? }

// Returns the words that follow "pass the offset", if it isn't the only one that differs.
pub fn Shift.caveat(self) -> Str {
  if @only is none { " and find the others from it" } else { "" }
}

// What a near match means: the shift accounts for every difference, at any depth of calls.
pub spec fn unites(copies: Copies, a: Int, b: Int, shift: Shift) -> Bool {
  opaque

  every depth: Depth { unites_down_to(copies, a, b, shift, depth.calls) }
}

pub spec data Depth { calls: Int }

pub spec fn unites_down_to(copies: Copies, a: Int, b: Int, shift: Shift, depth: Int) -> Bool {
  decreases max(depth, 0)

  if not explains_own_facts(copies, a, b, shift) { return false }
  depth <= 0 or every slot in 0..copies.call_count(a) {
    unites_down_to(copies, copies.callee(a, slot), copies.callee(b, slot), shift, depth - 1)
  }
}

pub spec fn explains_own_facts(copies: Copies, a: Int, b: Int, shift: Shift) -> Bool {
  differ_only_in_offsets(copies, a, b) and every fact in 0..copies.fact_count(a) {
    explains_values(shift, copies.value(a, fact), copies.value(b, fact))
  }
}

pub spec fn explains_values(shift: Shift, left: Int, right: Int) -> Bool {
  left == right or (right == left + shift.amount and (shift.only is none or shift.only == left))
}

pub spec fn differ_only_in_offsets(copies: Copies, a: Int, b: Int) -> Bool {
  0 <= a < copies.labels.size
    and 0 <= b < copies.labels.size
    and copies.routine_of(a) == copies.routine_of(b)
    and every fact in 0..copies.fact_count(a) {
      copies.is_offset(a, fact) or copies.value(a, fact) == copies.value(b, fact)
    }
}

pub type Finder {
  pub readonly families: List<u32>,  // It's the same for copies that differ in nothing but offsets.
  pub readonly table: Table = Table {},  // A pair that it covers needs no search.
  search: Search,
}
  claim @search.is_settled()
  claim @families.size == @search.shapes.size
  claim @table.is_exact(@search.bodies, @families)
  claim every a in 0..@families.size {
    every b in 0..@families.size {
      if @families[a] == @families[b] { @search.shapes[a] == @search.shapes[b] }
    }
  }
  // No near match is missed because its copies are in different families.
  claim every a in 0..@families.size {
    every b in 0..@families.size {
      every shift: Shift {
        if unites(@search.bodies.copies, a, b, shift) { @families[a] == @families[b] }
      }
    }
  }

pub spec fn Finder.bodies(self) -> Bodies { @search.bodies }

pub fn Finder.new(bodies: Bodies) -> Finder {
  claim identical(result.bodies(), bodies)

  shapes = find_shapes(bodies.copies)
  families = find_families(bodies.copies, shapes)
  search = Search.new(bodies, shapes, families)
  Finder { families, search }
}

// Makes a Finder for comparing all the bodies of each family, and not just a few.
pub fn Finder.with_table(bodies: Bodies) -> Finder {
  claim identical(result.bodies(), bodies)

  var finder = Finder.new(bodies)
  var sizes = List.filled(bodies.leaders.size, u32(0)), pair_count = 0, body_count = 0
  for id, leader in bodies.leaders {
    if leader != id { continue }
    pair_count += sizes[finder.families[id]]
    sizes[finder.families[id]] += 1
    body_count += 1
  }

  // A family may turn out to have too many columns. That wastes little if the limit is a few, and
  // beyond those, a small part of the pairs that each body is in.
  if pair_count > body_count {
    finder.tabulate(min(4 + pair_count / body_count / 8, max_columns))
  }

  finder
}

fn Finder.tabulate(edit self, max_width: Int) {
  claim identical(@bodies(), old @bodies())

  @table = Table.new(@search.bodies, @families, max_width)
}

// Returns how two copies differ, if they don't share a body and one offset would unite them.
pub fn Finder.shift(edit self, a: Int, b: Int) -> Shift? {
  spec bodies = old @bodies()
  claim identical(@bodies(), bodies) and @families == old @families
  claim 0 <= a < bodies.leaders.size and 0 <= b < bodies.leaders.size

  // Rule 3, for two copies.
  claim if result is some(shift) {
    shift.amount != 0
      and bodies.leaders[a] != bodies.leaders[b]
      and unites(bodies.copies, a, b, shift)
  }

  claim every shift: Shift {
    if bodies.leaders[a] != bodies.leaders[b] and unites(bodies.copies, a, b, shift) {
      result is some(least) and admits(:near(least), shift)
    }
  }

  // A search has to go on while its pair still looks near, but a far one leaves no more than this.
  claim if result is none and bodies.leaders[a] != bodies.leaders[b] {
    @search.verdicts.size <= max(@search.max_remembered, old @search.verdicts.size)
  }

  pair = (@search.bodies.leaders[a], @search.bodies.leaders[b])
  proof leaders_stand_for_copies(bodies, a, b)
  if @families[pair.0] != @families[pair.1] { return none }

  verdict = if @table.columns_of(pair.0) is some(columns) {
    column_verdict(columns, @table.seats[pair.0].rank, @table.seats[pair.1].rank)
  } else {
    @search.compare(pair)
  }

  prove is_exact(bodies.copies, pair, verdict)
  proof only_one_body_needs_no_shift(bodies, a, b)
  prove admits(verdict, Shift { amount: 0, only: none }) == (pair.0 == pair.1)
  prove if pair.0 == pair.1 { admits(verdict, Shift { amount: 1, only: none }) }
  if verdict is :near(shift) { shift } else { none }
}

fn column_verdict(columns: [Column], left: Int, right: Int) -> Verdict {
  claim every shift: Shift {
    admits(result, shift) == explains_all(columns, left, right, shift)
  }

  var verdict = Verdict.equal
  for column in columns {
    amount = column[right] - column[left]
    if amount != 0 {
      verdict = combine(verdict, :near(Shift { amount, only: column[left] }))
      if verdict is :far { break }
    }
  }

  verdict
}
