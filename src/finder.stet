// Decides whether passing one offset as an argument would unite two copies, and by what shift.
//
// Copies of different families are far apart. Within a family, the answer comes from the table in
// columns.stet if that has the family, and otherwise from the search in search.stet. Whether to
// build the table is chosen here too, which changes the time that's taken but no answer.
import ./bodies { Bodies }
import ./columns { Table, explains_all }
import ./families { find_families, find_shapes }
import ./search { Search }
import ./shifts { Shift, leaders_stand_for_copies, only_one_body_needs_no_shift, unites }
import ./verdicts { admits, is_exact }

// A family with more columns than this is searched instead, which bounds the table's memory.
const max_columns = 64

// The work on a family is wasted if it turns out to have too many columns. That costs little if
// it's allowed a few, and one more for every so many pairs that a search would try for each body.
const cheap_columns = 4
const pairs_per_column = 8

pub type Finder {
  pub readonly families: List<u32>,  // It's the same for copies that differ in nothing but offsets.
  pub readonly table: Table = Table {},  // A pair that it covers needs no search.
  search: Search,
}
  claim @search.is_settled()
  claim @families.size == @search.shapes.size
  claim @table.is_exact(@search.bodies, @families)
  claim every a in 0..@families.size {
    every b in 0..@families.size {
      if @families[a] == @families[b] { @search.shapes[a] == @search.shapes[b] }
    }
  }
  // No near match is missed because its copies are in different families.
  claim every a in 0..@families.size {
    every b in 0..@families.size {
      every shift: Shift {
        if unites(@search.bodies.copies, a, b, shift) { @families[a] == @families[b] }
      }
    }
  }

pub spec fn Finder.bodies(self) -> Bodies { @search.bodies }

pub fn Finder.new(bodies: Bodies) -> Finder {
  claim identical(result.bodies(), bodies)

  shapes = find_shapes(bodies.copies)
  families = find_families(bodies.copies, shapes)
  search = Search.new(bodies, shapes, families)
  Finder { families, search }
}

// Makes a Finder for comparing all the bodies of each family, and not just a few.
pub fn Finder.with_table(bodies: Bodies) -> Finder {
  claim identical(result.bodies(), bodies)

  var finder = Finder.new(bodies)
  if table_width(bodies, finder.families) is some(width) { finder.tabulate(width) }
  finder
}

// Returns the most columns that a family may have, or none if there are so few pairs of bodies that
// it's quicker to search them all.
fn table_width(bodies: Bodies, families: [u32]) -> Int? {
  var sizes = List.filled(bodies.leaders.size, u32(0)), pair_count = 0, body_count = 0
  for id, leader in bodies.leaders {
    if leader != id { continue }
    pair_count += sizes[families[id]]
    sizes[families[id]] += 1
    body_count += 1
  }

  if pair_count <= body_count { return none }
  min(cheap_columns + pair_count / body_count / pairs_per_column, max_columns)
}

fn Finder.tabulate(edit self, max_width: Int) {
  claim identical(@bodies(), old @bodies())

  @table = Table.new(@search.bodies, @families, max_width)
}

// Returns how two copies differ, if they don't share a body and one offset would unite them.
pub fn Finder.shift(edit self, a: Int, b: Int) -> Shift? {
  spec bodies = old @bodies()
  claim identical(@bodies(), bodies) and @families == old @families
  claim 0 <= a < bodies.leaders.size and 0 <= b < bodies.leaders.size

  // Rule 3, for two copies.
  claim if result is some(shift) {
    shift.amount != 0
      and bodies.leaders[a] != bodies.leaders[b]
      and unites(bodies.copies, a, b, shift)
  }

  claim every shift: Shift {
    if bodies.leaders[a] != bodies.leaders[b] and unites(bodies.copies, a, b, shift) {
      result is some(least) and admits(:near(least), shift)
    }
  }

  // A search has to go on while its pair still looks near, but a far one leaves no more than this.
  claim if result is none and bodies.leaders[a] != bodies.leaders[b] {
    @search.verdicts.size <= max(@search.max_remembered, old @search.verdicts.size)
  }

  pair = (@search.bodies.leaders[a], @search.bodies.leaders[b])
  proof leaders_stand_for_copies(bodies, a, b)
  if @families[pair.0] != @families[pair.1] { return none }

  verdict = @table.compare(pair) else @search.compare(pair)
  prove is_exact(bodies.copies, pair, verdict)
  proof only_one_body_needs_no_shift(bodies, a, b)
  prove admits(verdict, Shift { amount: 0, only: none }) == (pair.0 == pair.1)
  prove if pair.0 == pair.1 { admits(verdict, Shift { amount: 1, only: none }) }
  if verdict is :near(shift) { shift } else { none }
}

// A shift that unites two bodies of a family accounts for each of its columns.
pub proof fn columns_explain(finder: Finder, first: Int, a: Int, b: Int, shift: Shift) {
  spec bodies = finder.bodies()

  require every id in [first, a, b] { 0 <= id < bodies.leaders.size and bodies.leaders[id] == id }
  require finder.families[a] == finder.families[first], finder.families[b] == finder.families[first]

  claim if finder.table.listed(first) is some(columns) and unites(bodies.copies, a, b, shift) {
    a < finder.table.seats.size
      and b < finder.table.seats.size
      and explains_all(columns, finder.table.seats[a].rank, finder.table.seats[b].rank, shift)
  }
}
