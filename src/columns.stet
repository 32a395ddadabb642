// Lists the offsets in which each family's bodies differ, so that comparing two needs no search.
//
// Any chain of calls and any fact at its end make a column, with a value for each body of a family.
// There's no end to the chains in a recursion, but they mostly repeat a few columns, such as one
// for each field that's read. So each new column is passed on to the callers until none is new.
part proofs/columns

import ./bodies { Bodies }
import ./copies { Copies }
import ./pair_set { Pair }
import ./seating { Seat, are_seated, arrange, calls_have_one_target, have_one_target }
import ./shifts {
  Depth, Shift, callees_are_united, differ_only_in_offsets, explains_own_facts, explains_values,
  leaders_down_to, leaders_stand_for_copies, one_body_down_to, unites, unites_down_to,
}
import ./verdicts { Verdict, admits, combine }

// One offset's value in each body of a family, by rank.
pub type Column = List<Int>

// A table that's empty has no family's columns.
pub data Table {
  seats: List<Seat> = [],             // for each copy, its family and its body's rank in that
  columns: List<List<Column>?> = [],  // for each family, unless it has too many
}

// Returns every column of this copy's family that isn't constant, if the table has them.
pub fn Table.columns_of(self, id: Int) -> [Column]? {
  claim result == @listed(id)

  try @columns[(try @seats.get(id)).class]
}

// Returns the verdict on two bodies of one family, if the table has that family's columns.
pub fn Table.compare(self, pair: Pair) -> Verdict? {
  claim (result is none) == (@listed(pair.0) is none)
  claim if result is some(verdict) and @listed(pair.0) is some(columns) {
    pair.1 < @seats.size and every shift: Shift {
      admits(verdict, shift)
        == explains_all(columns, @seats[pair.0].rank, @seats[pair.1].rank, shift)
    }
  }

  column_verdict(try @columns_of(pair.0), @seats[pair.0].rank, @seats[pair.1].rank)
}

fn column_verdict(columns: [Column], left: Int, right: Int) -> Verdict {
  claim every shift: Shift {
    admits(result, shift) == explains_all(columns, left, right, shift)
  }

  var verdict = Verdict.equal
  for column in columns {
    amount = column[right] - column[left]
    if amount != 0 {
      verdict = combine(verdict, :near(Shift { amount, only: column[left] }))
      if verdict is :far { break }
    }
  }

  verdict
}

pub spec fn Table.listed(self, id: Int) -> [Column]? {
  try (try @columns.get((try @seats.get(id)).class))
}

// A shift unites two bodies of a family exactly if it accounts for each of their columns.
pub spec fn Table.is_exact(self, bodies: Bodies, labels: [u32]) -> Bool {
  opaque

  every a in 0..labels.size {
    every b in 0..labels.size {
      if labels[a] == labels[b]
          and bodies.leaders.get(a) == u32.of(a)
          and bodies.leaders.get(b) == u32.of(b)
          and @listed(a) is some(columns) {
        @listed(b) == columns and every shift: Shift {
          unites(bodies.copies, a, b, shift)
            == explains_all(columns, @seats[a].rank, @seats[b].rank, shift)
        }
      }
    }
  }
}

pub spec fn explains_all(columns: [Column], i: Int, j: Int, shift: Shift) -> Bool {
  every column in columns { explains(column, i, j, shift) }
}

pub spec fn explains(column: [Int], i: Int, j: Int, shift: Shift) -> Bool {
  0 <= i < column.size and 0 <= j < column.size and explains_values(shift, column[i], column[j])
}

// `members` has the leaders of each family.
type Families { bodies: read Bodies, members: List<List<u32>>, seats: List<Seat> }
  claim are_seated(@bodies, @members, @seats, @bodies.leaders.size)
  claim have_one_target(@bodies, @members, @seats.map(seat => seat.class))
  claim every leaders in @members {
    every a in leaders {
      every b in leaders { differ_only_in_offsets(@bodies.copies, a, b) }
    }
  }

// The call number `slot` of each body in the family `caller`.
type Call { caller: Size, slot: Size }

// A family has gained a column, or with none, has too many.
type News { family: Size, column: Column? }

type Draft {
  families: read Families,
  max_width: Int,
  columns: List<List<Column>?>,
  news: List<News> = [],  // what the callers haven't been told
}
  claim @columns.size == @families.members.size
  claim every family, found in @columns {
    if found is some(columns) {
      every column in columns { @families.is_real(family, column) }
    }
  }
  claim every each in @news { @families.is_true(each) }

// Copies have the same label if they differ in nothing but offsets. A family is left out if it has
// more than `max_width` columns, or its bodies call different ones of a family that's left out.
pub fn Table.new(bodies: Bodies, labels: [u32], max_width: Int) -> Table {
  proved require labels.size == bodies.leaders.size and every a in 0..labels.size {
    every b in 0..labels.size {
      if labels[a] == labels[b] { differ_only_in_offsets(bodies.copies, a, b) }
    }
  }

  claim result.is_exact(bodies, labels)

  (members, seats) = arrange(bodies, labels)
  if not calls_have_one_target(bodies, members, seats) {
    panic("the refinement left a family whose bodies call different families")
  }

  families = Families { bodies, members, seats }
  columns = find_columns(families, max_width)
  Table { seats: take families.seats, columns }
}

fn find_columns(families: Families, max_width: Int) -> List<List<Column>?> {
  claim result.size == families.members.size
  claim every family, found in result {
    every trial: Trial {
      if found is not none and families.has(family, trial) {
        allows(found, trial) == families.unites(family, trial)
      }
    }
  }

  count = families.members.size
  var draft = Draft { families, max_width, columns: List.filled(count, some(List<Column>())) }
  for family in 0..count {
    invariant identical(draft.families, families) and draft.has_own_facts(family)
    invariant every each in 0..count {
      every trial: Trial { draft.seems_to_allow(each, trial) }
    }

    draft.add_own_facts(family)
  }

  callers = families.callers()
  while not draft.news.is_empty() {
    invariant draft.follows_calls()

    draft.tell_callers(callers)
  }

  prove every family in 0..count {
    every trial: Trial {
      if families.has(family, trial) and allows(draft.columns[family], trial) {
        families.unites(family, trial)
      }
    }
  } by {
    allowed_is_united(draft, family, trial)
  }

  take draft.columns
}

// Lists the calls that lead to each family.
fn Families.callers(self) -> List<List<Call>> {
  claim @are_callers(result)

  var callers = List.filled(@members.size, List<Call>())
  for caller, leaders in @members {
    invariant @lists_calls(callers, caller, 0)

    for slot, callee in @bodies.copies.calls.successors(leaders[0]) {
      invariant @lists_calls(callers, caller, slot)

      callers[@seats[callee].class].push(Call { caller, slot })
    }
  }

  callers
}

// Returns the rank of the body that each of the caller's bodies reaches by this call.
fn Families.callee_ranks(self, call: Call) -> List<u32> {
  proved require @is_call(call)
  claim result.size == @members[call.caller].size
  claim every i, rank in result { rank == @callee(call, i).rank }

  calls = @bodies.copies.calls
  @members[call.caller].map(id => @seats[calls.successors(id)[call.slot]].rank)
}

fn Draft.add_own_facts(edit self, family: Size) {
  proved require family < @columns.size
  claim @narrows(old self)
  claim every trial: Trial { @has_own_facts_for(family, trial) }

  copies = @families.bodies.copies
  leaders = @families.members[family]
  for fact in 0..copies.fact_values(leaders[0]).size {
    invariant @narrows(old self) and every trial: Trial {
      if @families.has(family, trial) and allows(@columns[family], trial) {
        every done in 0..fact {
          explains_values(
            trial.shift,
            copies.value(leaders[trial.left], done),
            copies.value(leaders[trial.right], done),
          )
        }
      }
    }

    column = leaders.map(id => copies.fact_values(id)[fact])
    proof own_column_is_real(@families, family, fact, column)
    @add(News { family, column })
  }
}

// Passes on one piece of news.
fn Draft.tell_callers(edit self, callers: [List<Call>]) {
  proved require @families.are_callers(callers) and @follows_calls()
  claim identical(@families, old @families) and @follows_calls()
  claim every family, found in @columns {
    every trial: Trial {
      if allows(found, trial) { allows((old @columns)[family], trial) }
    }
  }

  news = @news.pop() else return
  spec start = self
  for done, call in callers[news.family] {
    // A caller that has heard the news goes on ruling out all that the news does.
    invariant every each in callers[news.family][..done] { @has_heard(each, news) }

    @tell(call, news)
  }

  proof telling_follows_calls(old self, start, self, callers, news)
}

fn Draft.tell(edit self, call: Call, news: News) {
  proved require @families.leads_to(call, news.family) and @families.is_true(news)
  claim @narrows(old self) and @has_heard(call, news)

  if @columns[call.caller] is none { return }
  ranks = @families.callee_ranks(call)
  if ranks.all(rank => rank == ranks[0]) { return }

  column = news.column.map(values => ranks.map(rank => values[rank]))
  proof if news.column is some(values) and column is some(passed) {
    passed_column_is_real(@families, call, news.family, values, passed)
  }

  @add(News { family: call.caller, column })
}

// Records this and queues it for the callers, unless it's known or tells no two bodies apart.
fn Draft.add(edit self, take news: News) {
  proved require @families.is_true(news)
  claim @narrows(old self)
  claim every trial: Trial {
    if @families.has((old news).family, trial) and allows(@columns[(old news).family], trial) {
      (old news).allows(trial)
    }
  }

  edit columns = @columns[news.family] else return
  if news.column is some(column) {
    if column.all(value => value == column[0]) or columns.has(column) { return }
    if columns.size < @max_width {
      columns.push(column)
      @news.push(news)
      return
    }
  }

  @columns[news.family] = none
  @news.push(News { family: news.family, column: none })
}
