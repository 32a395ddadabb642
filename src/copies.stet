// Finds every copy that a compiler would make, with the values of its facts and the copies it
// calls.
//
// Each type that's passed to a routine needs a layout. The input has only so many, so the search
// ends even if a routine calls itself with ever larger types.
import graph { Graph }
import ./arrivals { is_finished }
import ./meaning {
  has_callees, has_facts, is_callee, is_term, offset_at, type_at, types_at, value_of,
}
import ./program { Program, Use }
import ./routine { Routine }
import ./rows { Rows }
import ./syntax { BadInput }
import ./types { Layout, TypeId, Types }

// Copies are numbered as they're found: first the `use` lines, and then breadth first.
pub type Copies {
  pub readonly program: Program,
  pub readonly calls: Graph,  // A copy's edges are in the order of its routine's `calls`.
  pub readonly labels: List<u32> = [],
  pub readonly terms: Rows,  // For each copy, its routine and then its arguments.
  fact_rows: Rows,  // For each label, its routine and then the values of that routine's `facts`.
}
  claim @labels.size == @terms.all.size, @calls.node_count == @terms.all.size, is_finished(@calls)
  // Each copy has the facts and the callees that its own types give it.
  claim every id, label in @labels {
    label < @fact_rows.all.size and has_facts(@program, @terms.all[id], @fact_rows.all[label])
  }
  claim every id, term in @terms.all {
    has_callees(@program, term, @calls.successors(id), @terms.all)
  }
  // So no copy is lost, as long as those that the program uses are there.
  claim has_uses(@program.uses, @terms.all)
  // And none is there without a reason. Rows has no term twice.
  claim every id, term in @terms.all {
    is_used(@program.uses, term) or has_earlier_caller(@calls, id)
  }

// What a place is in one copy.
type Found { type_id: TypeId, offset: Int = 0 }

pub fn Copies.find_all(take program: Program) -> Copies {
  claim if succeeds { identical(result.program, program) }

  var terms = terms_of_uses(program), fact_rows = Rows.new()
  var labels = List<u32>(), calls = Graph.new()
  var row = List<Int>(), found = List<Found>()  // These are scratch space.
  while labels.size < terms.count() {
    invariant labels.size <= terms.all.size and calls.node_count == labels.size
    invariant calls.first_edge(0) == 0 and calls.first_edge(calls.node_count) == calls.targets.size
    invariant every id in 0..labels.size { calls.first_edge(id) <= calls.first_edge(id + 1) }
    invariant every callee in calls.targets { callee < terms.all.size }

    // The copies that have a label are finished, and the rest of `terms` are waiting their turn.
    invariant every id, label in labels {
      label < fact_rows.all.size and has_facts(program, terms.all[id], fact_rows.all[label])
    }

    invariant every id in 0..labels.size {
      has_callees(program, terms.all[id], calls.successors(id), terms.all)
    }

    invariant has_uses(program.uses, terms.all)
    invariant every id, term in terms.all {
      is_used(program.uses, term) or has_earlier_caller(calls, id)
    }

    id = labels.size
    {
      find_places(program, terms.row(id), edit found, edit row)
      find_facts(program, terms.row(id), found, edit row)
      labels.push(fact_rows.add(row))
      add_callees(program, id, found, edit terms, edit calls, edit row)
    } catch BadInput(bad) {
      fail BadInput { line: bad.line, message: "in {spell(program, terms.row(id))}, {bad.message}" }
    }
  }

  Copies { program, calls, labels, terms, fact_rows }
}

spec fn term_of(use: Use) -> [Int] { [use.routine] + use.arguments.map(id => Int(id)) }

spec fn has_uses(uses: [Use], terms: [List<Int>]) -> Bool {
  every use in uses { terms.has(term_of(use)) }
}

spec fn is_used(uses: [Use], term: [Int]) -> Bool {
  any use in uses { term_of(use) == term }
}

spec fn has_earlier_caller(calls: Graph, id: Int) -> Bool {
  any caller in 0..min(id, calls.node_count) {
    any callee in calls.successors(caller) { callee == id }
  }
}

fn terms_of_uses(program: Program) -> Rows {
  claim if succeeds { has_uses(program.uses, result.all) }
  claim if succeeds {
    every term in result.all { is_used(program.uses, term) }
  }

  var terms = Rows.new(), row = List<Int>()
  for use in program.uses {
    row = [use.routine]
    for at, argument in use.arguments {
      invariant row == [use.routine] + use.arguments[..at].map(id => Int(id))

      _ = layout_of(program.types, argument, use.line)
      row.push(Int(argument))
    }

    _ = terms.add(row)
  }

  terms
}

pub fn Copies.count(self) -> Int { @labels.size }

pub fn Copies.routine_id(self, id: Int) -> Int {
  claim 0 <= id < @labels.size and result == @routine_of(id)

  @terms.row(id)[0]
}

pub fn Copies.routine(self, id: Int) -> read Routine { @program.routines[@routine_id(id)] }

// Returns a value for each of the routine's `facts`. That of `pointers` is as in a Layout.
pub fn Copies.fact_values(self, id: Int) -> [Int] {
  claim 0 <= id < @labels.size and result.size == @fact_count(id)
  claim every fact, value in result { @value(id, fact) == value }

  @fact_rows.row(@labels[id])[1..]
}

pub spec fn Copies.routine_of(self, id: Int) -> Int {
  require 0 <= id < @labels.size
  claim 0 <= result < @program.routines.size

  @terms.all[id][0]
}

pub spec fn Copies.fact_count(self, id: Int) -> Int {
  require 0 <= id < @labels.size

  @program.routines[@routine_of(id)].facts.size
}

pub spec fn Copies.call_count(self, id: Int) -> Int {
  require 0 <= id < @labels.size

  @program.routines[@routine_of(id)].calls.size
}

pub spec fn Copies.callee(self, id: Int, slot: Int) -> Int {
  require 0 <= id < @labels.size, 0 <= slot < @call_count(id)
  claim 0 <= result < @labels.size

  @calls.targets[@calls.first_edge(id) + slot]
}

pub spec fn Copies.is_offset(self, id: Int, fact: Int) -> Bool {
  require 0 <= id < @labels.size, 0 <= fact < @fact_count(id)

  @program.routines[@routine_of(id)].facts.key_at(fact).kind is :offset
}

// The value that the copy's types give to its routine's fact number `fact`.
pub spec fn Copies.value(self, id: Int, fact: Int) -> Int {
  require 0 <= id < @labels.size, 0 <= fact < @fact_count(id)

  routine = @program.routines[@routine_of(id)]
  value_of(@program.types, routine, @terms.all[id][1..], routine.facts.key_at(fact)) else never
}

pub spec fn Copies.own_facts_agree(self, a: Int, b: Int) -> Bool {
  0 <= a < @labels.size
    and 0 <= b < @labels.size
    and @routine_of(a) == @routine_of(b)
    and every fact in 0..@fact_count(a) { @value(a, fact) == @value(b, fact) }
}

// A label stands for a routine and the values of its facts, and for nothing else.
pub proof fn labels_are_facts(copies: Copies, a: Int, b: Int) {
  require 0 <= a < copies.labels.size, 0 <= b < copies.labels.size
  claim (copies.labels[a] == copies.labels[b]) == copies.own_facts_agree(a, b)

  (left, right) = (copies.fact_rows.all[copies.labels[a]], copies.fact_rows.all[copies.labels[b]])
  if copies.own_facts_agree(a, b) { prove left == right }
}

pub fn Copies.spelling(self, id: Int) -> Text { spell(@program, @terms.row(id)) }

fn spell(program: Program, term: [Int]) -> Text {
  arguments = term[1..].map(argument => program.types.spelling(TypeId(argument)))
  syntax.spell(program.routines[term[0]].name, arguments)
}

// Finds a copy by its spelling, in which spaces don't matter.
pub fn Copies.find(self, spelling: Str) -> Size? {
  wanted = spelling.replace(" ", "")
  for id in 0..@count() {
    if wanted.starts_with(@routine(id).name) and @spelling(id).replace(" ", "") == wanted {
      return id
    }
  }

  none
}

// Puts the copy's routine and the values of its facts in `row`.
fn find_facts(program: Program, term: [Int], found: [Found], edit row: List<Int>) {
  proved require has_places(program, term, found)
  claim if succeeds { has_facts(program, term, row) }

  routine = program.routines[term[0]]
  row.clear()
  row.push(term[0])
  for at in 0..routine.facts.size {
    (fact, line) = (routine.facts.key_at(at), routine.facts.value_at(at))
    Found { type_id, offset } = found[fact.place]
    row.push(match fact.kind {
      :offset => offset
      :size => layout_of(program.types, type_id, line).size
      :pointers => Int(layout_of(program.types, type_id, line).pointers)
    })
  }
}

// Adds the copy's node to `calls`, and any of its callees that are new to `terms`.
fn add_callees(
  program: Program,
  id: Size,
  found: [Found],
  edit terms: Rows,
  edit calls: Graph,
  edit row: List<Int>,
) {
  proved require id < terms.all.size and has_places(program, terms.all[id], found)
  proved require calls.node_count == id and calls.first_edge(id) == calls.targets.size
  claim (old terms.all).is_prefix_of(terms.all)
  claim (old calls).targets.is_prefix_of(calls.targets)
  claim every done in 0..id + 1 { calls.first_edge(done) == (old calls).first_edge(done) }
  claim if succeeds {
    calls.node_count == id + 1 and calls.first_edge(id + 1) == calls.targets.size
  }

  claim if succeeds {
    every done in 0..id { calls.successors(done) == (old calls).successors(done) }
  }

  claim if succeeds {
    has_callees(program, terms.all[id], calls.successors(id), terms.all)
  }

  claim if succeeds {
    every new in (old terms.all).size..terms.all.size { calls.successors(id).has(u32(new)) }
  }

  routine = program.routines[terms.row(id)[0]]
  spec arguments = terms.all[id][1..]
  spec first = calls.targets.size
  for slot in 0..routine.calls.size {
    invariant calls.node_count == id and calls.targets.size == first + slot

    invariant every done in 0..slot {
      calls.targets[first + done] < terms.all.size
        and is_callee(
          program.types,
          routine,
          arguments,
          routine.calls.key_at(done),
          terms.all[calls.targets[first + done]],
        )
    }

    call = routine.calls.key_at(slot)
    row.clear()
    row.push(call.callee)
    for at, place in call.arguments {
      invariant types_at(
        program.types,
        routine,
        arguments,
        call.arguments[..at],
        routine.places.size,
      ) is some(passed) and row == [call.callee] + passed

      _ = layout_of(program.types, found[place].type_id, routine.calls.value_at(slot))
      row.push(Int(found[place].type_id))
    }

    calls.add(terms.add(row))
  }

  calls.end_node()
}

spec fn is_found(types: Types, routine: Routine, arguments: [Int], found: [Found]) -> Bool {
  every place, each in found {
    type_at(types, routine, arguments, place) == each.type_id
      and offset_at(types, routine, arguments, place) == each.offset
  }
}

spec fn has_places(program: Program, term: [Int], found: [Found]) -> Bool {
  is_term(program, term)
    and found.size == program.routines[term[0]].places.size
    and is_found(program.types, program.routines[term[0]], term[1..], found)
}

fn find_places(program: Program, term: [Int], edit found: List<Found>, edit row: List<Int>) {
  claim if succeeds { has_places(program, term, found) }

  types = program.types
  routine = program.routines[term[0]]
  arguments = term[1..]
  found.clear()
  for at in 0..routine.places.size {
    invariant found.size == at and is_found(types, routine, arguments, found)

    place = routine.places.key_at(at)
    line = routine.places.value_at(at)
    next = match place {
      :parameter(_) => Found { type_id: TypeId(arguments[at]) }
      :applied(name, parts) => {
        row.clear()
        row.push(name)
        for done, part in parts {
          invariant types_at(types, routine, arguments, parts[..done], at) is some(known)
            and row == [Int(name)] + known

          row.push(Int(found[part].type_id))
        }

        Found { type_id: types.find(row) else fail no_layout(types.spell(row), line) }
      }
      :field(base, name) => {
        owner = found[base]
        field = types.field(owner.type_id, name) else {
          message = "{types.spelling(owner.type_id)} has no field {types.name(name)}"
          fail BadInput { line, message }
        }

        // Each field fits in its owner, so the sum is at most the size of the outermost one.
        Found { type_id: field.type_id, offset: owner.offset + field.offset }
      }
      :target(base) => {
        pointer = found[base].type_id
        target = types.target(pointer)
          else fail BadInput { line, message: "{types.spelling(pointer)} isn't a pointer" }

        Found { type_id: target }
      }
    }

    found.push(next)
  }
}

fn layout_of(types: Types, id: TypeId, line: Int) -> Layout {
  types.layout(id) else fail no_layout(types.spelling(id), line)
}

fn no_layout(spelling: Str, line: Int) -> BadInput {
  BadInput { line, message: "{spelling} has no layout" }
}
