// Finds every copy that a compiler would make, with the values of its facts and the copies it
// calls.
//
// Each type that's passed to a routine needs a layout. The input has only so many, so the search
// ends even if a routine calls itself with ever larger types.
import graph { Graph }
import ./program { Program }
import ./routine { Routine }
import ./rows { Rows }
import ./syntax { BadInput }
import ./types { Layout, TypeId, Types }

// Copies are numbered as they're found: first the `use` lines, and then breadth first.
pub type Copies {
  pub readonly program: Program,
  pub readonly calls: Graph,  // A copy's edges are in the order of its routine's `calls`.
  // Two copies have the same label exactly when they're of one routine and its own facts agree.
  pub readonly labels: List<u32> = [],
  terms: Rows,      // For each copy, its routine and then its arguments.
  fact_rows: Rows,  // For each label, its routine and then the values of that routine's `facts`.
}

// What a place is in one copy.
type Found { type_id: TypeId, offset: Int = 0 }

pub fn Copies.find_all(take program: Program) -> Copies {
  var copies = Copies { program, calls: Graph.new(), terms: Rows.new(), fact_rows: Rows.new() }
  var row = List<Int>(), found = List<Found>()
  for use in copies.program.uses {
    row = [use.routine]
    for argument in use.arguments {
      _ = layout_of(copies.program.types, argument, use.line)
      row.push(Int(argument))
    }

    _ = copies.terms.add(row)
  }

  while copies.count() < copies.terms.count() {
    next = copies.count()
    copies.expand(next, edit found, edit row) catch BadInput(bad) {
      fail BadInput { line: bad.line, message: "in {copies.spelling(next)}, {bad.message}" }
    }
  }

  copies
}

pub fn Copies.count(self) -> Int { @labels.size }

pub fn Copies.routine_id(self, id: Int) -> Int { @terms.row(id)[0] }

pub fn Copies.routine(self, id: Int) -> read Routine { @program.routines[@routine_id(id)] }

// Returns a value for each of the routine's `facts`. That of `pointers` is as in a Layout.
pub fn Copies.fact_values(self, id: Int) -> [Int] { @fact_rows.row(@labels[id])[1..] }

pub fn Copies.spelling(self, id: Int) -> Text {
  arguments = @terms.row(id)[1..].map(argument => copy @program.types.spelling(TypeId(argument)))
  syntax.spell(@routine(id).name, arguments)
}

// Finds a copy by its spelling, in which spaces don't matter.
pub fn Copies.find(self, spelling: Str) -> Size? {
  wanted = spelling.replace(" ", "")
  for id in 0..@count() {
    if wanted.starts_with(@routine(id).name) and @spelling(id).replace(" ", "") == wanted {
      return id
    }
  }

  none
}

// Gives the next copy its label and its calls. `found` and `row` are scratch space.
fn Copies.expand(edit self, id: Int, edit found: List<Found>, edit row: List<Int>) {
  routine_id = @routine_id(id)
  routine = @program.routines[routine_id]
  find_places(@program.types, routine, @terms.row(id)[1..], edit found, edit row)

  row.clear()
  row.push(routine_id)
  for fact, line in routine.facts {
    Found { type_id, offset } = found[fact.place]
    row.push(match fact.kind {
      :offset => offset
      :size => layout_of(@program.types, type_id, line).size
      :pointers => Int(layout_of(@program.types, type_id, line).pointers)
    })
  }

  @labels.push(@fact_rows.add(row))

  for call, line in routine.calls {
    row.clear()
    row.push(call.callee)
    for place in call.arguments {
      _ = layout_of(@program.types, found[place].type_id, line)
      row.push(Int(found[place].type_id))
    }

    @calls.add(@terms.add(row))
  }

  @calls.end_node()
}

fn find_places(
  types: Types,
  routine: Routine,
  arguments: [Int],
  edit found: List<Found>,
  edit row: List<Int>,
) {
  found.clear()
  for place, line in routine.places {
    next = match place {
      :parameter(_) => Found { type_id: TypeId(arguments[found.size]) }
      :applied(name, parts) => {
        row.clear()
        row.push(name)
        for part in parts { row.push(Int(found[part].type_id)) }
        Found { type_id: types.find(row) else fail no_layout(types.spell(row), line) }
      }
      :field(base, name) => {
        owner = found[base]
        field = types.field(owner.type_id, name) else {
          message = "{types.spelling(owner.type_id)} has no field {types.name(name)}"
          fail BadInput { line, message }
        }

        // Each field fits in its owner, so the sum is at most the size of the outermost one.
        Found { type_id: field.type_id, offset: owner.offset + field.offset }
      }
      :target(base) => {
        pointer = found[base].type_id
        target = types.target(pointer)
          else fail BadInput { line, message: "{types.spelling(pointer)} isn't a pointer" }

        Found { type_id: target }
      }
    }

    found.push(next)
  }
}

fn layout_of(types: Types, id: TypeId, line: Int) -> Layout {
  types.layout(id) else fail no_layout(types.spelling(id), line)
}

fn no_layout(spelling: Str, line: Int) -> BadInput {
  BadInput { line, message: "{spelling} has no layout" }
}
