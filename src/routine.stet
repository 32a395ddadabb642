// A routine's summary, boiled down to the layout facts that it uses itself and the calls it makes.
import ./syntax { Line, Term }
import ./types { NameId, Types }

// A position in a routine's `places`.
pub type PlaceId = Int

// A type expression of the summary. It refers only to earlier places, so one pass over them all
// works out a copy's types, and a part that several lines share is worked out once.
pub type Place =
  | parameter(NameId)
  | applied(NameId, List<PlaceId>)  // `Vec<T>`, `*T` or plain `u64`
  | field(PlaceId, NameId)
  | target(PlaceId)  // what a pointer points to

// An offset counts from the start of the whole object, so that of `T.a.b` is one sum.
pub type FactKind = offset | size | pointers
pub data Fact { kind: FactKind, place: PlaceId }

pub data Call { callee: Int, arguments: List<PlaceId> }

// An action that `is_located` has to find its operand, and doesn't just ask about its type.
pub table Action | is_located: Bool | uses_size: Bool | uses_pointers: Bool {
  copies         | true             | true            | true
  reads          | true             | true            | true
  addresses      | true             | false           | false
  measures       | false            | true            | false
  scans          | false            | false           | true
}

// Each Map gives the line that first has the place, the fact or the call.
pub type Routine {
  pub readonly name: Text,
  pub readonly bytes: Int,
  pub readonly is_hot: Bool,             // A plan never gives it an argument.
  pub readonly places: Map<Place, Int>,  // The parameters come first.
  pub readonly facts: Map<Fact, Int>,
  pub readonly calls: Map<Call, Int>,
}

// Reads what follows the keyword in `routine NAME<PARAMETERS> bytes N [hot]`.
pub fn Routine.read_heading(edit line: Line, edit types: Types) -> Routine {
  heading = line.term()
  if heading.name == syntax.star or not heading.path.is_empty() {
    fail line.error("expected a routine's name and parameters")
  }

  var places = Map<Place, Int>()
  for parameter in heading.arguments {
    if not parameter.arguments.is_empty() or not parameter.path.is_empty() {
      fail line.error("a parameter has to be a plain name")
    }

    if places.put(:parameter(types.add_name(parameter.name)), line.number) is not none {
      fail line.error("there are two parameters named {parameter.name}")
    }
  }

  line.keyword("bytes")
  bytes = line.byte_count()
  is_hot = line.eat_keyword("hot")
  Routine { name: heading.name, bytes, is_hot, places, facts: Map(), calls: Map() }
}

pub fn Routine.add_action(edit self, action: Action, operand: Term, line: Line, edit types: Types) {
  var place = @add_root(operand, line, edit types)
  for step in operand.path {
    // To find what's behind a pointer, the routine reads the pointer.
    if step == syntax.star and action.is_located { @add_facts(:reads, place, line) }
    place = @add_step(place, step, line, edit types)
  }

  @add_facts(action, place, line)
}

// A call's arguments are only types, so naming a field in one uses no fact.
pub fn Routine.add_call(edit self, callee: Int, arguments: [Term], line: Line, edit types: Types) {
  call = Call { callee, arguments: arguments.map(term => @add_type(term, line, edit types)) }
  _ = @calls.position_or_insert(call, line.number)
}

fn Routine.add_facts(edit self, action: Action, place: PlaceId, line: Line) {
  if action.is_located and @places.key_at(place) is :field(_, _) {
    _ = @facts.position_or_insert(Fact { kind: :offset, place }, line.number)
  }

  if action.uses_size {
    _ = @facts.position_or_insert(Fact { kind: :size, place }, line.number)
  }

  if action.uses_pointers {
    _ = @facts.position_or_insert(Fact { kind: :pointers, place }, line.number)
  }
}

fn Routine.add_type(edit self, term: Term, line: Line, edit types: Types) -> PlaceId {
  var place = @add_root(term, line, edit types)
  for step in term.path { place = @add_step(place, step, line, edit types) }
  place
}

// Adds the part of a term that comes before its path. A parameter hides a type of the same name.
fn Routine.add_root(edit self, term: Term, line: Line, edit types: Types) -> PlaceId {
  name = types.add_name(term.name)
  if @places.position(:parameter(name)) is some(parameter) {
    if not term.arguments.is_empty() { fail line.error("the parameter {term.name} has arguments") }
    return parameter
  }

  arguments = term.arguments.map(argument => @add_type(argument, line, edit types))
  @places.position_or_insert(:applied(name, arguments), line.number)
}

fn Routine.add_step(edit self, base: PlaceId, step: Str, line: Line, edit types: Types) -> PlaceId {
  place: Place = if step == syntax.star {
    :target(base)
  } else {
    :field(base, types.add_name(step))
  }

  @places.position_or_insert(place, line.number)
}

// Spells a place as the summary does. A path can be of any length, so it's walked by a loop.
pub fn Routine.spell(self, place: PlaceId, types: Types) -> Text {
  var parts = List<Text>(), rest: PlaceId? = place
  while rest is some(id) {
    (part, base): (Text, PlaceId?) = match @places.key_at(id) {
      :parameter(name) => (types.name(name), none)
      :applied(name, arguments) => {
        (syntax.spell(types.name(name), arguments.map(argument => @spell(argument, types))), none)
      }
      :field(owner, name) => (types.name(name), owner)
      :target(pointer) => (syntax.star, pointer)
    }

    parts.push(part)
    rest = base
  }

  parts.reverse()
  parts.join(".")
}
