// What a summary means in one copy, in the plainest terms. Only claims use this.
//
// A copy is given by its term, which is its routine and then the types that it's passed. Each
// answer is none if the types don't have what the summary asks for.
import ./program { Program }
import ./routine { Call, Fact, Routine }
import ./types { TypeId, Types }

// The type that a place has when the parameters are these `arguments`.
pub spec fn type_at(types: Types, routine: Routine, arguments: [Int], place: Int) -> TypeId? {
  decreases (max(place, 0), 1, 0)

  if not 0 <= place < routine.places.size { return none }
  match routine.places.key_at(place) {
    :parameter(_) => if arguments.get(place) is some(id) and 0 <= id <= u32.max_value() {
      TypeId(id)
    } else {
      none
    }
    :applied(name, parts) =>
      types.with_term([Int(name)] + (try types_at(types, routine, arguments, parts, place)))
    :field(owner, name) => {
      if not 0 <= owner < place { return none }
      types.field(try type_at(types, routine, arguments, owner), name)?.type_id
    }
    :target(pointer) => {
      if not 0 <= pointer < place { return none }
      types.pointee(try type_at(types, routine, arguments, pointer))
    }
  }
}

// The types of several places, which all have to be before `limit`.
pub spec fn types_at(
  types: Types,
  routine: Routine,
  arguments: [Int],
  places: [Int],
  limit: Int,
) -> [Int]? {
  decreases (max(limit, 0), 0, places.size)

  last = places.last() else return []
  if not 0 <= last < limit { return none }
  earlier = try types_at(types, routine, arguments, places[..places.size - 1], limit)
  earlier + [Int(try type_at(types, routine, arguments, last))]
}

// How far a place is from the start of the whole object that it's in.
pub spec fn offset_at(types: Types, routine: Routine, arguments: [Int], place: Int) -> Int? {
  decreases max(place, 0)

  if not 0 <= place < routine.places.size { return none }
  :field(owner, name) = routine.places.key_at(place) else return 0
  if not 0 <= owner < place { return none }
  field = try types.field(try type_at(types, routine, arguments, owner), name)
  (try offset_at(types, routine, arguments, owner)) + field.offset
}

pub spec fn value_of(types: Types, routine: Routine, arguments: [Int], fact: Fact) -> Int? {
  if fact.kind is :offset { return offset_at(types, routine, arguments, fact.place) }
  layout = try types.given_layout(try type_at(types, routine, arguments, fact.place))
  if fact.kind is :size { layout.size } else { Int(layout.pointers) }
}

pub spec fn is_term(program: Program, term: [Int]) -> Bool {
  term.size > 0 and 0 <= term[0] < program.routines.size
}

// `row` is the copy's routine, and then the value of each of that routine's facts.
pub spec fn has_facts(program: Program, term: [Int], row: [Int]) -> Bool {
  if not is_term(program, term) { return false }
  routine = program.routines[term[0]]
  row.size == routine.facts.size + 1 and row[0] == term[0] and every at in 0..routine.facts.size {
    value_of(program.types, routine, term[1..], routine.facts.key_at(at)) == row[at + 1]
  }
}

// `callee` is the copy that this call leads to.
pub spec fn is_callee(
  types: Types,
  routine: Routine,
  arguments: [Int],
  call: Call,
  callee: [Int],
) -> Bool {
  types_at(types, routine, arguments, call.arguments, routine.places.size) is some(passed)
    and callee == [call.callee] + passed
}

// `callees` has a position in `terms` for each call that the copy makes.
pub spec fn has_callees(program: Program, term: [Int], callees: [u32], terms: [List<Int>]) -> Bool {
  if not is_term(program, term) { return false }
  routine = program.routines[term[0]]
  callees.size == routine.calls.size and every slot, callee in callees {
    callee < terms.size
      and is_callee(program.types, routine, term[1..], routine.calls.key_at(slot), terms[callee])
  }
}
