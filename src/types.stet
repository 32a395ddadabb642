// The program's types, and the layouts that the input gives them.
//
// A type gets its id when it's first mentioned, so layouts can come in any order and can refer to
// each other through pointers.
import graph { Graph }
import ./rows { Rows }
import ./syntax { BadInput, Line, Term }

pub type TypeId = index of Types.entries

// A position in the table of names, which holds those of types and of fields.
pub type NameId = u32

// Two types have pointers at the same positions exactly when their `pointers` are equal.
pub data Layout { size: Int, pointers: u32 }

pub data Field { type_id: TypeId, offset: Int, line: Int }

// Reports only name types that have a layout, so only those keep a spelling. If every part of a
// deep type kept one, the innermost name would be stored once for each level.
type Entry { spelling: Text? = none, layout: Layout? = none }

pub type Types {
  names: Set<Text>,
  terms: Rows,  // For each type, its name and then its arguments.
  entries: List<Entry> = [],
  fields: Map<(TypeId, NameId), Field>,
  pointer_sets: Rows,
}
  claim every positions in @pointer_sets.all { is_rising(positions) }

pub spec fn is_rising(numbers: [Int]) -> Bool {
  every j in 0..numbers.size {
    every i in 0..j { numbers[i] < numbers[j] }
  }
}

pub fn Types.new() -> Types {
  Types { names: Set(), terms: Rows.new(), fields: Map(), pointer_sets: Rows.new() }
}

pub fn Types.name(self, id: NameId) -> Str { @names.key_at(id) }

pub fn Types.spelling(self, id: TypeId) -> Text {
  @entries[id].spelling else @spell(@terms.row(Int(id)))
}

pub fn Types.layout(self, id: TypeId) -> Layout? {
  claim result == @given_layout(id)

  @entries[id].layout
}

pub fn Types.field(self, owner: TypeId, name: NameId) -> Field? { @fields.get((owner, name)) }

// Finds the type with this name and these arguments, if the input mentions it.
pub fn Types.find(self, row: [Int]) -> TypeId? {
  claim result == @with_term(row)

  @terms.find(row).map(id => TypeId(id))
}

// Returns what a type points to, or none if it isn't a pointer.
pub fn Types.target(self, id: TypeId) -> TypeId? {
  claim result == @pointee(id)

  row = @terms.row(Int(id))
  if @names.key_at(row[0]) == syntax.star { TypeId(row[1]) } else { none }
}

// Returns the positions that a Layout's `pointers` stands for, in rising order.
pub fn Types.pointer_positions(self, pointers: Int) -> [Int] { @pointer_sets.row(pointers) }

pub fn Types.add_name(edit self, name: Str) -> NameId {
  if @names.position(name) is some(known) { return u32(known) }
  @names.add(name)
  u32(@names.size - 1)
}

// Returns the id of a type that's written out in full.
pub fn Types.mention(edit self, term: Term, line: Line) -> TypeId {
  if not term.path.is_empty() { fail line.error("only a routine's summary can name a field") }

  var row: List<Int> = [@add_name(term.name)]
  for argument in term.arguments { row.push(Int(@mention(argument, line))) }
  id = @terms.add(row)
  if id == @entries.size { @entries.push(Entry {}) }
  TypeId(id)
}

// Spells a name and its arguments, which needn't be a type that was mentioned.
pub fn Types.spell(self, row: [Int]) -> Text {
  syntax.spell(@names.key_at(row[0]), row[1..].map(id => @spelling(TypeId(id))))
}

// Reads what follows the keyword in `type NAME size N [pointers N...]`.
pub fn Types.read_layout(edit self, edit line: Line) -> TypeId {
  id = @mention(line.term(), line)
  if @layout(id) is not none { fail line.error("{@spelling(id)} already has a layout") }
  line.keyword("size")
  size = line.byte_count()

  var positions = List<Int>()
  if not line.is_at_end() {
    line.keyword("pointers")
    positions.push(line.byte_count())
    while not line.is_at_end() { positions.push(line.byte_count()) }
  }

  positions.sort()
  positions.dedup()
  if positions.last() is some(last) and last >= size {
    fail line.error("the pointer at {last} is outside {@spelling(id)}")
  }

  layout = Layout { size, pointers: @pointer_sets.add(positions) }
  @entries[id] = Entry { spelling: @spelling(id), layout }
  id
}

// Reads what follows the keyword in `field NAME TYPE at N`.
pub fn Types.read_field(edit self, owner: TypeId, edit line: Line) {
  name = @add_name(line.name("the field's name"))
  if @fields.has((owner, name)) {
    fail line.error("{@spelling(owner)} already has a field {@name(name)}")
  }

  type_id = @mention(line.term(), line)
  line.keyword("at")
  @fields[(owner, name)] = Field { type_id, offset: line.byte_count(), line: line.number }
}

// Once every layout is read, this checks each field against its own type and its owner. Only the
// first mistake is reported, so the order of these checks decides which one the user sees.
pub fn Types.check_fields(self) {
  for (owner, _), field in @fields {
    @check_fit(owner, field)
    @check_unlisted_pointers(owner, field)
  }

  @check_containment()

  // A type's fields are all read together.
  for run in @fields.entry_list().chunks_by(entry => entry.key.0) {
    @check_stray_pointers(run[0].key.0, run.map(entry => entry.value))
  }
}

fn Field.error(self, message: Str) -> BadInput { BadInput { line: @line, message } }

fn Types.check_fit(self, owner: TypeId, field: Field) {
  inner = @layout(field.type_id) else fail field.error("{@spelling(field.type_id)} has no layout")
  if field.offset > @known_layout(owner).size - inner.size {
    fail field.error("the field ends outside {@spelling(owner)}")
  }
}

// A type that holds nothing but itself fits in itself, so the sizes don't rule that out.
fn Types.check_containment(self) {
  edges = @fields.map(((owner, _), field) => (Int(owner), Int(field.type_id)))
  holds = Graph.from_edges(@entries.size, edges) else panic("there are too many fields")
  cycles = holds.cycles()
  for (owner, _), field in @fields {
    if cycles[Int(owner)] is some(cycle) and cycles[Int(field.type_id)] == cycle {
      fail field.error("the field makes {@spelling(owner)} contain itself")
    }
  }
}

// The rule on a field's pointers has two directions. In this one, the owner has to list each
// pointer that the field puts in it. If it left one out, copies could merge that the garbage
// collector has to tell apart.
fn Types.check_unlisted_pointers(self, owner: TypeId, field: Field) {
  listed = @pointers_of(owner)
  for inner_position in @pointers_of(field.type_id) {
    position = field.offset + inner_position
    if listed.get(first_from(listed, position)) != position {
      fail field.error(
        "the field puts a pointer at {position}, which {@spelling(owner)} doesn't list"
      )
    }
  }
}

// In the other direction, a pointer is a stray if the owner lists it but no field puts it there. A
// `*` field whose type lists no pointers can't hold a stray, or it would be merged with a number.
fn Types.check_stray_pointers(self, owner: TypeId, fields: [Field]) {
  bare = fields.filter(field => {
    @target(field.type_id) is not none and @pointers_of(field.type_id).is_empty()
  })

  if bare.is_empty() { return }

  strays = @stray_pointers(owner, fields)
  for field in bare {
    position = strays.get(first_from(strays, field.offset)) else continue
    if position - field.offset < @known_layout(field.type_id).size {
      fail field.error(
        "{@spelling(owner)} lists a pointer at {position}, "
          + "but the field's type {@spelling(field.type_id)} lists none"
      )
    }
  }
}

// The fields have to have passed `check_unlisted_pointers`.
fn Types.stray_pointers(self, owner: TypeId, fields: [Field]) -> List<Int> {
  listed = @pointers_of(owner)
  var is_put = List.filled(listed.size, false)
  for field in fields {
    for inner_position in @pointers_of(field.type_id) {
      is_put[first_from(listed, field.offset + inner_position)] = true
    }
  }

  List.filled_by(listed.size, at => at).filter(at => not is_put[at]).map(at => listed[at])
}

// Returns the index of the first of these rising positions that's at `start` or beyond it.
fn first_from(positions: [Int], start: Int) -> Int {
  positions.partition_point(position => position < start)
}

fn Types.pointers_of(self, id: TypeId) -> [Int] { @pointer_positions(@known_layout(id).pointers) }

// An owner's layout is read before its fields, and `check_fit` has found that of a field's type.
fn Types.known_layout(self, id: TypeId) -> Layout {
  @layout(id) else panic("a field's owner and its type have layouts")
}

// These are `find`, `layout` and `target` for claims, which may ask about any number.
pub spec fn Types.with_term(self, term: [Int]) -> TypeId? {
  TypeId(try @terms.all.find_where(each => each == term))
}

pub spec fn Types.given_layout(self, id: TypeId) -> Layout? { (try @entries.get(Int(id))).layout }

pub spec fn Types.pointee(self, id: TypeId) -> TypeId? {
  [name, target, ..] = (try @terms.all.get(Int(id))) else return none
  is_pointer = 0 <= name < @names.size and @names.key_at(name) == syntax.star
  if is_pointer and 0 <= target <= u32.max_value() { TypeId(target) } else { none }
}
