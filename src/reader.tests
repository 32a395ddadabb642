// The plain version of reading the input. It calls none of the real code, and where that stops at
// one mistake, this lists every line that could be blamed.
import ./worlds { Instance, Member, Operand, Shape, Summary, World, applied }

// The World only makes sense if there are no `faults`.
pub data Reading { world: World, faults: Set<Int> }

type Statement =
  | layout(Operand, Shape)
  | field(Text, Member)
  | routine(Text, Summary)
  | use(Instance)
  | action(Text, Operand)
  | call(Operand)

// A statement with its line, and the name of the type or the routine that it's below.
type Placed { statement: Statement, line: Int, owner: Text }

const actions: List<Text> = ["copies", "reads", "addresses", "measures", "scans"]

fn is_name_byte(byte: u8) -> Bool { byte > ' ' and byte != 0x7f and not "<>,.*#".has(byte) }

// A token is a name, a step such as `.key`, or one other byte.
type Tokens { rest: Deque<Text> }

fn Tokens.new(line: Str) -> Tokens {
  code = line.cut('#').0
  var rest = Deque<Text>(), at = 0
  while at < code.size {
    start = at
    at += 1
    if code[start].is_space() { continue }
    if code[start] == '.' and code.get(at) == '*' {
      at += 1
    } else if code[start] == '.' or is_name_byte(code[start]) {
      while at < code.size and is_name_byte(code[at]) { at += 1 }
    }

    rest.push_back(code[start..at])
  }

  Tokens { rest }
}

fn Tokens.eat(edit self, token: Str) -> Bool {
  if @rest.first() != token { return false }
  @rest.pop_front() is not none
}

fn Tokens.name(edit self) -> Text? {
  token = try @rest.pop_front()
  if is_name_byte(token[0]) { token } else { none }
}

fn Tokens.number(edit self) -> Int? { (try @name()).parse_digits(10) }

fn Tokens.number_after(edit self, keyword: Str) -> Int? {
  if @eat(keyword) { @number() } else { none }
}

fn Tokens.operand(edit self) -> Operand? {
  if @eat("*") { return Operand { name: "*", arguments: [try @operand()] } }

  var operand = Operand { name: try @name() }
  if @eat("<") {
    operand.arguments.push(try @operand())
    while @eat(",") { operand.arguments.push(try @operand()) }
    if not @eat(">") { return none }
  }

  while @rest.first() is some(token) and token[0] == '.' and token.size > 1 {
    operand.path.push((try @rest.pop_front())[1..])
  }

  operand
}

// Lists a type and those that it's built from.
fn parts_of(operand: Operand) -> List<Operand> { [operand] + operand.arguments.flat_map(parts_of) }

fn Tokens.pathless(edit self) -> Operand? {
  operand = try @operand()
  if parts_of(operand).all(part => part.path.is_empty()) { operand } else { none }
}

fn Tokens.statement(edit self) -> Statement? {
  keyword = try @name()
  match keyword {
    "type" => {
      name = try @pathless()
      size = try @number_after("size")
      var pointers = Set<Int>()
      if not @rest.is_empty() { pointers.add(try @number_after("pointers")) }
      while not @rest.is_empty() { pointers.add(try @number()) }
      if pointers.any(position => position >= size) { return none }
      :layout(name, Shape { size, pointers: pointers.keys().sorted() })
    }
    "field" => {
      name = try @name()
      type_name = (try @pathless()).spelling(0)
      :field(name, Member { type_name, offset: try @number_after("at") })
    }
    "routine" => {
      heading = try @pathless()
      parameters = heading.arguments.map(each => copy each.name)
      if heading.name == "*" or parts_of(heading).size != 1 + Set.of(parameters).size {
        return none
      }

      bytes = try @number_after("bytes")
      :routine(heading.name, Summary { parameters, bytes, is_hot: @eat("hot") })
    }
    "use" => {
      used = try @pathless()
      :use(Instance { routine: used.name, arguments: used.arguments.map(each => each.spelling(0)) })
    }
    "calls" => :call(try @operand())
    else => if actions.has(keyword) { :action(keyword, try @operand()) } else { none }
  }
}

pub fn read_input(input: [u8]) -> Reading {
  var reading = Reading { world: World {}, faults: Set() }
  statements = reading.read_lines(input.strip_prefix("\u{feff}") else input)
  for placed in statements {
    if not reading.world.has_routine_for(placed.statement) { reading.faults.add(placed.line) }
  }

  if not reading.faults.is_empty() { return reading }
  for placed in statements {
    if not reading.world.has_layout_for(placed) { reading.faults.add(placed.line) }
  }

  reading.faults.extend(faults_in_copies(reading.world, statements))
  reading
}

fn Reading.read_lines(edit self, input: [u8]) -> List<Placed> {
  var statements = List<Placed>(), type_name = "", routine_name = ""
  lines = input.split('\n').list()
  if not lines[lines.size - 1].is_empty() { @faults.add(lines.size) }
  for index, bytes in lines {
    if bytes.split('\r').filter(piece => not piece.trim().is_empty()).size > 1 {
      @faults.add(index + 1)
    }

    var tokens = Tokens.new(bytes.utf8() else ",")
    if tokens.rest.is_empty() { continue }
    statement = tokens.statement() else {
      @faults.add(index + 1)
      continue
    }

    match statement {
      :layout(name, _) => (type_name, routine_name) = (name.spelling(0), "")
      :routine(name, _) => (type_name, routine_name) = ("", copy name)
      :use(_) => (type_name, routine_name) = ("", "")
      else => {}
    }

    is_added = @world.add(statement, type_name, routine_name)
    if not is_added or not tokens.rest.is_empty() { @faults.add(index + 1) }
    statements.push(Placed { statement, line: index + 1, owner: type_name + routine_name })
  }

  statements
}

// Returns false if the statement is out of place, or repeats a name.
fn World.add(edit self, statement: Statement, type_name: Str, routine_name: Str) -> Bool {
  match statement {
    :layout(_, shape) => return @shapes.put(type_name, shape) is none
    :routine(name, summary) => return @summaries.put(name, summary) is none
    :use(instance) => @roots.push(instance)
    :field(name, member) => {
      edit shape = @shapes.get(type_name) else return false
      return shape.fields.put(name, member) is none
    }
    :action(keyword, operand) => {
      edit summary = @summaries.get(routine_name) else return false
      summary.actions.push((keyword, operand))
      return not summary.gives_parameter_arguments([operand])
    }
    :call(call) => {
      edit summary = @summaries.get(routine_name) else return false
      summary.calls.push((call.name, call.arguments))
      return call.path.is_empty() and not summary.gives_parameter_arguments(call.arguments)
    }
  }

  true
}

fn Summary.gives_parameter_arguments(self, operands: [Operand]) -> Bool {
  operands.flat_map(parts_of).any(part => @parameters.has(part.name) and part.arguments.size > 0)
}

fn World.has_routine_for(self, statement: Statement) -> Bool {
  match statement {
    :use(used) => @summaries.get(used.routine)?.parameters.size == used.arguments.size
    :call(call) => @summaries.get(call.name)?.parameters.size == call.arguments.size
    else => true
  }
}

fn World.has_layout_for(self, placed: Placed) -> Bool {
  if placed.statement is :use(used) { return used.arguments.all(name => @shapes.has(name)) }
  :field(_, member) = placed.statement else return true
  inner = @shapes.get(member.type_name) else return false
  outer = @shapes[placed.owner]
  i128(member.offset) + inner.size <= outer.size
    and inner.pointers.all(position => outer.pointers.has(member.offset + position))
    and not @types_inside(member.type_name).has(placed.owner)
    and not (member.type_name.starts_with("*")
      and inner.pointers.is_empty()
      and outer.pointers.any(
        position => 0 <= position - member.offset < inner.size
          and not @puts_pointer(outer, position)
      ))
}

fn World.puts_pointer(self, shape: Shape, position: Int) -> Bool {
  shape.fields.any((_, member) => {
    @shapes.get(member.type_name) is some(inner) and inner.pointers.has(position - member.offset)
  })
}

fn World.types_inside(self, name: Str) -> Set<Text> {
  var found = Set<Text>(), at = 0
  found.add(name)
  while at < found.size {
    shape = @shapes.get(found.key_at(at))
    if shape is some(known) {
      found.extend(known.fields.map((_, member) => copy member.type_name))
    }

    at += 1
  }

  found
}

// What's needed to work out an operand's type in one copy.
type Context { world: read World, written: read Set<Text>, instance: Instance }

// Returns the operand's type after each of its steps, or none if one of them doesn't exist.
fn Context.types_along(self, operand: Operand) -> List<Text>? {
  var arguments = List<Text>()
  for argument in operand.arguments { arguments.push(try @type_of(argument)) }
  parameter = @world.summaries[@instance.routine].parameters.find(operand.name)
  var name = applied(operand.name, arguments)
  if parameter is some(at) { name = copy @instance.arguments[at] }
  if not @written.has(name) { return none }

  var types: List<Text> = [copy name]
  for step in operand.path {
    name = if step == "*" {
      copy (try name.strip_prefix("*"))
    } else {
      copy (try (try @world.shapes.get(name)).fields.get(step)).type_name
    }

    types.push(copy name)
  }

  types
}

fn Context.type_of(self, operand: Operand) -> Text? {
  copy (try @types_along(operand))[operand.path.size]
}

fn Context.can_do(self, keyword: Str, operand: Operand) -> Bool {
  types = @types_along(operand) else return false
  for at, step in operand.path {
    is_read = step == "*" and keyword != "measures" and keyword != "scans"
    if is_read and not @world.shapes.has(types[at]) { return false }
  }

  keyword == "addresses" or @world.shapes.has(types[operand.path.size])
}

fn Context.callee(self, call: Operand) -> Instance? {
  var arguments = List<Text>()
  for argument in call.arguments { arguments.push(try @type_of(argument)) }
  if not arguments.all(name => @world.shapes.has(name)) { return none }
  Instance { routine: call.name, arguments }
}

fn faults_in_copies(world: World, statements: [Placed]) -> List<Int> {
  var written = Set<Text>()
  for placed in statements {
    :layout(name, _) = placed.statement else continue
    written.extend(parts_of(name).map(part => part.spelling(0)))
  }

  var faults = List<Int>(), instances = Set.of(world.roots), at = 0
  while at < instances.size {
    current = Context { world, written, instance: copy instances.key_at(at) }
    for placed in statements {
      if placed.owner != current.instance.routine { continue }
      match placed.statement {
        :action(keyword, operand) => if not current.can_do(keyword, operand) {
          faults.push(placed.line)
        }
        :call(call) => match current.callee(call) {
          some(callee) => _ = instances.add(callee)
          none => faults.push(placed.line)
        }
        else => {}
      }
    }

    at += 1
  }

  faults
}

test "the plain reader reads back what a World writes" (seed: u32) {
  plain = World.from_seed(seed)
  world = if each(false, true) { plain.marked(seed) } else { plain }
  expect read_input(world.input()) == Reading { world, faults: Set() }
}

test "the plain reader finds each kind of mistake" {
  expect read_input("type *A size 8\ntype A size 8 pointers 7\nfield a *A at 0\n").faults
    == Set.of([3])
  expect read_input("type A size 1\ntype B size 1").faults == Set.of([2])
  expect read_input("type A\n\ntype B size 1 1\nuse f\nreads A\n").faults == Set.of([1, 3, 4, 5])
  expect read_input("type A size 8\nfield a A at 0\nfield b B at 0\n").faults == Set.of([2, 3])
  expect read_input(
    "type A size 1\nuse f<A>\nroutine f<T> bytes 1\nreads T.a\nreads T\ncalls f<*T>\n"
  ).faults == Set.of([4, 6])
}
