// Reads the input, a line at a time. README.md describes its format.
import ./routine { Action, Routine }
import ./syntax { BadInput, Line, Term }
import ./types { TypeId, Types }

const byte_order_mark: [u8] = [0xef, 0xbb, 0xbf]

// A copy that the rest of the program calls.
pub data Use { routine: Int, arguments: List<TypeId>, line: Int }

pub type Program {
  pub readonly types: Types,
  pub readonly routines: List<Routine> = [],
  pub readonly uses: List<Use> = [],
  parameter_counts: Map<Text, Int>,  // by name, in the order of `routines`
}

// What the lines that follow belong to.
type Section = nothing | layout(TypeId) | summary(Int)

pub fn Program.parse(input: [u8]) -> Program {
  // Rule 5. Input that stops in the middle of a line gives no answer.
  claim if succeeds {
    input.is_empty() or input == byte_order_mark or input.last() == '\n'
  }

  lines = input.strip_prefix(byte_order_mark) else input
  check_last_line(lines)

  var program = Program { types: Types.new(), parameter_counts: Map() }

  // The routines are declared first, so that a call can name one that comes later.
  each_line(lines, (keyword, edit line) => {
    if keyword == "routine" { program.declare_routine(edit line) }
  })

  var section = Section.nothing
  each_line(lines, (keyword, edit line) => section = program.read_line(section, keyword, edit line))
  program.types.check_fields()
  program
}

// This comes before any other check, since a cut can make a mistake of any line that's left.
fn check_last_line(lines: [u8]) {
  if lines.last() is some(last) and last != '\n' {
    fail BadInput {
      line: lines.count(byte => byte == '\n') + 1,
      message: "the line end is missing, so the input may be cut short",
    }
  }
}

// Passes on each line that isn't blank, after reading its first word.
fn each_line(lines: [u8], visit: fn(Str, edit Line) fails BadInput) {
  var number = 0
  for bytes in lines.split('\n') {
    number += 1
    text = bytes.utf8() else fail BadInput { line: number, message: "this isn't UTF-8" }
    var line = Line.new(number, text)

    // An editor would show two lines here, and a comment on the first would swallow the second.
    if text.trim().has('\r') {
      fail line.error("a line has to end with LF or CR LF, and not with CR alone")
    }

    if not line.is_at_end() { visit(line.name("a keyword"), edit line) }
  }
}

fn Program.declare_routine(edit self, edit line: Line) {
  routine = Routine.read_heading(edit line, edit @types)
  line.expect_end()
  if @parameter_counts.put(copy routine.name, routine.places.size) is not none {
    fail line.error("{routine.name} already has a summary")
  }

  @routines.push(routine)
}

// Returns the section that the next line is in.
fn Program.read_line(edit self, section: Section, keyword: Str, edit line: Line) -> Section {
  var next = section
  match keyword {
    "type" => next = :layout(@types.read_layout(edit line))
    "field" => {
      :layout(owner) = section else fail line.error("`field` belongs below a `type`")
      @types.read_field(owner, edit line)
    }
    // The rest of this line was read when the routine was declared.
    "routine" => return :summary(@routine_named(line.term(), line))
    "use" => {
      term = line.call()
      routine = @routine_named(term, line)
      arguments = term.arguments.map(argument => @types.mention(argument, line))
      @uses.push(Use { routine, arguments, line: line.number })
      next = :nothing
    }
    else => @read_summary_line(section, keyword, edit line)
  }

  line.expect_end()
  next
}

fn Program.read_summary_line(edit self, section: Section, keyword: Str, edit line: Line) {
  action = Action.from_name(keyword)
  if action is none and keyword != "calls" { fail line.error("`{keyword}` isn't a keyword") }
  :summary(owner) = section else fail line.error("`{keyword}` belongs below a `routine`")

  if action is some(known) {
    operand = line.term()
    @routines[owner].add_action(known, operand, line, edit @types)
  } else {
    term = line.call()
    callee = @routine_named(term, line)
    @routines[owner].add_call(callee, term.arguments, line, edit @types)
  }
}

fn Program.routine_named(self, term: Term, line: Line) -> Int {
  if not term.path.is_empty() { fail line.error("a routine has no fields") }
  id = @parameter_counts.position(term.name) else fail line.error("{term.name} has no summary")
  count = @parameter_counts.value_at(id)
  if term.arguments.size != count {
    fail line.error("{term.name} takes {count.with_noun("type")}, not {term.arguments.size}")
  }

  id
}
