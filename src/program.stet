// Reads the input, a line at a time. README.md describes its format.
import ./syntax { Line }
import ./types { TypeId, Types }

pub type Program { pub readonly types: Types }

// What the lines that follow belong to.
type Section = nothing | layout(TypeId)

pub fn Program.parse(input: [u8]) -> Program {
  var program = Program { types: Types.new() }, section = Section.nothing, number = 0
  for bytes in input.split('\n') {
    number += 1
    text = bytes.utf8() else fail syntax.BadInput { line: number, message: "this isn't UTF-8" }
    var line = Line.new(number, text)
    if line.is_at_end() { continue }
    section = program.read_line(section, edit line)
    line.expect_end()
  }

  program.types.check_fields()
  program
}

// Returns the section that the next line is in.
fn Program.read_line(edit self, section: Section, edit line: Line) -> Section {
  keyword: Text = line.name("a keyword")
  match keyword {
    "type" => return :layout(@types.read_layout(edit line))
    "field" => {
      :layout(owner) = section else fail line.error("`field` belongs below a `type`")
      @types.read_field(owner, edit line)
    }
    else => fail line.error("`{keyword}` isn't a keyword")
  }

  section
}
