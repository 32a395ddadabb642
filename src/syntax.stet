// The words, numbers and type expressions that a line of input is made of.
import scan

// Each level of `<` or `*` takes a level of the stack.
const max_nesting = 1000

const punctuation = ascii_set("<>,.*#")
const ends_name = ascii_set_where(c => c <= ' ' or c == 0x7f or punctuation.has(c))

// `*Node` is read as the name `*` with the argument Node, and the step `.*` as the name `*`.
pub const star = "*"

pub data BadInput { line: Int, message: Text }

// A name with its arguments and then a path of fields, as in `Entry<K, V>.key.length`.
pub data Term { name: Str, arguments: List<Term> = [], path: List<Str> = [] }

pub type Line { pub readonly number: Int, input: scan.Scanner }

pub fn Line.new(number: Int, text: Str) -> Line {
  Line { number, input: scan.new(text, scan.Comments { line: "#" }) }
}

pub fn Line.error(self, message: Str) -> BadInput { BadInput { line: @number, message } }

pub fn Line.is_at_end(edit self) -> Bool { @input.skip_to_token() is none }

pub fn Line.expect_end(edit self) {
  if not @is_at_end() { fail @error("expected the end of the line") }
}

// `what` says in the error what was expected.
pub fn Line.name(edit self, what: Str) -> Str {
  from self

  _ = @input.skip_to_token()
  name = @input.eat_until_one_of(ends_name)
  if name.is_empty() { fail @error("expected {what}") }
  name
}

pub fn Line.keyword(edit self, keyword: Str) {
  _ = @input.skip_to_token()
  if @input.eat_until_one_of(ends_name) != keyword { fail @error("expected `{keyword}`") }
}

// Reads the next word only if it's this one, and returns whether it was.
pub fn Line.eat_keyword(edit self, keyword: Str) -> Bool {
  _ = @input.skip_to_token()
  var ahead = copy @input
  ahead.eat_until_one_of(ends_name) == keyword and @input.eat(keyword)
}

// Reads a size or a position.
pub fn Line.byte_count(edit self) -> Int {
  claim if succeeds { result >= 0 }

  digits = @name("a number")
  number = digits.parse_digits(10) else fail @error("`{digits}` isn't a number from 0 to 2^63 - 1")
  number
}

pub fn Line.term(edit self) -> Term {
  from self

  @nested_term() catch TooDeep(_) { fail @too_deep() }
}

// Reads a routine's name and the types that it's passed. Only those count toward the nesting.
pub fn Line.call(edit self) -> Term {
  from self

  @named_term() catch TooDeep(_) { fail @too_deep() }
}

fn Line.too_deep(self) -> BadInput { @error("types can nest only {max_nesting} deep") }

fn Line.nested_term(edit self) -> Term {
  from self
  max_depth max_nesting

  if @input.eat_token(star) {
    Term { name: star, arguments: [@nested_term()] }
  } else {
    @named_term()
  }
}

fn Line.named_term(edit self) -> Term {
  from self

  var term = Term { name: @name("a name") }
  if @input.eat_token("<") {
    term.arguments.push(@nested_term())
    while @input.eat_token(",") { term.arguments.push(@nested_term()) }
    if not @input.eat_token(">") { fail @error("expected `,` or `>`") }
  }

  while @input.eat_token(".") {
    step = if @input.eat(star) { star } else { @input.eat_until_one_of(ends_name) }
    if step.is_empty() { fail @error("expected a field's name or `*` after `.`") }
    term.path.push(step)
  }

  term
}

// Spells a type or a copy in the one way that reports do.
pub fn spell(name: Str, arguments: [Text]) -> Text {
  if arguments.is_empty() { return name }
  if name == star { "*{arguments[0]}" } else { "{name}<{arguments.join(", ")}>" }
}
