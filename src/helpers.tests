// What several modules' tests use to write an input, and to run the real code on it.
import ./bodies { Bodies }
import ./copies { Copies }
import ./program { Program }
import ./report

pub fn copies_of(input: [u8]) -> Copies { Copies.find_all(Program.parse(input)) }

pub fn bodies_of(input: [u8]) -> Bodies { Bodies.new(copies_of(input)) }

pub fn report_of(input: [u8], all_pairs: Bool = false) -> Text {
  var output = List<u8>()
  report.write(bodies_of(input), all_pairs, bytes => output.extend(bytes))
  output.utf8_lossy()
}

// Returns the bodies of these statements, which have "; " between them. They can use a record A, B,
// C and so on for each pair of offsets. It has the fields x and y there, and z at 0.
pub fn bodies_with_records(offsets: [(Int, Int)], statements: Str) -> Bodies {
  var input = "type u8 size 1\n{statements.replace("; ", "\n")}\n"
  for i, (x, y) in offsets {
    input.add("type {record_name(i)} size {Int.max_value()}\n")
    input.add("field x u8 at {x}\nfield y u8 at {y}\nfield z u8 at 0\n")
  }

  bodies_of(input)
}

// Returns statements such as "use f<A>; use f<B>", for the first `count` of those records.
pub fn use_each(routine: Str, count: Int) -> Text {
  List.filled_by(count, i => "use {routine}<{record_name(i)}>").join("; ")
}

fn record_name(i: Int) -> Text { "ABCDEF"[i..i + 1] }
