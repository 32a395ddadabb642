// What several modules' tests use to write an input, and to run the real code on it.
import ./bodies { Bodies }
import ./copies { Copies }
import ./program { Program }
import ./report

pub fn copies_of(input: [u8]) -> Copies { Copies.find_all(Program.parse(input)) }

pub fn bodies_of(input: [u8]) -> Bodies { Bodies.new(copies_of(input)) }

pub fn report_of(input: [u8], all_pairs: Bool = false) -> Text {
  var output = List<u8>()
  report.write(bodies_of(input), all_pairs, bytes => output.extend(bytes))
  output.utf8_lossy()
}
