fn spelled(term: Term) -> Text {
  spell(term.name, term.arguments.map(spelled)) + term.path.map(step => ".{step}").join("")
}

fn respell(text: Str) -> Text {
  var line = Line.new(7, text)
  term = line.term()
  line.expect_end()
  spelled(term)
}

fn byte_count_of(text: Str) -> Int {
  var line = Line.new(7, text)
  line.byte_count()
}

test "a term has arguments, pointers and a path" {
  expect respell(" Map < K,*Vec<V.0> >.root.*.größe # why") == "Map<K, *Vec<V.0>>.root.*.größe"
  expect respell("std::vec::Vec<[u8;4]>") == "std::vec::Vec<[u8;4]>"
}

test "a space can come before any step of a path" {
  term = each("T", "T.a", "T.*", "Vec<T>", "*T.a")
  step = each(".b", ".*")
  expect respell("{term} {step}") == term + step
}

test "a broken term is refused with its line" {
  expect respell(
    each("", "A<", "A<>", "A<B", "A<B,>", "A.", "A. b", "*", "A B", "A>")
  ) fails BadInput { line: 7, .. }
}

test "nesting is limited" {
  deepest = "*".repeat(999) + "A"
  expect respell(deepest) == deepest
  expect respell("*{deepest}") fails BadInput { message: "types can nest only 1000 deep", .. }
}

test "a count of bytes is a whole number that fits" {
  expect byte_count_of("0") == 0 and byte_count_of("9223372036854775807") == Int.max_value()
  expect byte_count_of(each("", "-1", "+1", "8k", "9223372036854775808")) fails BadInput { .. }
}
