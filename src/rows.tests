test "rows are numbered as in the built-in Set" (small_rows: List<List<Bool>>, other: List<Int>) {
  var rows = Rows.new(), model = Set<List<Int>>()
  for row in small_rows.map(bits => bits.map(bit => Int(bit))) + [other] {
    expect rows.find(row).map(id => Int(id)) == model.position(row)
    model.add(row)
    id = rows.add(row)
    expect model.position(row) == Int(id)
    expect rows.row(id) == row and rows.count() == model.size
  }
}

test "rows keep their ids as the table grows" {
  var rows = Rows.new()
  for i in 0..5000 { expect rows.add([i / 70, i % 70]) == i }
  for i in 0..5000 { expect rows.find([i / 70, i % 70]) == u32(i) }
  expect rows.find([]) is none and rows.find([0]) is none
}

test "two rows with the same hash stay apart" {
  var seen = Map<u32, Int>(), n = 0
  while not seen.has(hash([n, 7 * n])) {
    seen[hash([n, 7 * n])] = n
    n += 1
  }

  earlier = seen[hash([n, 7 * n])]
  var rows = Rows.new()
  expect rows.add([earlier, 7 * earlier]) == 0 and rows.add([n, 7 * n]) == 1
}
