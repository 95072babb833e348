test "a percentage is rounded down" {
  expect Tally { covered: 2, lines: 3 }.percent() == "66.66%"
  expect Tally { covered: 0, lines: 3 }.percent() == "0.00%"
  expect Tally { covered: 3, lines: 3 }.percent() == "100.00%"
  expect Tally { covered: Int.max_value() - 1, lines: Int.max_value() }.percent() == "99.99%"
}

table Folder | path: Str {
  top        | "."
  a          | "a"
  ab         | "ab"
  inner      | "a/b"
  deep       | "a/b/a"
}

test "a folder's total is the sum of the files below it" (files: List<(Folder, u8, u8)>) {
  placed: List<(Text, Tally)> = files.map(((folder, covered, missed)) => {
    ("{folder.path}", Tally { covered, lines: Int(covered) + missed })
  })

  var expected = Map<Text, Tally>()
  for folder in Folder.all {
    below = placed.filter(((at, _)) => folder == :top or "{at}/".starts_with("{folder.path}/"))
    covered = below.sum(file => Int(file.1.covered))
    lines = below.sum(file => Int(file.1.lines))
    if lines > 0 { expected[folder.path] = Tally { covered, lines } }
  }

  expect roll_up(placed) == expected
}
