test "a percentage is rounded down" {
  expect Share { covered: 2, lines: 3 }.percent() == "66.66%"
  expect Share { covered: 0, lines: 3 }.percent() == "0.00%"
  expect Share { covered: 3, lines: 3 }.percent() == "100.00%"
  expect Share { covered: Int.max_value() - 1, lines: Int.max_value() }.percent() == "99.99%"
}

test "a drop that no percentage shows is still a drop" {
  most = Int.max_value()
  expect Share { covered: most - 2, lines: most - 1 }.is_below(Share {
    covered: most - 1,
    lines: most,
  })

  expect not Share { covered: 1, lines: 3 }.is_below(Share { covered: 2, lines: 6 })
}

table Folder | path: Str {
  top        | "."
  a          | "a"
  ab         | "ab"
  inner      | "a/b"
  deep       | "a/b/a"
}

test "a folder's total is the sum of the files below it" (files: List<(Folder, u8, u8)>) {
  placed: List<(Text, Tally)> = files.map(((folder, covered, missed)) => {
    ("{folder.path}", Tally { covered, lines: Int(covered) + missed })
  })

  var expected = Map<Text, Share>()
  for folder in Folder.all {
    below = placed.filter(((at, _)) => folder == :top or "{at}/".starts_with("{folder.path}/"))
    covered = below.sum(file => Int(file.1.covered))
    lines = below.sum(file => Int(file.1.lines))
    if lines > 0 { expected[folder.path] = Share { covered, lines } }
  }

  expect roll_up(placed) == expected
}
