import ./reports { Entry }

const listed = "a/x.go\nb/x.go\ny.go"

// Each path that a generated report may have, and the file that it means.
table Written | path: Str           | file: Str? {
  linux       | "/ci/a/x.go"        | "a/x.go"
  windows     | `C:\ci\a\x.go`      | "a/x.go"
  other       | "b/x.go"            | "b/x.go"
  top         | "y.go"              | "y.go"
  ambiguous   | "x.go"              | none
  unknown     | "/usr/include/io.h" | none
}

type Number = LineNumber where it <= 4
data Row { written: Written, lines: List<(Number, u64)> }

fn report_of(rows: [Row]) -> Report {
  entries = rows.map(row => Entry {
    path: row.written.path,
    lines: row.lines.map(((number, hits)) => Line { number, hits }),
  })

  Report { sources: [], entries }
}

fn united(reports: [List<Row>]) -> Coverage {
  var coverage = Coverage.new()
  for rows in reports { _ = coverage.add(report_of(rows), Project.parse(listed)) }
  coverage
}

test "a line is covered exactly when some report ran it" (reports: List<List<Row>>) {
  coverage = united(reports)
  for file in listed.lines() {
    rows = reports.flat_map(each_report => each_report.filter(row => row.written.file == file))
    lines = coverage.files.get(file) else {
      expect rows.is_empty()
      continue
    }

    said = rows.flat_map(row => row.lines)
    expect lines.measured == Set.of(said.map(line => LineNumber(line.0)))
    expect lines.ran == Set.of(said.filter(line => line.1 > 0).map(line => LineNumber(line.0)))
  }
}

test "repeating and reordering reports changes nothing" (reports: List<List<Row>>) {
  expect united(reports.reversed() + reports) == united(reports)
}

test "an ambiguous path is returned, and covers neither file" {
  var coverage = Coverage.new()
  report = report_of([Row { written: :ambiguous, lines: [(1, 1)] }])
  expect coverage.add(report, Project.parse(listed))
    == Map.of_pairs([("x.go", :ambiguous(["a/x.go", "b/x.go"]))])
  expect coverage.files.is_empty()
}

test "an ambiguous path marks its files, unless its own report ran each of its lines" {
  project = Project.parse(listed)
  missed = Entry { path: "x.go", lines: [Line { number: 1, hits: 0 }] }
  ran = Entry { path: each("x.go", "./x.go"), lines: [Line { number: 1, hits: 1 }] }
  var coverage = Coverage.new()
  _ = coverage.add(Report { sources: [], entries: [missed, ran] }, project)
  expect coverage.ambiguous_files.is_empty()
  _ = coverage.add(Report { sources: [], entries: [missed] }, project)
  expect coverage.ambiguous_files == Set.of(["a/x.go", "b/x.go"])
}

test "the gaps hold every line that didn't run, and only a line that ran parts two of them" (
  states: List<Bool?>,
) {
  var lines = FileLines.new()
  for at, state in reverse states {
    ran = state else continue
    lines.add([Line { number: LineNumber(at + 1), hits: if ran { 1 } else { 0 } }])
  }

  var expected = List<(LineNumber, LineNumber)>(), is_open = false
  for at, state in states {
    ran = state else continue
    if not ran {
      number = LineNumber(at + 1)
      if is_open { expected[expected.size - 1].1 = number } else { expected.push((number, number)) }
    }

    is_open = not ran
  }

  expect lines.gaps() == expected
}
