// Unites reports into the lines that were measured, and that ran, in each of the project's files.
import codec
import sha256
import ./paths
import ./project { Match, Project }
import ./reports { Line, LineNumber, Report }

// Only whether a line ran is kept, and not how often, so no number of reports can overflow a count.
pub type FileLines { pub readonly measured: Set<LineNumber>, pub readonly ran: Set<LineNumber> }
  claim every number in @ran { @measured.has(number) }
  claim @ran.size <= @measured.size

fn FileLines.new() -> FileLines { FileLines { measured: Set(), ran: Set() } }

// Returns the first and last of each stretch of measured lines that has none that ran, in order.
pub fn FileLines.gaps(self) -> List<(LineNumber, LineNumber)> {
  numbers = @measured.keys().sorted()
  numbers
    .split_where(number => @ran.has(number))
    .filter_map(gap => (try gap.first(), try gap.last()))
}

// A hash of the measured lines' numbers. Baselines store this, so changing it would stop renamed
// files from being recognized.
pub fn FileLines.fingerprint(self) -> Text {
  var numbers = List<u8>()
  for number in @measured.keys().sorted() { numbers.put_be32(number) }
  codec.hex(sha256.sha256(numbers)[..8])
}

pub type Coverage {
  pub readonly files: Map<Text, FileLines>,

  // The files that an ambiguous path with an untested line could mean. That line isn't counted.
  pub readonly ambiguous_files: Set<Text>,
}

pub fn Coverage.new() -> Coverage {
  claim result.files.is_empty()

  Coverage { files: Map(), ambiguous_files: Set() }
}

pub spec fn Coverage.measures(self, file: Str, number: LineNumber) -> Bool {
  @files.get(file) is some(lines) and lines.measured.has(number)
}

pub spec fn Coverage.covers(self, file: Str, number: LineNumber) -> Bool {
  @files.get(file) is some(lines) and lines.ran.has(number)
}

pub spec fn Coverage.measured_count(self, file: Str) -> Int {
  if @files.get(file) is some(lines) { lines.measured.size } else { 0 }
}

pub spec fn Coverage.covered_count(self, file: Str) -> Int {
  if @files.get(file) is some(lines) { lines.ran.size } else { 0 }
}

pub spec fn Coverage.has_included_lines(self, project: Project) -> Bool {
  any path, lines in @files { lines.measured.size > 0 and not project.excludes_file(path) }
}

spec fn lists(lines: [Line], number: LineNumber) -> Bool {
  any line in lines { line.number == number }
}

spec fn runs(lines: [Line], number: LineNumber) -> Bool {
  any line in lines { line.number == number and line.hits > 0 }
}

spec fn means(found: Match, file: Str) -> Bool { found is :file(meant) and meant == file }

pub spec fn report_runs(report: Report, project: Project, file: Str, number: LineNumber) -> Bool {
  any entry in report.entries {
    means(project.find(report.sources, entry.path), file) and runs(entry.lines, number)
  }
}

pub spec fn report_lists(report: Report, project: Project, file: Str, number: LineNumber) -> Bool {
  any entry in report.entries {
    means(project.find(report.sources, entry.path), file) and lists(entry.lines, number)
  }
}

// Adds a report's lines, and returns the paths that didn't mean exactly one file.
pub fn Coverage.add(edit self, report: Report, project: Project) -> Map<Text, Match> {
  // A line is covered exactly when it already was, or this report ran it.
  claim every file: Text, number: LineNumber {
    @covers(file, number)
      == ((old self).covers(file, number) or report_runs(report, project, file, number))
  }

  // The same goes for the lines that a percentage is out of.
  claim every file: Text, number: LineNumber {
    @measures(file, number)
      == ((old self).measures(file, number) or report_lists(report, project, file, number))
  }

  // No path is dropped in silence.
  claim every entry in report.entries {
    project.find(report.sources, entry.path) is :file(_) or result.has(entry.path)
  }

  var unmatched = Map<Text, Match>()
  for at, entry in report.entries {
    invariant every path, _ in unmatched { project.find(report.sources, path) is not :file(_) }
    invariant every file: Text, number: LineNumber {
      @covers(file, number)
        == ((old self).covers(file, number) or any done in report.entries[..at] {
          means(project.find(report.sources, done.path), file) and runs(done.lines, number)
        })
    }

    invariant every file: Text, number: LineNumber {
      @measures(file, number)
        == ((old self).measures(file, number) or any done in report.entries[..at] {
          means(project.find(report.sources, done.path), file) and lists(done.lines, number)
        })
    }

    // A name like index.js may be repeated thousands of times, with as many candidates each time.
    if unmatched.has(entry.path) { continue }
    found = project.find(report.sources, entry.path)
    if found is :file(file) {
      @files.get_or_insert(file, FileLines.new()).add(entry.lines)
    } else {
      unmatched[entry.path] = found
    }
  }

  @ambiguous_files.add_all(ambiguous_files_in(report, unmatched))
  unmatched
}

// Returns the files that an ambiguous path could mean, if it has a line that none of the report's
// entries for that path ran.
fn ambiguous_files_in(report: Report, unmatched: Map<Text, Match>) -> Set<Text> {
  var by_path = Map<Text, FileLines>()
  for entry in report.entries {
    if unmatched.get(entry.path) is some(:ambiguous(_)) {
      by_path.get_or_insert(paths.clean(entry.path), FileLines.new()).add(entry.lines)
    }
  }

  var meant = Set<Text>()
  for path, found in unmatched {
    :ambiguous(files) = found else continue
    lines = by_path[paths.clean(path)]
    if lines.ran.size < lines.measured.size { meant.extend(files) }
  }

  meant
}

fn FileLines.add(edit self, lines: [Line]) {
  claim every number: LineNumber {
    @ran.has(number) == ((old @ran).has(number) or runs(lines, number))
  }

  claim every number: LineNumber {
    @measured.has(number) == ((old @measured).has(number) or lists(lines, number))
  }

  for line in lines {
    @measured.add(line.number)
    if line.hits > 0 { @ran.add(line.number) }
  }

  proof pigeonhole(@ran.keys(), number => number, @measured.keys())
}

// A report that's supplied again, after any others, changes no line of any file.
pub fn repeating_changes_nothing(
  take start: Coverage,
  report: Report,
  between: [Report],
  project: Project,
) -> ProofOnly<Bool> {
  claim result

  _ = start.add(report, project)
  spec first = start
  for other in between {
    invariant every file: Text, number: LineNumber {
      (not first.covers(file, number) or start.covers(file, number))
        and (not first.measures(file, number) or start.measures(file, number))
    }

    _ = start.add(other, project)
  }

  spec once = start
  _ = start.add(report, project)
  proof_only(
    every file: Text,
    number: LineNumber {
      start.covers(file, number) == once.covers(file, number)
        and start.measures(file, number) == once.measures(file, number)
    },
  )
}
