// Compares whole runs with a plain model of a project in which nothing moves.
import server/scenarios { write_file }
import ../main { check, printed_totals, report, saved_standards, with_command }

const model_files: List<Text> = ["a/x.py", "a/y.py", "a/c/z.py", "b/x.py"]
const model_folders: List<Text> = [".", "a", "a/c", "b"]

table Written | path: Str     | file: Str? {
  linux       | "/ci/a/x.py"  | "a/x.py"
  windows     | `C:\w\a\x.py` | "a/x.py"
  bare        | "y.py"        | "a/y.py"
  inner       | "c/z.py"      | "a/c/z.py"
  other       | "b/x.py"      | "b/x.py"
  ambiguous   | "x.py"        | none
}

type Hits = List<Bool> where it.size <= 3
type Rows = List<(Written, Hits)> where it.size <= 5
type Mode = plain | again | dry_run | accept | with_broken_report
data Round { first: Rows, second: Rows, mode: Mode }
type Rounds = List<Round> where it.size <= 5

fn report_of(rows: Rows) -> Text {
  words = rows.map(
    ((written, hits)) => "{written.path}={hits.map(ran => if ran { "1" } else { "0" }).join("")}"
  )
  report(words.join(" "))
}

// A standard is a number of covered lines and a number of lines.
data Model { standards: Map<Text, (Int, Int)> = Map(), sizes: Map<Text, Int> = Map() }

// Returns the next model, each folder's total, and whether any has slipped.
fn Model.after(self, rows: [(Written, Hits)]) -> (Model, Map<Text, (Int, Int)>, Bool) {
  var next = copy self, totals = Map<Text, (Int, Int)>(), has_slipped = false
  unmatched = rows.filter(row => row.0 == :ambiguous).map(row => row.1)
  hides_line = [0, 1, 2].any(at => {
    unmatched.any(hits => at < hits.size) and unmatched.all(hits => hits.get(at) != true)
  })

  for folder in model_folders {
    var covered = 0, lines = 0
    for file in model_files.filter(file => folder == "." or file.starts_with("{folder}/")) {
      said = rows.filter(row => row.0.file == file).map(row => row.1)
      size = said.map(hits => hits.size).max() else 0
      if size > 0 { next.sizes[file] = size }
      lines += next.sizes.get(file) else 0
      covered += [0, 1, 2].count(at => said.any(hits => hits.get(at) == true))
    }

    if lines == 0 { continue }
    totals[folder] = (covered, lines)
    best = @standards.get(folder) else (covered, lines)

    // Only a/c has no file that the ambiguous path could mean.
    rises = covered * best.1 > best.0 * lines and (folder == "a/c" or not hides_line)
    next.standards[folder] = if rises { (covered, lines) } else { best }
    has_slipped = has_slipped or covered * best.1 < best.0 * lines
  }

  (next, totals, has_slipped)
}

// What the table should say of a folder, given its standard before the run and after it.
fn expected_result(total: (Int, Int), before: (Int, Int)?, after: (Int, Int)?) -> Str {
  standard = before else return "new"
  gain = total.0 * standard.1 - standard.0 * total.1
  if gain < 0 { return "SLIPPED" }
  if gain == 0 { "held" } else if after == total { "improved" } else { "not raised" }
}

test "each run's table, exit code and saved standards agree with a plain model" (rounds: Rounds)
    with scenarios {
  with_command(() => {
    write_file("list", model_files.join("\n"))
    write_file("broken.xml", report("a/x.py=111 a/y.py=111 b/x.py=1x"))
    var model = Model {}

    // Gains are rare, so each round is first tried as an incomplete one.
    for round in rounds.flat_map(drawn => [Round { ..drawn, mode: :with_broken_report }, drawn]) {
      write_file("1.xml", report_of(round.first))
      write_file("2.xml", report_of(round.second))
      outcome = check(match round.mode {
        :plain => "1.xml 2.xml"
        :again => "2.xml 1.xml 2.xml"
        :dry_run => "--dry-run 1.xml 2.xml"
        :accept => "--accept 1.xml 2.xml"
        :with_broken_report => "1.xml broken.xml 2.xml"
      })

      rows = round.first + round.second
      (next, totals, has_slipped) =
        (if round.mode == :accept { Model {} } else { model }).after(rows)
      is_complete = round.mode != :with_broken_report
        and rows.any(row => row.0.file is not none and row.1.size > 0)
      earned = if is_complete { next.standards } else { model.standards }
      for folder, total in totals {
        word = expected_result(total, model.standards.get(folder), earned.get(folder))
        expect outcome.stdout.lines()
          .any(row => row.starts_with("{folder} ") and row.ends_with("  {word}"))
      }

      if is_complete and round.mode != :dry_run { model = next }
      expect outcome.exit_code == if not is_complete { 3 } else if has_slipped { 1 } else { 0 }
      expect printed_totals(outcome.stdout)
        == Map.of_pairs(totals.map((folder, total) => (folder, "({total.0}/{total.1})")))
      expect outcome.stdout.contains("x.py could mean a/x.py or b/x.py")
        == rows.any(row => row.0 == :ambiguous)
      expect saved_standards() == model.standards
    }
  })
}
