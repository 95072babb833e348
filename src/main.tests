// These tests run the real main on a simulated machine, with the real Go code.
import json
import server/scenarios { CommandResult, read_file, run_command, write_file }

// Makes a Cobertura report from "path=101 other=0", where each digit is the next line's count,
// and "-" leaves a line out.
pub fn report(files: Str) -> Text {
  var classes = ""
  for word in files.words() {
    (path, some(counts)) = word.cut('=') else panic("expected path=counts")
    classes += "<class filename='{path}'><lines>"
    for index, hits in counts.bytes {
      if hits != '-' {
        classes += "<line number='{index + 1}' hits='{Char(hits)}'/>"
      }
    }

    classes += "</lines></class>"
  }

  "<coverage><packages><package><classes>{classes}</classes></package></packages></coverage>"
}

// Runs the scene on a machine that has the command, and no files.
pub fn with_command(scene: fn()) { scenarios.run(main, autostart: false, scene) }

// Runs the scene with the file list of a shop, and reports on its cart and tax folders.
pub fn with_shop(scene: fn()) {
  with_command(() => {
    write_file("list", "README.md\ncart/util.go\ncart/sum.go\ntax/util.go\n")
    write_file("linux.xml", report("/ci/cart/sum.go=1100 /ci/tax/util.go=10"))
    write_file("windows.xml", report(`D:\w\cart\sum.go=0110`))
    scene()
  })
}

pub const inputs = "--files list --baseline base.json"

pub fn check(arguments: Str) -> CommandResult { run_command("{inputs} {arguments}") }

// Runs on a project that has just these files. The report leaves out any that has no "=".
pub fn check_tree(files: Str, options: Str = "") -> CommandResult {
  write_file("list", files.words().map(word => word.cut('=').0).join("\n"))
  write_file("tree.xml", report(files.words().filter(word => word.has('=')).join(" ")))
  check("{options} tree.xml")
}

// Runs with the file list on standard input.
pub fn check_piped(list: Str, arguments: Str) -> CommandResult {
  run_command("--files - --baseline base.json {arguments}", input: list)
}

// Returns what a run prints above its table.
pub fn notes_of(outcome: CommandResult) -> Text { "{outcome.stdout.cut_text("Folder ").0}" }

// Reads each folder's "(covered/lines)" from the printed table.
pub fn printed_totals(output: Str) -> Map<Text, Text> {
  rows = output.lines().map(line => line.words().map(word => "{word}"))
  Map.of(rows.filter(row => row.size > 2 and row[2].starts_with("(")), row => (row[0], row[2]))
}

pub fn saved_standards() -> Map<Text, (Int, Int)> {
  saved = Baseline.decode(read_file("base.json")?.bytes)
  Map.of_pairs(saved.standards.map((folder, share) => (folder, (share.covered, share.lines))))
}

// Returns the JSON that the baseline has for the deleted files.
pub fn saved_deletions() -> Text {
  json.encode(Baseline.decode(read_file("base.json")?.bytes).deleted)
}

// Returns what a run with --explain prints between the table and the verdict.
pub fn explained(files: Str, options: Str = "") -> List<Text> {
  output = check_tree(files, "--explain {options}").stdout
  output.lines().filter(is_explanation).map(line => "{line}")
}

pub fn is_explanation(line: Str) -> Bool { line.starts_with("  ") or line.contains(" needs ") }

// The rest of this file compares whole runs with a plain model of a project in which nothing moves.
const model_files: List<Text> = ["a/x.py", "a/y.py", "a/c/z.py", "b/x.py"]
const model_folders: List<Text> = [".", "a", "a/c", "b"]

table Written | path: Str     | file: Str? {
  linux       | "/ci/a/x.py"  | "a/x.py"
  windows     | `C:\w\a\x.py` | "a/x.py"
  bare        | "y.py"        | "a/y.py"
  inner       | "c/z.py"      | "a/c/z.py"
  other       | "b/x.py"      | "b/x.py"
  ambiguous   | "x.py"        | none
}

type Hits = List<Bool> where it.size <= 3
type Rows = List<(Written, Hits)> where it.size <= 5
type Mode = plain | again | dry_run | accept | with_broken_report
data Round { first: Rows, second: Rows, mode: Mode }
type Rounds = List<Round> where it.size <= 5

fn report_of(rows: Rows) -> Text {
  words = rows.map(
    ((written, hits)) => "{written.path}={hits.map(ran => if ran { "1" } else { "0" }).join("")}"
  )
  report(words.join(" "))
}

// A standard is a number of covered lines and a number of lines.
data Model { standards: Map<Text, (Int, Int)> = Map(), sizes: Map<Text, Int> = Map() }

// Returns the next model, each folder's total, and whether any has slipped.
fn Model.after(self, rows: [(Written, Hits)]) -> (Model, Map<Text, (Int, Int)>, Bool) {
  var next = copy self, totals = Map<Text, (Int, Int)>(), has_slipped = false
  unmatched = rows.filter(row => row.0 == :ambiguous).map(row => row.1)
  hides_line = [0, 1, 2].any(at => {
    unmatched.any(hits => at < hits.size) and unmatched.all(hits => hits.get(at) != true)
  })

  for folder in model_folders {
    var covered = 0, lines = 0
    for file in model_files.filter(file => folder == "." or file.starts_with("{folder}/")) {
      said = rows.filter(row => row.0.file == file).map(row => row.1)
      size = said.map(hits => hits.size).max() else 0
      if size > 0 { next.sizes[file] = size }
      lines += next.sizes.get(file) else 0
      covered += [0, 1, 2].count(at => said.any(hits => hits.get(at) == true))
    }

    if lines == 0 { continue }
    totals[folder] = (covered, lines)
    best = @standards.get(folder) else (covered, lines)

    // Only a/c has no file that the ambiguous path could mean.
    rises = covered * best.1 > best.0 * lines and (folder == "a/c" or not hides_line)
    next.standards[folder] = if rises { (covered, lines) } else { best }
    has_slipped = has_slipped or covered * best.1 < best.0 * lines
  }

  (next, totals, has_slipped)
}

// What the table should say of a folder, given its standard before the run and after it.
fn expected_result(total: (Int, Int), before: (Int, Int)?, after: (Int, Int)?) -> Str {
  standard = before else return "new"
  gain = total.0 * standard.1 - standard.0 * total.1
  if gain < 0 { return "SLIPPED" }
  if gain == 0 { "held" } else if after == total { "improved" } else { "not raised" }
}

test "each run's table, exit code and saved standards agree with a plain model" (rounds: Rounds)
    with scenarios {
  with_command(() => {
    write_file("list", model_files.join("\n"))
    write_file("broken.xml", report("a/x.py=111 a/y.py=111 b/x.py=1x"))
    var model = Model {}

    // Gains are rare, so each round is first tried as an incomplete one.
    for round in rounds.flat_map(drawn => [Round { ..drawn, mode: :with_broken_report }, drawn]) {
      write_file("1.xml", report_of(round.first))
      write_file("2.xml", report_of(round.second))
      outcome = check(match round.mode {
        :plain => "1.xml 2.xml"
        :again => "2.xml 1.xml 2.xml"
        :dry_run => "--dry-run 1.xml 2.xml"
        :accept => "--accept 1.xml 2.xml"
        :with_broken_report => "1.xml broken.xml 2.xml"
      })

      rows = round.first + round.second
      (next, totals, has_slipped) =
        (if round.mode == :accept { Model {} } else { model }).after(rows)
      is_complete = round.mode != :with_broken_report
        and rows.any(row => row.0.file is not none and row.1.size > 0)
      earned = if is_complete { next.standards } else { model.standards }
      for folder, total in totals {
        word = expected_result(total, model.standards.get(folder), earned.get(folder))
        expect outcome.stdout.lines()
          .any(row => row.starts_with("{folder} ") and row.ends_with("  {word}"))
      }

      if is_complete and round.mode != :dry_run { model = next }
      expect outcome.exit_code == if not is_complete { 3 } else if has_slipped { 1 } else { 0 }
      expect printed_totals(outcome.stdout)
        == Map.of_pairs(totals.map((folder, total) => (folder, "({total.0}/{total.1})")))
      expect outcome.stdout.contains("x.py could mean a/x.py or b/x.py")
        == rows.any(row => row.0 == :ambiguous)
      expect saved_standards() == model.standards
    }
  })
}
