// These tests run the real main on a simulated machine, with the real Go code.
import json
import server/scenarios { CommandResult, read_file, run_command, write_file }

// Makes a Cobertura report from "path=101 other=0", where each digit is the next line's count,
// and "-" leaves a line out.
pub fn report(files: Str) -> Text {
  var classes = ""
  for word in files.words() {
    (path, some(counts)) = word.cut('=') else panic("expected path=counts")
    classes += "<class filename='{path}'><lines>"
    for index, hits in counts.bytes {
      if hits != '-' {
        classes += "<line number='{index + 1}' hits='{Char(hits)}'/>"
      }
    }

    classes += "</lines></class>"
  }

  "<coverage><packages><package><classes>{classes}</classes></package></packages></coverage>"
}

// Runs the scene on a machine that has the command, and no files.
pub fn with_command(scene: fn()) { scenarios.run(main, autostart: false, scene) }

// Runs the scene with the file list of a shop, and reports on its cart and tax folders.
pub fn with_shop(scene: fn()) {
  with_command(() => {
    write_file("list", "README.md\ncart/util.go\ncart/sum.go\ntax/util.go\n")
    write_file("linux.xml", report("/ci/cart/sum.go=1100 /ci/tax/util.go=10"))
    write_file("windows.xml", report(`D:\w\cart\sum.go=0110`))
    scene()
  })
}

pub const inputs = "--files list --baseline base.json"

pub fn check(arguments: Str) -> CommandResult { run_command("{inputs} {arguments}") }

// Runs on a project that has just these files. The report leaves out any that has no "=".
pub fn check_tree(files: Str, options: Str = "") -> CommandResult {
  write_file("list", files.words().map(word => word.cut('=').0).join("\n"))
  write_file("tree.xml", report(files.words().filter(word => word.has('=')).join(" ")))
  check("{options} tree.xml")
}

// Runs with the file list on standard input.
pub fn check_piped(list: Str, arguments: Str) -> CommandResult {
  run_command("--files - --baseline base.json {arguments}", input: list)
}

// Returns what a run prints above its table.
pub fn notes_of(outcome: CommandResult) -> Text { "{outcome.stdout.cut_text("Folder ").0}" }

// Reads each folder's "(covered/lines)" from the printed table.
fn printed_totals(output: Str) -> Map<Text, Text> {
  rows = output.lines().map(line => line.words().map(word => "{word}"))
  Map.of(rows.filter(row => row.size > 2 and row[2].starts_with("(")), row => (row[0], row[2]))
}

pub fn saved_standards() -> Map<Text, (Int, Int)> {
  saved = Baseline.decode(read_file("base.json")?.bytes)
  Map.of_pairs(saved.standards.map((folder, share) => (folder, (share.covered, share.lines))))
}

// Returns the JSON that the baseline has for the deleted files.
pub fn saved_deletions() -> Text {
  json.encode(Baseline.decode(read_file("base.json")?.bytes).deleted)
}

// Returns what a run with --explain prints between the table and the verdict.
pub fn explained(files: Str, options: Str = "") -> List<Text> {
  output = check_tree(files, "--explain {options}").stdout
  output.lines().filter(is_explanation).map(line => "{line}")
}

pub fn is_explanation(line: Str) -> Bool { line.starts_with("  ") or line.contains(" needs ") }

test "an excluded folder counts toward nothing, until a run doesn't exclude it" with scenarios {
  with_command(() => {
    expect check_tree(
      "a/x.py=1110 a/gen/m.py=1 general/k.py=10 gen/g.py=000000 gen/deep/h.py=100",
      "--exclude gen",
    )
      == CommandResult {
        stdout: """
          Folder        Coverage  Standard  Result
          .         71.42% (5/7)         -  new
          a         80.00% (4/5)         -  new
          a/gen    100.00% (1/1)         -  new
          general   50.00% (1/2)         -  new
          PASS: no folder is below its standard. Started a new baseline.

          """,
      }

    write_file("two.xml", report("lib/other.py=1"))
    expect check_tree(
      "a/x.py=1111 a/gen/m.py=1 general/k.py=10 gen/n.py=00000 gen/g.py",
      "--exclude ./gen/ two.xml",
    )
      == CommandResult {
        stdout: """
          Unmatched in two.xml: lib/other.py isn't in the file list
          Folder        Coverage       Standard  Result
          .         85.71% (6/7)   71.42% (5/7)  improved
          a        100.00% (5/5)   80.00% (4/5)  improved
          a/gen    100.00% (1/1)  100.00% (1/1)  held
          general   50.00% (1/2)   50.00% (1/2)  held
          PASS: no folder is below its standard. Updated the baseline.

          """,
      }

    expect check_tree(
      "a/x.py=1111 a/gen/m.py=1 general/k.py=10 gen/n.py=00000 gen/g.py=100000",
      "--dry-run",
    )
      == CommandResult {
        exit_code: 1,
        stdout: """
          Folder        Coverage       Standard  Result
          .        38.88% (7/18)   85.71% (6/7)  SLIPPED
          a        100.00% (5/5)  100.00% (5/5)  held
          a/gen    100.00% (1/1)  100.00% (1/1)  held
          gen       9.09% (1/11)              -  new
          general   50.00% (1/2)   50.00% (1/2)  held
          FAIL: 1 folder slipped. The baseline wasn't saved.

          """,
      }
  })
}

test "excluding well-tested code is a slip, and its folder keeps its last good run" with scenarios {
  with_command(() => {
    expect check_tree("a/x.py=1000 gen/g.py=10 vendor/v.py=1111") == CommandResult {
      stdout: """
        Folder       Coverage  Standard  Result
        .       60.00% (6/10)         -  new
        a        25.00% (1/4)         -  new
        gen      50.00% (1/2)         -  new
        vendor  100.00% (4/4)         -  new
        PASS: no folder is below its standard. Started a new baseline.

        """,
    }

    expect check_tree(
      "a/x.py=1100 gen/g.py=11 vendor/v.py=0000",
      "--exclude vendor --exclude gen --exclude build --explain",
    )
      == CommandResult {
        exit_code: 1,
        stdout: """
          Folder      Coverage       Standard  Result
          .       50.00% (2/4)  60.00% (6/10)  SLIPPED
          a       50.00% (2/4)   25.00% (1/4)  improved
          . needs 1 more covered line.
            vendor/v.py: gone, was 4/4
          FAIL: 1 folder slipped. Updated the baseline.

          """,
      }

    expect check_tree("a/x.py=1100 gen/g.py=10 vendor/v.py=1110", "--dry-run --explain")
      == CommandResult {
        exit_code: 1,
        stdout: """
          Folder       Coverage       Standard  Result
          .       60.00% (6/10)  60.00% (6/10)  held
          a        50.00% (2/4)   50.00% (2/4)  held
          gen      50.00% (1/2)   50.00% (1/2)  held
          vendor   75.00% (3/4)  100.00% (4/4)  SLIPPED
          vendor needs 1 more covered line.
            vendor/v.py: 3/4, was 4/4; not covered: 4
          FAIL: 1 folder slipped. The baseline wasn't saved.

          """,
      }
  })
}

test "a run that measures only excluded files is incomplete" with scenarios {
  with_command(() => {
    expect check_tree("gen/g.py=10 a/x.py", "--exclude gen") == CommandResult {
      exit_code: 3,
      stdout: """
        Folder  Coverage  Standard  Result
        INCOMPLETE: no report measured a line of any listed file. The baseline wasn't saved.

        """,
    }
  })
}

test "--exclude refuses what isn't a folder inside the project" with scenarios {
  with_command(() => {
    (folder, reason) = each(
      ("gen/..", "is the top of the project"),
      ("./a/x.py", "is a listed file, not a folder"),
      ("/a", "isn't a path from the top of the project"),
      ("../a", "isn't a path from the top of the project"),
    )
    expect check_tree("a/x.py=10", "--exclude gen --exclude {folder}")
      == CommandResult { exit_code: 2, stderr: "ratchet: --exclude: {folder} {reason}\n" }
    expect read_file("base.json") is none
  })
}

test "regenerating excluded files, or losing their report, changes nothing" with scenarios {
  with_command(() => {
    _ = check_tree("a/x=10 gen/g=0000", each("", "--exclude gen"))
    _ = check_tree("a/x=10 gen/g=0000", "--exclude gen")
    expect check_tree("a/x=10 {each("gen/g=110", "gen/g=", "gen/g")}", "--exclude gen")
      == CommandResult {
        stdout: """
          Folder      Coverage      Standard  Result
          .       50.00% (1/2)  50.00% (1/2)  held
          a       50.00% (1/2)  50.00% (1/2)  held
          PASS: no folder is below its standard. The baseline is unchanged.

          """,
      }
  })
}

test "an excluded folder keeps its standard and its files' sizes until --accept" with scenarios {
  with_command(() => {
    _ = check_tree("a/x=11 gen/g=10")
    _ = check_tree("a/x=11 gen/g=111", "--exclude gen")
    expect explained("a/x=11 gen/g") == [
      ". needs 2 more covered lines.",
      "  gen/g: 0/2, new here; missing from every report",
      "gen needs 1 more covered line.",
      "  gen/g: 0/2, was 1/2; missing from every report",
    ]
    expect check_tree("a/x=11 gen/g=111", "--exclude gen --accept").exit_code == 0
    expect saved_standards().keys() == [".", "a"] and saved_deletions() == `{}`
    expect check_tree("a/x=11 gen/g").exit_code == 0
  })
}

test "a path that could mean an excluded file is ambiguous, and only the others hold folders back"
    with scenarios {
  with_command(() => {
    files = "a/gen/i=0 a/gen/p/i=0 a/gen/x=0 b/x=1"
    _ = check_tree("a/k=0000 {files}", each("", "--exclude a/gen"))
    _ = check_tree("a/k=1000 {files}", "--exclude a/gen")
    write_file("odd.xml", report("i=0"))
    expect check_tree("a/k=1100 {files}", "--exclude a/gen odd.xml") == CommandResult {
      stdout: """
        Ambiguous in odd.xml: i could mean a/gen/i or a/gen/p/i
        Folder       Coverage       Standard  Result
        .        60.00% (3/5)   40.00% (2/5)  improved
        a        50.00% (2/4)   25.00% (1/4)  improved
        b       100.00% (1/1)  100.00% (1/1)  held
        PASS: no folder is below its standard. Updated the baseline.

        """,
    }

    write_file("odd.xml", report("x=-0"))
    expect check_tree("a/k=1110 {files}", "--exclude a/gen odd.xml") == CommandResult {
      stdout: """
        Ambiguous in odd.xml: x could mean a/gen/x or b/x
        Folder       Coverage       Standard  Result
        .        80.00% (4/5)   60.00% (3/5)  not raised
        a        75.00% (3/4)   50.00% (2/4)  improved
        b       100.00% (1/1)  100.00% (1/1)  held
        PASS: no folder is below its standard. Updated the baseline.

        """,
    }
  })
}

test "excluded files that are deleted or renamed get no note, and make no slip doubtful"
    with scenarios {
  with_command(() => {
    _ = check_tree("a/x=11 z/z=00 gen/g=000 gen/h=0000", each("", "--exclude gen"))
    _ = check_tree("a/x=11 z/z=00 gen/g=000 gen/h=0000", "--exclude gen")
    regenerated = each("", "gen/n=0", "gen/p/g=000 gen/p/h=0000", "gen/p/g gen/n")
    expect check_tree("a/x=10 z/z=11 {regenerated}", "--exclude gen") == CommandResult {
      exit_code: 1,
      stdout: """
        Folder       Coverage       Standard  Result
        .        75.00% (3/4)   50.00% (2/4)  improved
        a        50.00% (1/2)  100.00% (2/2)  SLIPPED
        z       100.00% (2/2)    0.00% (0/2)  improved
        FAIL: 1 folder slipped. Updated the baseline.

        """,
    }

    expect notes_of(check_tree("a/x=00 z/z=11 gen/q/g=000 gen/m=0", "--exclude gen")) == ""
  })
}

test "a doubtful move doesn't hold a folder back for the excluded files below it" with scenarios {
  with_command(() => {
    _ = check_tree("a/x=11 a/y=0 z/z=00 z/gen/g=0", "--exclude z/gen")
    regenerated = each("z/gen/g=0", "z/gen/h=0")
    outcome = check_tree("a/y=0 b/n=000 z/z=11 {regenerated}", "--exclude z/gen")
    expect outcome.stdout.contains("pass --moved") and saved_standards()["z"] == (2, 2)
  })
}

test "moving a file into an excluded folder is a deletion, with no doubt about it" with scenarios {
  with_command(() => {
    _ = check_tree("a/x=111 a/y=10")
    (arrived, options) = each(("gen/x=111", ""), ("gen/n=1111", ""), ("gen/n", "--moved a/x=gen/n"))
    outcome = check_tree("{arrived} a/y=10", "--exclude gen {options}")
    expect outcome.exit_code == 1 and notes_of(outcome) == "No longer listed: a/x\n"
    expect check_tree("gen/x=000 a/y=11", "--exclude gen") == CommandResult {
      stdout: """
        Folder       Coverage      Standard  Result
        .       100.00% (2/2)  80.00% (4/5)  improved
        a       100.00% (2/2)  80.00% (4/5)  improved
        PASS: no folder is below its standard. Updated the baseline.

        """,
    }
  })
}

test "an untested file that moves into an excluded folder is left out at once" with scenarios {
  with_command(() => {
    _ = check_tree("a/x=000 a/y=10")
    outcome = check_tree("gen/x=000 a/y=10", "--exclude gen")
    expect outcome.exit_code == 0 and notes_of(outcome) == "No longer listed: a/x\n"
    expect saved_standards() == Map.of_pairs([(".", (1, 2)), ("a", (1, 2))])
  })
}

test "a file that leaves an excluded folder is a new one" with scenarios {
  with_command(() => {
    _ = check_tree("a/x=11 gen/g=000", each("", "--exclude gen"))
    _ = check_tree("a/x=11 gen/g=000", "--exclude gen")
    outcome = check_tree("a/x=11 a/g=000", "--exclude gen {each("", "--moved gen/g=a/g")}")
    expect outcome.exit_code == 1 and notes_of(outcome) == ""
    expect check_tree("a/x=11 a/g=111", "--exclude gen").stdout.contains("a       100.00% (5/5)")
  })
}

test "a move within an excluded folder is a deletion and a new file to the next run that judges it"
    with scenarios {
  with_command(() => {
    _ = check_tree("a/x=10 gen/p/g=111 gen/p/h=000")
    expect notes_of(check_tree("a/x=10 gen/q/g=111 gen/p/h=000", "--exclude gen")) == ""
    outcome = check("tree.xml")
    expect outcome.exit_code == 1 and notes_of(outcome) == ""
    expect outcome.stdout.contains("gen/p     0.00% (0/3)  50.00% (3/6)  SLIPPED")
  })
}

test "a waiting file counts nowhere while it lies in an excluded folder" with scenarios {
  with_command(() => {
    _ = check_tree("a/x=111 a/y=10")
    _ = check_tree("gen/x=111 a/y=10")
    outcome = check("--exclude gen tree.xml")
    expect notes_of(outcome) == ""
    expect printed_totals(outcome.stdout) == Map.of_pairs([(".", "(1/2)"), ("a", "(1/2)")])

    // The exclusion isn't remembered.
    later = check("tree.xml")
    expect later.exit_code == 0 and notes_of(later) == "Still counted in a: gen/x\n"
  })
}

test "a waiting file counts where it lies if only its old folder is excluded" with scenarios {
  with_command(() => {
    _ = check_tree("a/x=11 b/y=1 gen/g=000")
    _ = check_tree("a/x=11 b/y=1 a/g=000")
    outcome = check("--exclude gen tree.xml")
    expect outcome.exit_code == 1 and notes_of(outcome) == ""
    expect outcome.stdout.contains("a        40.00% (2/5)  100.00% (2/2)  SLIPPED")
    expect notes_of(check_tree("a/x=11 b/y=1 b/g=000", "--exclude gen --dry-run"))
      == "Moved: a/g to b/g\nStill counted in a: b/g\n"

    // A run that fails doesn't settle the move, and one that passes does.
    expect notes_of(check_tree("a/x=11 b/y=1 a/g=000")) == "Still counted in gen: a/g\n"
    expect check_tree("a/x=11 b/y=1 a/g=111", "--exclude gen").exit_code == 0
    expect notes_of(check_tree("a/x=11 b/y=1 a/g=000")) == ""
  })
}

test "a deleted file isn't taken to have moved to an excluded twin that was always there"
    with scenarios {
  with_command(() => {
    _ = check_tree("a/x=10 a/y=10 gen/x=00", "--exclude gen")
    outcome = check_tree("a/y=10 gen/x=00", "--exclude gen")
    expect outcome.exit_code == 0 and notes_of(outcome) == "No longer listed: a/x\n"
  })
}

test "an excluded twin that comes or goes doesn't tie with a move" with scenarios {
  with_command(() => {
    (earlier, later) = each(("gen/x=00", ""), ("", "gen/x=00"))
    _ = check_tree("a/x=11 a/y=0 {earlier}")
    outcome = check_tree("b/x=11 a/y=0 {later}", "--exclude gen")
    expect outcome.exit_code == 0
    expect notes_of(outcome) == "Moved: a/x to b/x\nStill counted in a: b/x\n"
  })
}

test "regenerating an excluded folder takes no new file out of the totals" with scenarios {
  with_command(() => {
    _ = check_tree("a/x.py=1111 gen/g.py=111")
    options = each("", "--moved gen/g.py=a/new.py")
    expect check_tree("a/new.py=000 a/x.py=1111 gen/h.py=11111", "--exclude gen {options}")
      == CommandResult {
        exit_code: 1,
        stdout: """
          Folder      Coverage       Standard  Result
          .       57.14% (4/7)  100.00% (7/7)  SLIPPED
          a       57.14% (4/7)  100.00% (4/4)  SLIPPED
          FAIL: 2 folders slipped. Updated the baseline.

          """,
      }
  })
}

test "an excluded file doesn't stand in for one that was deleted" with scenarios {
  with_command(() => {
    _ = check_tree("a/util.py=00 a/x.py=1111")
    options = each("", "--moved a/util.py=gen/util.py")
    expect check_tree("a/x.py=1100 gen/util.py={"1".repeat(20)}", "--exclude gen {options}")
      == CommandResult {
        exit_code: 1,
        stdout: """
          No longer listed: a/util.py
          Folder      Coverage      Standard  Result
          .       50.00% (2/4)  66.66% (4/6)  SLIPPED
          a       50.00% (2/4)  66.66% (4/6)  SLIPPED
          FAIL: 2 folders slipped. Updated the baseline.

          """,
      }
  })
}

test "an excluded folder can be renamed, and excluded by its new name" with scenarios {
  with_command(() => {
    _ = check_tree("a/y.py=1111 vendor/x.py=1000")
    _ = check("--exclude vendor tree.xml")
    expect check_tree("a/y.py=1111 third/x.py=1000", "--exclude third") == CommandResult {
      stdout: """
        No longer listed: vendor/x.py
        Folder       Coverage       Standard  Result
        .       100.00% (4/4)  100.00% (4/4)  held
        a       100.00% (4/4)  100.00% (4/4)  held
        PASS: no folder is below its standard. Updated the baseline.

        """,
    }
  })
}

test "a file that a saved baseline counts in an excluded folder counts where it lies"
    with scenarios {
  with_command(() => {
    saved = """
      \{"standards": \{
        ".": \{"covered": 2, "lines": 5},
        "a": \{"covered": 2, "lines": 2},
        "gen": \{"covered": 0, "lines": 3}
      }, "files": \{
        "a/g.py": \{"lines": 3, "fingerprint": "7b0b5ea3ff36958c", "counted_in": "gen"},
        "a/x.py": \{"lines": 2, "fingerprint": "0f585dd518ed0644", "counted_in": null}
      }, "unmeasured": []}
      """
    write_file("base.json", saved)
    expect check_tree("a/g.py=000 a/x.py=11", "--exclude gen --dry-run") == CommandResult {
      exit_code: 1,
      stdout: """
        Folder      Coverage       Standard  Result
        .       40.00% (2/5)   40.00% (2/5)  held
        a       40.00% (2/5)  100.00% (2/2)  SLIPPED
        FAIL: 1 folder slipped. The baseline wasn't saved.

        """,
    }
  })
}

// The rest of this file compares whole runs with a plain model of a project in which nothing moves.
const model_files: List<Text> = ["a/x.py", "a/y.py", "a/c/z.py", "b/x.py"]
const model_folders: List<Text> = [".", "a", "a/c", "b"]

table Written | path: Str     | file: Str? {
  linux       | "/ci/a/x.py"  | "a/x.py"
  windows     | `C:\w\a\x.py` | "a/x.py"
  bare        | "y.py"        | "a/y.py"
  inner       | "c/z.py"      | "a/c/z.py"
  other       | "b/x.py"      | "b/x.py"
  ambiguous   | "x.py"        | none
}

type Hits = List<Bool> where it.size <= 3
type Rows = List<(Written, Hits)> where it.size <= 5
type Mode = plain | again | dry_run | accept | with_broken_report
data Round { first: Rows, second: Rows, mode: Mode }
type Rounds = List<Round> where it.size <= 5

fn report_of(rows: Rows) -> Text {
  words = rows.map(
    ((written, hits)) => "{written.path}={hits.map(ran => if ran { "1" } else { "0" }).join("")}"
  )
  report(words.join(" "))
}

// A standard is a number of covered lines and a number of lines.
data Model { standards: Map<Text, (Int, Int)> = Map(), sizes: Map<Text, Int> = Map() }

// Returns the next model, each folder's total, and whether any has slipped.
fn Model.after(self, rows: [(Written, Hits)]) -> (Model, Map<Text, (Int, Int)>, Bool) {
  var next = copy self, totals = Map<Text, (Int, Int)>(), has_slipped = false
  unmatched = rows.filter(row => row.0 == :ambiguous).map(row => row.1)
  hides_line = [0, 1, 2].any(at => {
    unmatched.any(hits => at < hits.size) and unmatched.all(hits => hits.get(at) != true)
  })

  for folder in model_folders {
    var covered = 0, lines = 0
    for file in model_files.filter(file => folder == "." or file.starts_with("{folder}/")) {
      said = rows.filter(row => row.0.file == file).map(row => row.1)
      size = said.map(hits => hits.size).max() else 0
      if size > 0 { next.sizes[file] = size }
      lines += next.sizes.get(file) else 0
      covered += [0, 1, 2].count(at => said.any(hits => hits.get(at) == true))
    }

    if lines == 0 { continue }
    totals[folder] = (covered, lines)
    best = @standards.get(folder) else (covered, lines)

    // Only a/c has no file that the ambiguous path could mean.
    rises = covered * best.1 > best.0 * lines and (folder == "a/c" or not hides_line)
    next.standards[folder] = if rises { (covered, lines) } else { best }
    has_slipped = has_slipped or covered * best.1 < best.0 * lines
  }

  (next, totals, has_slipped)
}

// What the table should say of a folder, given its standard before the run and after it.
fn expected_result(total: (Int, Int), before: (Int, Int)?, after: (Int, Int)?) -> Str {
  standard = before else return "new"
  gain = total.0 * standard.1 - standard.0 * total.1
  if gain < 0 { return "SLIPPED" }
  if gain == 0 { "held" } else if after == total { "improved" } else { "not raised" }
}

test "each run's table, exit code and saved standards agree with a plain model" (rounds: Rounds)
    with scenarios {
  with_command(() => {
    write_file("list", model_files.join("\n"))
    write_file("broken.xml", report("a/x.py=111 a/y.py=111 b/x.py=1x"))
    var model = Model {}

    // Gains are rare, so each round is first tried as an incomplete one.
    for round in rounds.flat_map(drawn => [Round { ..drawn, mode: :with_broken_report }, drawn]) {
      write_file("1.xml", report_of(round.first))
      write_file("2.xml", report_of(round.second))
      outcome = check(match round.mode {
        :plain => "1.xml 2.xml"
        :again => "2.xml 1.xml 2.xml"
        :dry_run => "--dry-run 1.xml 2.xml"
        :accept => "--accept 1.xml 2.xml"
        :with_broken_report => "1.xml broken.xml 2.xml"
      })

      rows = round.first + round.second
      (next, totals, has_slipped) =
        (if round.mode == :accept { Model {} } else { model }).after(rows)
      is_complete = round.mode != :with_broken_report
        and rows.any(row => row.0.file is not none and row.1.size > 0)
      earned = if is_complete { next.standards } else { model.standards }
      for folder, total in totals {
        word = expected_result(total, model.standards.get(folder), earned.get(folder))
        expect outcome.stdout.lines()
          .any(row => row.starts_with("{folder} ") and row.ends_with("  {word}"))
      }

      if is_complete and round.mode != :dry_run { model = next }
      expect outcome.exit_code == if not is_complete { 3 } else if has_slipped { 1 } else { 0 }
      expect printed_totals(outcome.stdout)
        == Map.of_pairs(totals.map((folder, total) => (folder, "({total.0}/{total.1})")))
      expect outcome.stdout.contains("x.py could mean a/x.py or b/x.py")
        == rows.any(row => row.0 == :ambiguous)
      expect saved_standards() == model.standards
    }
  })
}
