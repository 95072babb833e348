// Helpers for the tests in end_to_end/, which has a file for each subject. Those tests run the real
// main on a simulated machine, with the real Go code.
import json
import server/scenarios { CommandResult, read_file, run_command, write_file }

// Makes a Cobertura report from "path=101 other=0", where each digit is the next line's count,
// and "-" leaves a line out.
pub fn report(files: Str) -> Text {
  var classes = ""
  for word in files.words() {
    (path, some(counts)) = word.cut('=') else panic("expected path=counts")
    classes += "<class filename='{path}'><lines>"
    for index, hits in counts.bytes {
      if hits != '-' {
        classes += "<line number='{index + 1}' hits='{Char(hits)}'/>"
      }
    }

    classes += "</lines></class>"
  }

  "<coverage><packages><package><classes>{classes}</classes></package></packages></coverage>"
}

// Runs the scene on a machine that has the command, and no files.
pub fn with_command(scene: fn()) { scenarios.run(main, autostart: false, scene) }

// Runs the scene with the file list of a shop, and reports on its cart and tax folders.
pub fn with_shop(scene: fn()) {
  with_command(() => {
    write_file("list", "README.md\ncart/util.go\ncart/sum.go\ntax/util.go\n")
    write_file("linux.xml", report("/ci/cart/sum.go=1100 /ci/tax/util.go=10"))
    write_file("windows.xml", report(`D:\w\cart\sum.go=0110`))
    scene()
  })
}

pub const inputs = "--files list --baseline base.json"

pub fn check(arguments: Str) -> CommandResult { run_command("{inputs} {arguments}") }

// Runs on a project that has just these files. The report leaves out any that has no "=".
pub fn check_tree(files: Str, options: Str = "") -> CommandResult {
  write_file("list", files.words().map(word => word.cut('=').0).join("\n"))
  write_file("tree.xml", report(files.words().filter(word => word.has('=')).join(" ")))
  check("{options} tree.xml")
}

// Runs with the file list on standard input.
pub fn check_piped(list: Str, arguments: Str) -> CommandResult {
  run_command("--files - --baseline base.json {arguments}", input: list)
}

// Returns what a run prints above its table.
pub fn notes_of(outcome: CommandResult) -> Text { "{outcome.stdout.cut_text("Folder ").0}" }

// Reads each folder's "(covered/lines)" from the printed table.
pub fn printed_totals(output: Str) -> Map<Text, Text> {
  rows = output.lines().map(line => line.words().map(word => "{word}"))
  Map.of(rows.filter(row => row.size > 2 and row[2].starts_with("(")), row => (row[0], row[2]))
}

pub fn saved_standards() -> Map<Text, (Int, Int)> {
  saved = Baseline.decode(read_file("base.json")?.bytes)
  Map.of_pairs(saved.standards.map((folder, share) => (folder, (share.covered, share.lines))))
}

// Returns the JSON that the baseline has for the deleted files.
pub fn saved_deletions() -> Text {
  json.encode(Baseline.decode(read_file("base.json")?.bytes).deleted)
}

// Returns what a run with --explain prints between the table and the verdict.
pub fn explained(files: Str, options: Str = "") -> List<Text> {
  output = check_tree(files, "--explain {options}").stdout
  output.lines().filter(is_explanation).map(line => "{line}")
}

pub fn is_explanation(line: Str) -> Bool { line.starts_with("  ") or line.contains(" needs ") }
