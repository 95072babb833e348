// Words what the command prints.
import printf
import unicode
import ./paths
import ./project { Match }
import ./ratchet { Judgment }
import ./standards
import ./tally { Share }

// Reports choose their paths, so these mustn't be able to forge a line or drive the terminal.
fn line(text: Str) -> Text { "{printf.replace_control_chars(text)}\n" }

pub fn rejected(report: Str, reason: Str) -> Text { line("Rejected {report}: {reason}") }

pub fn unmatched(report: Str, reasons: Map<Text, Match>) -> Text {
  lines = reasons.map((path, reason) => match reason {
    :ambiguous(files) => line("Ambiguous in {report}: {path} could mean {files.join(" or ")}")
    :unknown => line("Unmatched in {report}: {path} isn't in the file list")
    :file(_) => panic("a path that was matched is among the unmatched")
  })

  lines.join("")
}

pub fn file_notes(judgment: Judgment) -> Text {
  var notes = ""
  for path in judgment.deleted { notes += line("No longer listed: {path}") }
  for file in judgment.files {
    if file.moved_from is some(old_path) { notes += line("Moved: {old_path} to {file.path}") }
    if file.known.counted_in is some(folder) {
      notes += line("Still counted in {folder}: {file.path}")
    }

    if not file.is_reported and file.known.lines > 0 {
      notes += line("Missing from every report: {file.path}, so its lines count as not covered")
    }
  }

  if judgment.suspects_move {
    notes += line("If a file that's no longer listed has moved, pass --moved OLD=NEW.")
  }

  notes
}

fn cell(share: Share?) -> Text {
  known = share else return "-"
  "{known.percent()} ({known.covered}/{known.lines})"
}

table label(change: standards.Change, is_next_standard: Bool) -> Str {
  :first   | _     => "new"
  :raised  | true  => "improved"
  :raised  | false => "not raised"
  :held    | _     => "held"
  :slipped | _     => "SLIPPED"
}

fn folder_result(judgment: Judgment, folder: Str, is_complete: Bool) -> Str {
  claim if result == "improved" {
    is_complete and judgment.next.standards.get(folder) == judgment.folders.get(folder)
  }

  now = judgment.folders[folder]
  change = standards.compare(now, judgment.standards.get(folder))
  label(change, is_complete and judgment.next.standards.get(folder) == now)
}

pub fn folder_table(judgment: Judgment, is_complete: Bool) -> Text {
  var rows: List<List<Text>> = [["Folder", "Coverage", "Standard", "Result"]]
  for folder in judgment.folders.keys().sorted_by(name => paths.tree_order(name)) {
    now = judgment.folders[folder]
    standard = judgment.standards.get(folder)
    rows.push([folder, cell(now), cell(standard), folder_result(judgment, folder, is_complete)])
  }

  unicode.format_table(rows, [:left, :right, :right])
}

// What became of the baseline's file.
pub table Saving | sentence: Str {
  started        | "Started a new baseline."
  updated        | "Updated the baseline."
  unchanged      | "The baseline is unchanged."
  skipped        | "The baseline wasn't saved."
}

pub fn verdict(outcome: ratchet.Verdict, saving: Saving) -> Text {
  finding = match outcome {
    :pass => "PASS: no folder is below its standard."
    :slipped(count) => "FAIL: {count.with_noun("folder", "folders")} slipped."
    :accepted(count) => "ACCEPTED: {count.with_noun("folder", "folders")} slipped."
    :rejected(count) => "INCOMPLETE: {count.with_noun("report was", "reports were")} rejected."
    :nothing_measured => "INCOMPLETE: no report measured a line of any listed file."
  }

  line("{finding} {saving.sentence}")
}
