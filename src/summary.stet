// Words what the command prints.
import printf
import unicode
import ./paths
import ./project { Match }
import ./tally { Tally }

// Reports choose their paths, so these mustn't be able to forge a line or drive the terminal.
fn line(text: Str) -> Text { "{printf.replace_control_chars(text)}\n" }

pub fn rejected(report: Str, reason: Str) -> Text { line("Rejected {report}: {reason}") }

pub fn unmatched(report: Str, reasons: Map<Text, Match>) -> Text {
  reasons
    .map((path, reason) => match reason {
      :ambiguous(files) => line("Ambiguous in {report}: {path} could mean {files.join(" or ")}")
      :unknown => line("Unmatched in {report}: {path} isn't in the file list")
      :file(_) => panic("a path that was matched is among the unmatched")
    })
    .join("")
}

pub fn folder_table(folders: Map<Text, Tally>) -> Text {
  var rows: List<List<Text>> = [["Folder", "Lines", "Coverage"]]
  for folder in folders.keys().sorted_by(name => paths.tree_order(name)) {
    now = folders[folder]
    rows.push([folder, "{now.covered}/{now.lines}", now.percent()])
  }

  unicode.format_table(rows, [:left, :right, :right])
}
