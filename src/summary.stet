// Words what the command prints.
import printf
import unicode
import ./blame { Comparison }
import ./coverage { Coverage }
import ./paths
import ./project { Match }
import ./ratchet { Judgment }
import ./standards
import ./tally { Share }

// Reports choose their paths, so these mustn't be able to forge a line or drive the terminal.
fn line(text: Str) -> Text { "{printf.replace_control_chars(text)}\n" }

pub fn rejected(report: Str, reason: Str) -> Text { line("Rejected {report}: {reason}") }

pub fn unmatched(report: Str, reasons: Map<Text, Match>) -> Text {
  lines = reasons.map((path, reason) => match reason {
    :ambiguous(files) => line("Ambiguous in {report}: {path} could mean {files.join(" or ")}")
    :unknown => line("Unmatched in {report}: {path} isn't in the file list")
    :file(_) => panic("a path that was matched is among the unmatched")
  })

  lines.join("")
}

pub fn file_notes(judgment: Judgment) -> Text {
  var notes = ""
  for path in judgment.no_longer_listed { notes += line("No longer listed: {path}") }
  for file in judgment.files {
    if file.is_excluded() { continue }
    if file.moved_from is some(old_path) { notes += line("Moved: {old_path} to {file.path}") }
    if file.placement is :waiting(folder) {
      notes += line("Still counted in {folder}: {file.path}")
    }

    if not file.is_reported and file.lines > 0 {
      notes += line("Missing from every report: {file.path}, so its lines count as not covered")
    }
  }

  if judgment.has_doubtful_move {
    notes += line("If a file that's no longer listed has moved, pass --moved OLD=NEW.")
  }

  notes
}

fn cell(share: Share?) -> Text {
  known = share else return "-"
  "{known.percent()} ({known.covered}/{known.lines})"
}

table label(change: standards.Change, is_next_standard: Bool) -> Str {
  :first   | _     => "new"
  :raised  | true  => "improved"
  :raised  | false => "not raised"
  :held    | _     => "held"
  :slipped | _     => "SLIPPED"
}

fn folder_result(judgment: Judgment, folder: Str, is_complete: Bool) -> Str {
  claim if result == "improved" {
    is_complete and judgment.next.standards.get(folder) == judgment.folders.get(folder)
  }

  now = judgment.folders[folder]
  change = standards.compare(now, judgment.standards.get(folder))
  label(change, is_complete and judgment.next.standards.get(folder) == now)
}

pub fn folder_table(judgment: Judgment, is_complete: Bool) -> Text {
  var rows: List<List<Text>> = [["Folder", "Coverage", "Standard", "Result"]]
  for folder in judgment.folders.keys().sorted_by(name => paths.tree_order(name)) {
    now = judgment.folders[folder]
    standard = judgment.standards.get(folder)
    rows.push([folder, cell(now), cell(standard), folder_result(judgment, folder, is_complete)])
  }

  unicode.format_table(rows, [:left, :right, :right])
}

// Says what each slipped folder needs, and which files are to blame.
pub fn explanation(judgment: Judgment, coverage: Coverage) -> Text {
  slipped = standards.slipped_folders(judgment.folders, judgment.standards)
    .sorted_by(name => paths.tree_order(name))
  compared = blame.comparisons(slipped, judgment.files, judgment.history)
  var sections = List<Text>(), shown_under = Map<Text, List<Text>>()

  // Going backward reaches each folder after all those below it.
  for folder in reverse slipped {
    standard = judgment.standards[folder]
    needed = judgment.folders[folder].shortfall(standard)
    heading = "{folder} needs {needed.with_noun("more covered line", "more covered lines")}."
    culprits = blame.culprits(compared[folder], standard) else {
      sections.push(line("{heading} No earlier counts were saved."))
      continue
    }

    var section = line(heading)
    for file in culprits {
      text = "  {file.path}: {change_in(file, coverage)}"
      edit others = shown_under.get_or_insert(text, [])
      if others.any(other => paths.below(folder, other) is not none) { continue }
      others.push(folder)
      section += line(text)
    }

    sections.push(section)
  }

  sections.reversed().join("")
}

fn change_in(file: Comparison, coverage: Coverage) -> Text {
  was = if file.was.lines == 0 { "new here" } else { "was {file.was.covered}/{file.was.lines}" }
  if file.now.lines == 0 { return "gone, {was}" }
  counts = "{file.now.covered}/{file.now.lines}, {was}"
  if coverage.files.get(file.path) is some(lines) and not lines.measured.is_empty() {
    gaps =
      lines.gaps().map(((first, last)) => if first == last { "{first}" } else { "{first}-{last}" })
    if gaps.is_empty() { counts } else { "{counts}; not covered: {gaps.join(", ")}" }
  } else {
    "{counts}; missing from every report"
  }
}

// What became of the baseline's file.
pub table Saving | sentence: Str {
  started        | "Started a new baseline."
  updated        | "Updated the baseline."
  unchanged      | "The baseline is unchanged."
  skipped        | "The baseline wasn't saved."
}

pub fn verdict(outcome: ratchet.Verdict, saving: Saving) -> Text {
  finding = match outcome {
    :pass => "PASS: no folder is below its standard."
    :slipped(count) => "FAIL: {count.with_noun("folder", "folders")} slipped."
    :accepted(count) => "ACCEPTED: {count.with_noun("folder", "folders")} slipped."
    :rejected(count) => "INCOMPLETE: {count.with_noun("report was", "reports were")} rejected."
    :nothing_measured => "INCOMPLETE: no report measured a line of any listed file."
  }

  line("{finding} {saving.sentence}")
}
